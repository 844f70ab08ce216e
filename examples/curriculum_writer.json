{
  "agreement": {
    "policy": {"protects_pay": true, "days_for_step": 180, "max_prior_years": 5},
    "columns": [
      {"name": "BA"},
      {"name": "BA+Cert", "entry": "by_experience", "waits_for_new_year": true},
      {"name": "Lead", "entry": {"raise_of_at_least": 2500}}
    ],
    "years": [
      {
        "from": "2024-09-01", "to": "2025-08-31",
        "grid": {
          "BA": [48000, 49800, 51600, 53400, 55200],
          "BA+Cert": [51000, 52800, 54600, 56400, 58200, 60000, 61800],
          "Lead": [55200, 57000, 58800, 60600, 62400]
        }
      },
      {
        "from": "2025-09-01", "to": "2026-08-31", "is_frozen": true, "restored_from": "2026-03-01",
        "grid": {
          "BA": [49200, 51000, 52800, 54600, 56400],
          "BA+Cert": [52200, 54000, 55800, 57600, 59400, 61200, 63000],
          "Lead": [56400, 58200, 60000, 61800, 63600]
        }
      },
      {
        "from": "2026-09-01", "to": "2027-08-31",
        "grid": {
          "BA": [50400, 52200, 54000, 55800, 57600],
          "BA+Cert": [53400, 55200, 57000, 58800, 60600, 62400, 64200],
          "Lead": [57600, 59400, 61200, 63000, 64800]
        }
      }
    ]
  },
  "retirement": [
    {"from": "2024-01-01", "employee": 0.08, "employer": 0.1},
    {"from": "2026-01-01", "employee": 0.085, "employer": 0.11}
  ],
  "history": {
    "employment": [{"from": "2024-09-01"}],
    "prior_experience": [{"years": 2}],
    "qualifications": [
      {"column": "BA+Cert", "from": "2023-06-15"},
      {"column": "Lead", "from": "2026-09-01"}
    ]
  },
  "payroll": {
    "periods_per_year": 12,
    "current_salary": 57600,
    "lump_sums_issued": 2000,
    "periods": [
      {"from": "2024-09-01", "to": "2024-09-30", "paid": 4000},
      {"from": "2024-10-01", "to": "2024-10-31", "paid": 4000},
      {"from": "2024-11-01", "to": "2024-11-30", "paid": 4000},
      {"from": "2024-12-01", "to": "2024-12-31", "paid": 4000},
      {"from": "2025-01-01", "to": "2025-01-31", "paid": 4000},
      {"from": "2025-02-01", "to": "2025-02-28", "paid": 4000},
      {"from": "2025-03-01", "to": "2025-03-31", "paid": 4000},
      {"from": "2025-04-01", "to": "2025-04-30", "paid": 4000},
      {"from": "2025-05-01", "to": "2025-05-31", "paid": 4000},
      {"from": "2025-06-01", "to": "2025-06-30", "paid": 4000},
      {"from": "2025-07-01", "to": "2025-07-31", "paid": 4000},
      {"from": "2025-08-01", "to": "2025-08-31", "paid": 4000},
      {"from": "2025-09-01", "to": "2025-09-30", "paid": 4100},
      {"from": "2025-10-01", "to": "2025-10-31", "paid": 4100},
      {"from": "2025-11-01", "to": "2025-11-30", "paid": 4100},
      {"from": "2025-12-01", "to": "2025-12-31", "paid": 4100},
      {"from": "2026-01-01", "to": "2026-01-31", "paid": 4100},
      {"from": "2026-02-01", "to": "2026-02-28", "paid": 4100},
      {"from": "2026-03-01", "to": "2026-03-31", "paid": 4250},
      {"from": "2026-04-01", "to": "2026-04-30", "paid": 4250},
      {"from": "2026-05-01", "to": "2026-05-31", "paid": 4250},
      {"from": "2026-06-01", "to": "2026-06-30", "paid": 4250},
      {"from": "2026-07-01", "to": "2026-07-31", "paid": 4250},
      {"from": "2026-08-01", "to": "2026-08-31", "paid": 4250},
      {"from": "2026-09-01", "to": "2026-09-30", "paid": 4800},
      {"from": "2026-10-01", "to": "2026-10-31", "paid": 4800},
      {"from": "2026-11-01", "to": "2026-11-30", "paid": 4800},
      {"from": "2026-12-01", "to": "2026-12-31", "paid": 4800}
    ]
  }
}
