{
  "agreement": {
    "policy": {"protects_pay": false, "days_for_step": 180},
    "columns": [{"name": "BA"}],
    "years": [
      {
        "from": "2024-09-01", "to": "2025-08-31",
        "grid": {"BA": [48000, 49800, 51600, 53400, 55200]},
        "calendar": {
          "terms": [
            {"from": "2024-09-02", "to": "2024-12-20"},
            {"from": "2025-01-06", "to": "2025-06-27"}
          ],
          "holidays": ["2025-02-17", "2025-04-18", "2025-04-21", "2025-05-26", "2025-06-19"]
        }
      }
    ]
  },
  "retirement": [{"from": "2024-01-01", "employee": 0.08, "employer": 0.1}],
  "history": {
    "employment": [{"from": "2024-09-01", "to": "2025-06-30"}],
    "prior_experience": [{"years": 2}]
  },
  "payroll": {
    "periods_per_year": 12,
    "current_salary": 48000,
    "periods": [
      {"from": "2024-09-01", "to": "2024-09-30", "paid": 4000},
      {"from": "2024-10-01", "to": "2024-10-31", "paid": 4000},
      {"from": "2024-11-01", "to": "2024-11-30", "paid": 4000},
      {"from": "2024-12-01", "to": "2024-12-31", "paid": 4000},
      {"from": "2025-01-01", "to": "2025-01-31", "paid": 4000},
      {"from": "2025-02-01", "to": "2025-02-28", "paid": 4000},
      {"from": "2025-03-01", "to": "2025-03-31", "paid": 4000},
      {"from": "2025-04-01", "to": "2025-04-30", "paid": 4000},
      {"from": "2025-05-01", "to": "2025-05-31", "paid": 4000},
      {"from": "2025-06-01", "to": "2025-06-30", "paid": 4000},
      {"from": "2025-07-01", "to": "2025-07-31", "paid": 4000},
      {"from": "2025-08-01", "to": "2025-08-31", "paid": 4000}
    ]
  }
}
