#!/bin/sh
# Runs the built program, $PROGRAM, on a career of 50 years that's paid weekly.
set -eu

python3 - > case.json <<'PYTHON'
import datetime, json

start = datetime.date(1975, 9, 1)
weeks = [start + datetime.timedelta(weeks=week) for week in range(2600)]
grid = {"BA": [52000] * 30, "MA": [57200] * 30}
print(json.dumps({
    "agreement": {
        "policy": {"protects_pay": True, "days_for_step": 180},
        "columns": [{"name": "BA"}, {"name": "MA"}],
        "years": [
            {"from": f"{year}-09-01", "to": f"{year + 1}-08-31", "grid": grid}
            for year in range(1975, 2025)
        ],
    },
    "retirement": [{"from": "1975-01-01", "employee": 0.08, "employer": 0.1}],
    "history": {
        "employment": [{"from": "1975-09-01", "to": "2025-08-31"}],
        "qualifications": [{"column": "MA", "from": "1975-06-01"}],
    },
    "payroll": {
        "periods_per_year": 52,
        "current_salary": 0,
        "lump_sums_issued": 10000,
        "periods": [
            {"from": str(week), "to": str(week + datetime.timedelta(days=6)), "paid": 1000}
            for week in weeks
        ],
    },
}))
PYTHON

# Each week is owed 100. With no --today, this also reads the real clock and time zone.
"$PROGRAM" case.json --json > out
grep -qF '"back_pay":250000.00,"contributions":{"employee":20000.00,"employer":25000.00}' out

# The same career with calendars. A week belongs to the year that it begins in, and the last year's
# weeks stop in June, so deferred pay settles it.
python3 - > settled.json <<'PYTHON'
import json

case = json.load(open("case.json"))
years = case["agreement"]["years"]
for first, year in enumerate(years, 1975):
    year["calendar"] = {
        "terms": [
            {"from": f"{first}-09-01", "to": f"{first}-12-20"},
            {"from": f"{first + 1}-01-06", "to": f"{first + 1}-06-20"},
        ],
        "holidays": [f"{first + 1}-04-{day}" for day in range(10, 20)],
    }
for week in case["payroll"]["periods"]:
    week["school_year"] = max(year["from"] for year in years if year["from"] <= week["from"])
case["payroll"]["deferred_pay"] = 5000
print(json.dumps(case))
PYTHON

# Each year earns 57,200, whether it has 43, 52 or 53 paychecks.
"$PROGRAM" settled.json --today 2025-07-01 --json > out
test "$(grep -oF '"earned":57200.00,"is_settled":true' out | wc -l)" -eq 50
grep -qF '"back_pay":245000.00,"contributions":{"employee":19600.00,"employer":24500.00}' out

# The same again, with a revision on 1 February of each year. It gives MA a step 31, which the next
# year's grid lacks.
python3 - > revised.json <<'PYTHON'
import json

case = json.load(open("settled.json"))
for first, year in enumerate(case["agreement"]["years"], 1975):
    grid = {**year["grid"], "MA": [57200] * 30 + [60000]}
    year["revision"] = {"from": f"{first + 1}-02-01", "grid": grid}
print(json.dumps(case))
PYTHON

# The teacher has 30 years of experience from September 2005, so they take it in the last 20 years.
"$PROGRAM" revised.json --today 2025-07-01 > out
test "$(grep -cE '^20..-02-01 .* MA +31  60,000.00' out)" -eq 20
test "$(grep -cE ' MA +31 ' out)" -eq 20
grep -qE '^2006-02-01  2006-08-31  MA +31 ' out
