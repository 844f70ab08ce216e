// These tests run the real main on a simulated machine, for its reading, printing and exit codes.
import server/scenarios { CommandResult, run_command, start_command }
import ./back_pay { Statement }
import ./sample_cases { first_year, leaver_json, refusal, statement, writer, writer_json }
import ./samples { date, span }
import ./school_calendar { Calendar }

fn with_tool(scene: fn()) {
  scenarios.run(main, autostart: false, files: [("case.json", writer_json.utf8_lossy())], scene)
}

// Runs the writer's example with one piece of its text replaced.
fn run_changed(written: Str, replacement: Str) -> CommandResult {
  run_command("--today 2027-01-08", input: writer_json.utf8_lossy().replace(written, replacement))
}

// Returns the lines of a statement's last table, without their padding.
fn summary(printed: Str) -> List<Text> {
  last = printed.split_text("\n\n").last() else panic("there's always one part")
  last.lines().map(line => line.words().list().join(" "))
}

fn refused(message: Str) -> CommandResult {
  CommandResult { exit_code: 1, stderr: "backpay: {message}\n" }
}

// Worked by hand: 24 months of 550 and 4 of 600, less a lump sum of 2,000.
test "the curriculum writer's case" with scenarios {
  with_tool(() => {
    found = json.decode<Statement>(run_command("case.json --today 2027-01-08 --json").stdout)
    expect found.back_pay == 13_600
    expect found.today?.salary == 64_800
    expect found.placements.map(stretch => stretch.placement.step) == [3, 3, 4, 5]
  })
}

test "the statement is in tables unless JSON is asked for" with scenarios {
  with_tool(() => {
    printed = run_command("case.json --today 2027-01-08").stdout
    expect printed.contains("2026-03-01  2026-08-31  BA+Cert     4  57,600.00     1\n")
    expect printed.contains(
      "2024-12-01  2024-12-31  4,550.00   4,550.00  4,000.00  350.00    200.00     16.00     20.00\n"
    )
    expect summary(printed) == [
      "Back pay owed 13,600.00",
      "Employee's retirement contributions 1,122.00",
      "Employer's retirement contributions 1,428.00",
      "Days employed outside these periods 8",
      "Placement on 2027-01-08 Lead, step 5",
      "Full-time salary 64,800.00",
    ]
  })
}

// No two of its figures are the same by chance, so one that's printed in another's place shows.
const small_case = """
  \{
    "agreement": \{
      "policy": \{"protects_pay": true, "days_for_step": 180},
      "columns": [\{"name": "BA"}, \{"name": "MA"}],
      "years": [
        \{"from": "2025-09-01", "to": "2026-08-31", "grid": \{"BA": [1, 50400], "MA": [2, 57600]}}
      ]
    },
    "retirement": [\{"from": "2025-01-01", "employee": 0.08, "employer": 0.1}],
    "history": \{
      "employment": [
        \{"from": "2025-09-01", "to": "2025-09-30"},
        \{"from": "2025-10-01", "load": 0.5}
      ],
      "prior_experience": [\{"years": 1}],
      "qualifications": [\{"column": "MA", "from": "2025-10-01"}]
    },
    "payroll": \{
      "periods_per_year": 12,
      "current_salary": 60000,
      "lump_sums_issued": 20,
      "periods": [
        \{"from": "2025-09-01", "to": "2025-09-30", "paid": 4300, "back_pay_issued": 30},
        \{"from": "2025-10-01", "to": "2025-10-31", "paid": 2000, "back_pay_issued": 100}
      ]
    }
  }
  """

test "each figure is printed under its own heading" with scenarios {
  with_tool(() => {
    expect run_command("--today 2025-11-03", input: small_case).stdout.lines() == [
      "From        To          Column  Step     Salary  Load",
      "2025-09-01  2025-09-30  BA         2  50,400.00     1",
      "2025-10-01  2025-11-03  MA         2  57,600.00   0.5",
      "",
      "From        To           By grid  Corrected      Paid  Issued  Back pay  Employee  Employer",
      "2025-09-01  2025-09-30  4,200.00   4,300.00  4,300.00    0.00      0.00      0.00      0.00",
      "2025-10-01  2025-10-31  2,400.00   2,400.00  2,000.00  150.00    250.00     20.00     25.00",
      "",
      "Back pay owed                            250.00",
      "Employee's retirement contributions       20.00",
      "Employer's retirement contributions       25.00",
      "Days employed outside these periods           3",
      "Placement on 2025-11-03              MA, step 2",
      "Full-time salary                      57,600.00",
      "Protected salary, to pay              60,000.00",
    ]
  })
}

test "each figure has its own name in JSON" with scenarios {
  with_tool(() => {
    expect run_command("--today 2025-11-03 --json", input: small_case).stdout
      == [
        `{"as_of":"2025-11-03",`,
        `"today":{"placement":{"column":"MA","step":2,"salary":57600.00},"salary":60000.00},`,
        `"placements":[{"from":"2025-09-01","to":"2025-09-30",`,
        `"placement":{"column":"BA","step":2,"salary":50400.00},"load":1.0000},`,
        `{"from":"2025-10-01","to":"2025-11-03",`,
        `"placement":{"column":"MA","step":2,"salary":57600.00},"load":0.5000}],`,
        `"periods":[{"from":"2025-09-01","to":"2025-09-30","proper":4200.00,"corrected":4300.00,`,
        `"paid":4300.00,"already_issued":0.00,"back_pay":0.00,`,
        `"contributions":{"employee":0.00,"employer":0.00}},`,
        `{"from":"2025-10-01","to":"2025-10-31","proper":2400.00,"corrected":2400.00,`,
        `"paid":2000.00,"already_issued":150.00,"back_pay":250.00,`,
        `"contributions":{"employee":20.00,"employer":25.00}}],`,
        `"years":[],"back_pay":250.00,"contributions":{"employee":20.00,"employer":25.00},`,
        `"excess_kept":0.00,"days_outside_periods":3,"is_provisional":false}`,
        "\n",
      ].join("")
  })
}

test "a statement that was saved without its newer fields can still be read" with scenarios {
  with_tool(() => {
    saved = run_command("--today 2025-11-03 --json", input: small_case).stdout
    older = saved.replace(`"years":[],`, "").replace(`,"is_provisional":false`, "")
    expect json.decode<Statement>(older) == json.decode<Statement>(saved)
  })
}

test "the June leaver's case has a table of years, before the summary" with scenarios {
  with_tool(() => {
    printed = run_command("--today 2025-09-15", input: leaver_json.utf8_lossy()).stdout
    expect printed.split_text("\n\n").list()[2].lines() == [
      "From        To          Working days  Days worked     Earned  Settled       Paid  Back pay",
      "2024-09-01  2025-08-31           200          200  51,600.00  yes      48,000.00  3,600.00",
    ]
    expect summary(printed)[0] == "Back pay owed 3,600.00"
  })
}

// The two periods have 45 of the 125 working days: 22 at 50,400, and 23 at half of 57,600.
test "each figure of a year has its own heading, and its own name in JSON" with scenarios {
  with_tool(() => {
    input = small_case.replace(
      `"grid"`,
      `"calendar": {"terms": [{"from": "2025-09-01", "to": "2026-02-20"}]}, "grid"`,
    )
    expect run_command("--today 2025-11-03", input: input).stdout.lines()[8..10] == [
      "From        To          Working days  Days worked     Earned  Settled      Paid  Back pay",
      "2025-09-01  2026-08-31           125           45  14,169.60  no       6,300.00    250.00",
    ]
    expect run_command("--today 2025-11-03 --json", input: input).stdout.contains(
      `"years":[{"from":"2025-09-01","to":"2026-08-31","working_days":125,"days_worked":45,`
        + `"earned":14169.60,"is_settled":false,"paid":6300.00,"back_pay":250.00}],`
    )
  })
}

test "the summary says what's protected, kept or recovered, and if the teacher has left"
    with scenarios {
  with_tool(() => {
    expect summary(run_changed(`"current_salary": 57600`, `"current_salary": 70000`).stdout)
      .has("Protected salary, to pay 70,000.00")
    expect summary(run_changed(`_issued": 2000`, `_issued": 16000`).stdout)
      .has("Excess back pay, not recovered 400.00")

    left = writer_json.utf8_lossy()
      .replace(`"protects_pay": true`, `"protects_pay": false`)
      .replace(`"2024-09-01"}]`, `"2024-09-01", "to": "2026-08-31"}]`)
    printed = summary(run_command("--today 2027-01-08", input: left).stdout)
    expect printed.has("Overpaid, to recover 8,000.00")
    expect printed.has("Placement on 2027-01-08 not employed")
  })
}

test "a mistake in a case is named, and nothing is printed" with scenarios {
  with_tool(() => {
    expect run_changed(`"column": "Lead"`, `"column": "Head"`)
      == refused("the agreement has no column named Head")
    expect run_changed(`"to": "2026-12-31"`, `"to": "2026-12-08"`) == refused(
      "the pay periods 2026-12-01 to 2026-12-08 (8 days) and 2024-10-01 to 2024-10-31 (31 days) "
        + "differ in length by more than 3 days. List the payroll's whole period, or give an odd "
        + "period its own periods_per_year"
    )
    expect run_changed("lump_sums_issued", "lump_sum_issued") == refused(
      `"payroll": line 51: lump_sum_issued isn't allowed here. ` + "Did you mean lump_sums_issued?"
    )
    expect run_changed(`"protects_pay": true, `, "")
      == refused(`"agreement.policy.protects_pay": is needed`)
    expect run_changed(`"paid": 4800`, `"paid": 4800.001`)
      == refused(`"payroll.periods[24].paid": must have at most 2 digits after the point`)
    expect run_changed("0.085", "8.5") == refused(`"retirement[1].employee": must be 0 to 1`)
  })
}

// Taking just one of two values, or a null as 0, could pay someone twice.
test "issued back pay that's given twice, as null or out of range is refused" with scenarios {
  with_tool(() => {
    expect run_changed(`_issued": 2000`, `_issued": 2000, "lump_sums_issued": 0`)
      == refused(`"payroll.lump_sums_issued": appears twice`)
    expect run_changed(`_issued": 2000`, `_issued": null`)
      == refused(`"payroll.lump_sums_issued": is null`)
    expect run_changed(`_issued": 2000`, `_issued": ` + each("-0.01", "10000000000.01"))
      == refused(`"payroll.lump_sums_issued": must be 0 to 10000000000`)
  })
}

// Skipping misspelled holidays would make them working days.
test "a calendar with a field that isn't known is refused" with scenarios {
  with_tool(() => {
    input = leaver_json.utf8_lossy().replace("holidays", "holiday")
    expect run_command("--today 2025-09-15", input: input) == refused(
      `"agreement.years[0].calendar": line 14: holiday isn't allowed here. Did you mean holidays?`
    )
  })
}

test "a year's one revision is read from JSON" with scenarios {
  with_tool(() => {
    revision = `{"from": "2025-02-01", "grid": {"BA": [1, 1, 1, 1, 1], "Lead": [1, 1, 1, 1, 1], `
      + `"BA+Cert": [51600, 53400, 55200, 57000, 58800, 60600, 62400]}}`
    first_year = `"from": "2024-09-01", "to": "2025-08-31",`
    printed = run_changed(first_year, first_year + `"revision": ` + revision + ",").stdout
    expect printed.contains("2025-02-01  2025-08-31  BA+Cert     3  55,200.00     1\n")
    expect summary(printed)[0] == "Back pay owed 13,950.00"
    expect run_changed(first_year, first_year + (`"revision": ` + revision + ",").repeat(2))
      == refused(`"agreement.years[0].revision": appears twice`)
  })
}

test "a payroll's optional fields are read from JSON" with scenarios {
  with_tool(() => {
    var case = first_year()
    case.payroll.periods.truncate(11)
    case.payroll.periods[0].back_pay_issued = 100
    case.payroll.periods[1].periods_per_year = 24
    case.payroll.periods[2].is_recess = true
    case.payroll.deferred_pay = 4000
    written = run_command("--today 2025-09-15 --json", input: json.encode(case)).stdout
    expect json.decode<Statement>(written) == statement(case, "2025-09-15")

    case.payroll.periods[3].school_year = date("2025-09-01")
    expect run_command("--today 2025-09-15", input: json.encode(case))
      == refused(refusal(case, "2025-09-15"))
  })
}

test "deferred pay below 0 is refused" with scenarios {
  with_tool(() => {
    expect run_changed(`"lump_sums_issued"`, `"deferred_pay": -0.01, "lump_sums_issued"`)
      == refused(`"payroll.deferred_pay": must be 0 to 10000000000`)
  })
}

test "a provisional year's line follows even a protected salary" with scenarios {
  with_tool(() => {
    var case = writer()
    case.payroll.current_salary = 70_000
    case.agreement.years[2].calendar = Calendar { terms: [span("2026-09-01", "2027-06-30")] }
    printed = summary(run_command("--today 2027-01-08", input: json.encode(case)).stdout)
    expect printed[0] == "Back pay owed 13,600.00"
    expect printed.last_items(2) == [
      "Protected salary, to pay 70,000.00",
      "Provisional: the year from 2026-09-01 isn't settled, because it hasn't ended.",
    ]
    expect run_command("--today 2027-01-08 --json", input: json.encode(case)).stdout
      .contains(`"is_provisional":true`)
  })
}

test "a file that can't be read, or a bad option, exits with 2" with scenarios {
  with_tool(() => {
    expect run_command("x")
      == CommandResult { exit_code: 2, stderr: "backpay: \"x\": no such file or folder\n" }
    expect run_command("case.json --today 2027-02-30").exit_code == 2
    expect run_command("--help").stdout.contains("usage")
  })
}

test "a reader that goes away ends the tool with 141" with scenarios {
  with_tool(() => {
    process = start_command("case.json --today 2027-01-08")
    process.close_output()
    expect process.wait_for_exit(1m) == 141
  })
}
