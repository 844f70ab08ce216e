// Writes a statement for a person to read.
import unicode { Align }
import ./back_pay { Line, Statement, YearLine }
import ./money { Money }
import ./school_years { Unsettled }
import ./timeline { Stretch }

pub fn text(statement: Statement) -> Text {
  var tables: List<Text> = [placements(statement.placements), periods(statement.periods)]
  if not statement.years.is_empty() { tables.push(years(statement.years)) }
  tables.push(summary(statement) + warnings(statement.years))
  tables.join("\n")
}

fn placements(stretches: [Stretch]) -> Text {
  var rows: List<List<Text>> = [["From", "To", "Column", "Step", "Salary", "Load"]]
  for stretch in stretches {
    placement = stretch.placement
    rows.push([
      "{stretch.from}",
      "{stretch.to}",
      placement.column,
      "{placement.step}",
      amount(placement.salary),
      stretch.load.text().without_trailing_zeros(),
    ])
  }

  unicode.format_table(rows, [:left, :left, :left, :right, :right, :right])
}

fn periods(lines: [Line]) -> Text {
  var rows: List<List<Text>> = [
    ["From", "To", "By grid", "Corrected", "Paid", "Issued", "Back pay", "Employee", "Employer"],
  ]
  for line in lines {
    rows.push([
      "{line.from}",
      "{line.to}",
      amount(line.proper),
      amount(line.corrected),
      amount(line.paid),
      amount(line.already_issued),
      amount(line.back_pay),
      amount(line.contributions.employee),
      amount(line.contributions.employer),
    ])
  }

  unicode.format_table(rows, [Align.left, Align.left] + List.filled(7, Align.right))
}

fn years(lines: [YearLine]) -> Text {
  var rows: List<List<Text>> = [
    ["From", "To", "Working days", "Days worked", "Earned", "Settled", "Paid", "Back pay"],
  ]
  for line in lines {
    rows.push([
      "{line.from}",
      "{line.to}",
      "{line.working_days}",
      "{line.days_worked}",
      amount(line.earned),
      if line.is_settled { "yes" } else { "no" },
      amount(line.paid),
      amount(line.back_pay),
    ])
  }

  unicode.format_table(rows, [:left, :left, :right, :right, :right, :left, :right, :right])
}

fn summary(statement: Statement) -> Text {
  var rows = List<List<Text>>()
  if statement.back_pay < 0 {
    rows.push(["Overpaid, to recover", amount(-statement.back_pay)])
  } else {
    rows.push(["Back pay owed", amount(statement.back_pay)])
  }

  rows.push(["Employee's retirement contributions", amount(statement.contributions.employee)])
  rows.push(["Employer's retirement contributions", amount(statement.contributions.employer)])
  if statement.excess_kept > 0 {
    rows.push(["Excess back pay, not recovered", amount(statement.excess_kept)])
  }

  if statement.days_outside_periods > 0 {
    rows.push(["Days employed outside these periods", "{statement.days_outside_periods}"])
  }

  if statement.today is some(today) {
    placement = today.placement
    rows.push(["Placement on {statement.as_of}", "{placement.column}, step {placement.step}"])
    rows.push(["Full-time salary", amount(placement.salary)])
    if today.salary > placement.salary {
      rows.push(["Protected salary, to pay", amount(today.salary)])
    }
  } else {
    rows.push(["Placement on {statement.as_of}", "not employed"])
  }

  unicode.format_table(rows, [:left, :right])
}

fn warnings(lines: [YearLine]) -> Text {
  var written = ""
  for line in lines {
    reason = line.provisional_because else continue
    written.add("Provisional: the year from {line.from} isn't settled, because {words(reason)}.\n")
  }

  written
}

table words(reason: Unsettled) -> Str {
  :no_own_period       => "it has no pay period of its own"
  :not_ended           => "it hasn't ended"
  :unlisted_employment => "it has days of employment outside the listed periods"
}

fn amount(money: Money) -> Text { money.text().with_commas() }
