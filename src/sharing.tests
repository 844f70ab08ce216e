// Returns periods whose usual share is 100.
fn paid(amounts: [Amount]) -> List<Paycheck> {
  amounts.map(amount => Paycheck { usual_share: 100, paid: amount, issued: 0 })
}

test "paychecks that add up to the due stand, however uneven they are" {
  expect share(300, paid([0, 250, 50])) == [0, 250, 50]
}

test "a greater due raises the oldest small paychecks, and the last period takes the rest" {
  paychecks = paid([130, 60, 70, 100])
  expect share(410, paychecks) == [130, 100, 80, 100]
  expect share(450, paychecks) == [130, 100, 100, 120]
}

test "a smaller due lowers the oldest large paychecks, and then the latest periods" {
  paychecks = paid([70, 130, 140, 20])
  expect share(320, paychecks) == [70, 100, 130, 20]
  expect share(250, paychecks) == [70, 100, 80, 0]
  expect share(0, paychecks) == [0, 0, 0, 0]
}

test "a period starts without what was recovered, but at least at 0, and without issued back pay" {
  issued: List<Adjustment> = [-30, -80, 25]
  paychecks = issued.map(amount => Paycheck { usual_share: 100, paid: 50, issued: amount })
  expect share(70, paychecks) == [20, 0, 50]
}

test "the largest amounts don't overflow" {
  paychecks = paid([10_000_000_000, 10_000_000_000, 0])
  expect share(10_000_000_000, paychecks) == [100, 9_999_999_900, 0]
  expect share(10_000_000_000, paid([0, 0])) == [100, 9_999_999_900]
}
