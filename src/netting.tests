// Returns a period that paid 4,000.
fn account(proper: Amount, issued: Adjustment = 0) -> Account {
  Account { proper, paid: 4000, issued }
}

fn owing(take back_pay: List<Money>, excess_kept: Money = 0) -> Owed {
  Owed { back_pay, excess_kept }
}

test "an overpayment is recovered only where pay isn't protected" {
  accounts = [account(4100), account(3970)]
  expect net(accounts, 0, protects_pay: false) == owing([100, -30])
  expect net(accounts, 0, protects_pay: true) == owing([100, 0])
}

test "a recovery is given back only as far as the proper pay, even under protection" {
  expect net([account(3900, each(-40, -100))], 0, protects_pay: true) == owing([0])
  expect net([account(3900, -130)], 0, each(true, false)) == owing([30])
  expect net([account(4100, -130)], 0, each(true, false)) == owing([230])
}

test "back pay that was issued for a period is subtracted from it" {
  expect net([account(4100), account(4100, 60)], 0, each(true, false)) == owing([100, 40])
}

test "a lump sum is subtracted from the oldest debts first" {
  accounts = [account(4100), account(4000), account(4100), account(4100)]
  expect net(accounts, 150, each(true, false)) == owing([0, 0, 50, 100])
}

test "protection doesn't hide back pay that was issued for the wrong period" {
  accounts = [account(4100), account(3900, 70)]
  expect net(accounts, 0, protects_pay: true) == owing([30, 0])
}

test "too much back pay is kept under protection, and recovered without it" {
  accounts = [account(4100), account(4100)]
  expect net(accounts, 250, protects_pay: true) == owing([0, 0], 50)
  expect net(accounts, 250, protects_pay: false) == owing([0, -50])
}

type Small = Int where 0 <= it <= 9
type Figures = List<(Small, Small)> where it.size >= 1

test "once what was owed has been issued, nothing more is owed" (
  figures: Figures,
  lump_sums: Small,
  protects_pay: Bool,
) {
  var accounts = figures.map(((proper, issued)) => account(Money(3995 + proper), Money(issued - 3)))
  for index, owed in net(accounts, Money(lump_sums), protects_pay).back_pay {
    accounts[index].issued += owed
  }

  expect net(accounts, Money(lump_sums), protects_pay).back_pay.all(owed => owed == 0)
}
