import ./accrual { Amount, Total }
import ./figures { Standing }
import ./shares { Code, Percent, Share }

fn share(centre: Code, percent: Percent) -> Share {
  Share { ledger_account: "6200", cost_centre: centre, percent }
}

fn three_ways() -> Coding { [share("C", 45), share("B", 45), share("A", 10)] }

fn shown(entries: [Entry]) -> Text {
  entries.map(entry => "{entry.pair.cost_centre} {entry.amount}").join(", ")
}

test "leftover cents go to the largest remainders, and on a tie to the first share" {
  expect shown(shares.split(100.10, three_ways())) == "C 45.05, B 45.04, A 10.01"
  expect shown(shares.split(100.05, three_ways())) == "C 45.02, B 45.02, A 10.01"
  expect shown(shares.split(0.02, three_ways())) == "C 0.01, B 0.01, A 0.00"
  expect shown(shares.split(-100.10, three_ways())) == "C -45.05, B -45.04, A -10.01"
  expect shown(shares.split(9_999_999_999_999_999.99, [share("A", 99.999), share("B", 0.001)]))
    == "A 9999899999999999.99, B 100000000000.00"
}

// Each pair of amounts is from before the month and after it.
fn figure(accruals: (Amount, Amount), invoices: (Total, Total)) -> Figure {
  Figure {
    opening_accrual: accruals.0,
    cleared: accruals.0,
    accrued: accruals.1,
    invoiced: invoices.1 - invoices.0,
    expense: invoices.1 - invoices.0 + accruals.1 - accruals.0,
    unbilled: 0,
    unconfirmed: 0,
    is_flagged: false,
    closing: Standing { accrual: accruals.1, invoiced_to_date: invoices.1 },
  }
}

test "an accrual and the invoices are split separately, and then netted" {
  same = Placement { earlier: three_ways(), present: three_ways() }
  expect shown(post(figure((0, 0.01), (0, 0.01)), same)) == "C 0.02"
  expect shown(post(figure((100.10, 0), (0, 100.05)), same)) == "B -0.02, C -0.03"
  expect post(figure((100.10, 100.10), (7, 7)), same).is_empty()
}

test "a recoding moves the accrual, and a correction also splits all the invoices as one amount" {
  recoded = Placement { earlier: [share("D", 100)], present: three_ways() }
  month = figure((100, 100), (0.01, 0.02))
  expect shown(post(month, recoded)) == "A 10.00, B 45.00, C 45.01, D -100.00"

  to_take_back = shares.split(100, [share("D", 100)]) + shares.split(0.01, [share("E", 100)])
  expect shown(post(month, Placement { ..recoded, to_take_back }))
    == "A 10.00, B 45.01, C 45.01, D -100.00, E -0.01"
}
