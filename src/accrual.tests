fn date(text: Str) -> Date { Date.parse(text) else panic("that's a date") }
fn month(text: Str) -> YearMonth { YearMonth.parse(text) else panic("that's a month") }

fn chairs() -> Line { Line { method: :goods, ordered: 10, amount: 1_000 } }

test "goods are accrued for what's received and not billed, at the order's price" {
  expect chairs().estimate(6, Billing {}) == 600
  expect chairs().estimate(6, Billing { quantity: 2, amount: 260 }) == 400
  expect chairs().estimate(6, Billing { quantity: 7, amount: 10 }) == 0
  expect chairs().estimate(6, Billing { quantity: 2, amount: 200, is_final: true }) == 0
}

test "an estimate is rounded to the nearest cent" {
  thirds = Line { method: :goods, ordered: 3, amount: 1 }
  expect thirds.estimate(1, Billing {}) == 0.33 and thirds.estimate(2, Billing {}) == 0.67
  expect Line { method: :goods, ordered: 2, amount: 0.01 }.estimate(1, Billing {}) == 0.01
}

test "a service is received day by day, whatever anyone confirms" {
  cleaning = Line { method: :service(date("2028-01-31")), ordered: 40, amount: 400 }
  confirmed: Count = each(0, 40)
  expect cleaning.received_by(month("2027-12"), confirmed) == 0
  expect cleaning.received_by(month("2028-01"), confirmed) == 1
  expect cleaning.received_by(month("2028-02"), confirmed) == 30
  expect cleaning.received_by(month("2028-03"), confirmed) == 40
  expect cleaning.received_by(month("9999-12"), confirmed) == 40
}

test "a milestone isn't received just because it's due" {
  design = Line { method: :milestone(date("2026-01-15")), ordered: 100, amount: 5_000 }
  expect design.received_by(month("2026-06"), 0) == 0
  expect design.received_by(month("2026-06"), 40) == 40
}
