import time { Date }

fn facts(month: Int, confirmed: Count, billing: Billing = Billing {}) -> Facts {
  first = Date.of(2026, month, 1) else panic("that's a month")
  Facts { month: first.year_month(), confirmed, billing }
}

fn chairs() -> Line { Line { method: :goods, ordered: 10, amount: 1_000 } }

test "invoices clear an estimate, and the difference in price is the later month's expense" {
  january = close(chairs(), Standing {}, facts(1, 6))
  expect january.accrued == 600 and january.expense == 600

  february = close(chairs(), january.closing, facts(2, 10, Billing { quantity: 4, amount: 440 }))
  expect february.cleared == 400 and february.accrued == 400 and february.closing.accrual == 600
  expect february.expense == 440

  all_billed = Billing { quantity: 10, amount: 1_010 }
  march = close(chairs(), february.closing, facts(3, 10, all_billed))
  expect march.cleared == 600 and march.expense == -30
  expect close_if_active(chairs(), march.closing, facts(4, 10, all_billed)) is none
}

test "progress that's taken back reverses its accrual in the later month" {
  january = close(chairs(), Standing {}, facts(1, 6))
  february = close(chairs(), january.closing, facts(2, 1))
  expect february.cleared == 0 and february.accrued == -500 and february.expense == -500
}

test "a credit note that cancels an invoice brings the accrual back at the next closing" {
  january = close(chairs(), Standing {}, facts(1, 10, Billing { quantity: 10, amount: 1_000 }))
  expect uncleared(chairs(), january.closing, Billing {}) == 0

  february = close(chairs(), january.closing, facts(2, 10))
  expect february.invoiced == -1_000 and february.accrued == 1_000 and february.expense == 0
}

test "a milestone's unconfirmed work is flagged from the month when it's due" {
  due_on = Date.of(2026, 2, 28) else panic("that's a date")
  design = Line { method: :milestone(due_on), ordered: 100, amount: 5_000 }
  expect not close(design, Standing {}, facts(1, 0)).is_flagged

  partly_done = close(design, Standing {}, facts(2, 40))
  expect partly_done.is_flagged and partly_done.unconfirmed == 3_000
  expect partly_done.closing.accrual == 2_000
  expect not close(design, Standing {}, facts(2, 100)).is_flagged
}
