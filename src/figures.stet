// What a month's closing books for one line, and how later invoices clear it.
must not panic

import json { Json }
import sql { Row }
import time { YearMonth }
import ./accrual { Amount, Billing, Count, Line, Money, Total }

// Where a line stood at a closing. The defaults are for a line that has never been through one.
pub data Standing is Json, Row {
  received: Count = 0,
  accrual: Amount = 0,
  invoiced_to_date: Total = 0,
}

// What's known about a line, counting only the documents that landed in `month` or before it.
pub data Facts { month: YearMonth, confirmed: Count, billing: Billing }

pub data Figure is Json, Row {
  opening_accrual: Amount,
  cleared: Amount,  // The part of the opening accrual that this month's invoices replaced.
  accrued: Money,   // The new estimate, which is negative if an owner took back some progress.
  invoiced: Money,
  expense: Money,
  unbilled: Count,      // The quantity that the closing accrual is for.
  unconfirmed: Amount,  // The price of the flagged work.
  is_flagged: Bool,
  closing: Standing,
}

// Returns what's left of a closing's accrual, given the line's invoices up to some later time.
pub fn uncleared(line: Line, closed: Standing, billing: Billing) -> Amount {
  claim result <= closed.accrual
  claim if line.is_fully_invoiced(billing) or billing.quantity >= closed.received { result == 0 }
  claim if not billing.is_final and billing.quantity <= closed.received <= line.ordered {
    result == min(closed.accrual, line.price_of(closed.received - billing.quantity))
  }

  // A credit note can put back what an invoice cleared, but only a closing books more than that.
  min(closed.accrual, line.estimate(closed.received, billing))
}

// Returns how much of a milestone is flagged. A final mark excuses the part that was never billed.
fn flagged_part(line: Line, facts: Facts) -> Count {
  :milestone(due_on) = line.method else return 0
  if facts.month < due_on.year_month() { return 0 }
  expected = if facts.billing.is_final {
    min(facts.billing.quantity, line.ordered)
  } else {
    line.ordered
  }

  max(expected - facts.confirmed, 0)
}

pub fn close(line: Line, opening: Standing, facts: Facts) -> Figure {
  // The expense is the month's invoices and the change in the accrual, and the columns add up.
  claim result.invoiced == facts.billing.amount - opening.invoiced_to_date
  claim result.closing.invoiced_to_date == facts.billing.amount
  claim result.expense == result.invoiced + result.closing.accrual - opening.accrual
  claim result.opening_accrual == opening.accrual
  claim result.closing.accrual == result.opening_accrual - result.cleared + result.accrued

  // The opening accrual is cleared, except for the price of whatever part of it is still unbilled.
  claim result.cleared <= opening.accrual
  claim if facts.billing.is_final or facts.billing.quantity >= opening.received {
    result.cleared == opening.accrual
  } else if opening.received <= line.ordered {
    result.cleared
      == max(opening.accrual - line.price_of(opening.received - facts.billing.quantity), 0)
  }

  // What's received and unbilled is accrued at the order's price, and nothing else is.
  claim result.closing.received == line.received_by(facts.month, facts.confirmed)
  claim if facts.billing.is_final or facts.billing.quantity >= result.closing.received {
    result.unbilled == 0 and result.closing.accrual == 0
  } else {
    result.unbilled == result.closing.received - facts.billing.quantity
      and result.closing.accrual == line.price_of(result.unbilled)
  }

  claim result.closing.accrual <= line.amount

  // Milestone work is accrued only as far as it's confirmed. The rest is flagged once it's due.
  claim if line.method is :milestone(_) {
    result.closing.accrual <= line.price_of(min(facts.confirmed, line.ordered))
      and (facts.confirmed > 0 or result.closing.accrual == 0)
  }

  claim result.is_flagged
    == (line.method is :milestone(due_on)
      and (due_on.year, due_on.month) <= (facts.month.year, facts.month.month)
      and facts.confirmed < line.ordered
      and (not facts.billing.is_final or facts.confirmed < facts.billing.quantity))
  claim if not result.is_flagged {
    result.unconfirmed == 0
  } else if facts.billing.is_final and facts.billing.quantity < line.ordered {
    result.unconfirmed == line.price_of(facts.billing.quantity - facts.confirmed)
  } else {
    result.unconfirmed == line.price_of(line.ordered - facts.confirmed)
  }

  received = line.received_by(facts.month, facts.confirmed)
  accrual = line.estimate(received, facts.billing)
  carried = uncleared(line, opening, facts.billing)
  invoiced = facts.billing.amount - opening.invoiced_to_date
  flagged = flagged_part(line, facts)

  Figure {
    opening_accrual: opening.accrual,
    cleared: opening.accrual - carried,
    accrued: accrual - carried,
    invoiced,
    expense: invoiced + accrual - opening.accrual,
    unbilled: line.unbilled(received, facts.billing),
    unconfirmed: line.price_of(flagged),
    is_flagged: flagged > 0,
    closing: Standing { received, accrual, invoiced_to_date: facts.billing.amount },
  }
}

// Like `close`, but returns none for a line that's finished, so that it isn't listed forever.
pub fn close_if_active(line: Line, opening: Standing, facts: Facts) -> Figure? {
  claim (result is none)
    == ((facts.billing.is_final or facts.billing.quantity >= line.ordered)
      and opening.accrual == 0
      and opening.invoiced_to_date == facts.billing.amount
      and not close(line, opening, facts).is_flagged)
  claim match result {
    some(figure) => figure == close(line, opening, facts)
    none => {
      left_out = close(line, opening, facts)
      left_out.expense == 0
        and left_out.invoiced == 0
        and left_out.closing.accrual == 0
        and not left_out.is_flagged
    }
  }

  is_finished = line.is_fully_invoiced(facts.billing)
    and opening.accrual == 0
    and opening.invoiced_to_date == facts.billing.amount
    and flagged_part(line, facts) == 0
  if is_finished { none } else { close(line, opening, facts) }
}

// We never come to pay for work that's due, and that its owner hasn't confirmed, without the
// closing showing it. `work` is any share of the milestone that has been billed, or still may be.
pub proof fn no_payment_goes_unflagged(line: Line, opening: Standing, facts: Facts, work: Count) {
  require line.method is :milestone(due_on)
    and (due_on.year, due_on.month) <= (facts.month.year, facts.month.month)
  require facts.confirmed < work <= line.ordered
  require work <= facts.billing.quantity or not facts.billing.is_final

  claim close_if_active(line, opening, facts) is some(figure)
    and figure.is_flagged
    and figure.unconfirmed >= line.price_of(work - facts.confirmed)
}

// ## What must never happen between one closing and the next

// An estimate doesn't vanish as "cleared" while nothing more has been billed.
pub proof fn only_invoices_clear(line: Line, opening: Standing, earlier: Facts, later: Facts) {
  require later.billing.quantity <= earlier.billing.quantity, not later.billing.is_final
  claim close(line, close(line, opening, earlier).closing, later).cleared == 0
}

// A cost isn't counted twice, once as an estimate and again as its invoice. Billing a part of what
// was accrued clears that part's price, give or take a cent of rounding, and accrues nothing anew.
pub proof fn invoice_replaces_its_estimate(
  line: Line,
  opening: Standing,
  earlier: Facts,
  later: Facts,
  part: Count,
) {
  spec first = close(line, opening, earlier)
  spec second = close(line, first.closing, later)

  require part <= first.unbilled, later.billing.quantity == earlier.billing.quantity + part
  require later.billing.is_final == earlier.billing.is_final

  claim -1 <= second.cleared.units - line.price_of(part).units <= 1
  claim if second.closing.received == first.closing.received { second.accrued == 0 }
}

// A month costs nothing if it leaves what's received, what's billed and the final mark as they
// were.
pub proof fn quiet_month_is_free(line: Line, opening: Standing, earlier: Facts, later: Facts) {
  spec first = close(line, opening, earlier)
  spec second = close(line, first.closing, later)

  require later.billing == earlier.billing, second.closing.received == first.closing.received

  claim second.expense == 0 and second.cleared == 0 and second.accrued == 0
}

// ## A line's whole history

// `standings[i]` is where the line stood before month i, which was closed with `facts[i]`.
spec fn is_history(line: Line, facts: [Facts], standings: [Standing], expenses: [Money]) -> Bool {
  standings.size == facts.size + 1
    and expenses.size == facts.size
    and standings[0] == Standing {}
    and every i in 0..facts.size {
      match close_if_active(line, standings[i], facts[i]) {
        some(figure) => expenses[i] == figure.expense and standings[i + 1] == figure.closing
        none => expenses[i] == 0 and standings[i + 1] == standings[i]
      }
    }
}

// However a line was confirmed, billed and credited on the way, once it's fully invoiced its
// expense across all months equals its invoices.
pub proof fn expense_equals_invoices(
  line: Line,
  facts: [Facts],
  standings: [Standing],
  expenses: [Money],
) {
  require is_history(line, facts, standings, expenses)
  claim if facts.last() is some(last)
      and (last.billing.is_final or last.billing.quantity >= line.ordered) {
    expenses.sum() == last.billing.amount
  }

  expense_so_far(line, facts, standings, expenses, facts.size)
}

proof fn expense_so_far(
  line: Line,
  facts: [Facts],
  standings: [Standing],
  expenses: [Money],
  months: Int,
) {
  require is_history(line, facts, standings, expenses), 0 <= months <= facts.size
  claim expenses[..months].sum() == standings[months].invoiced_to_date + standings[months].accrual

  if months > 0 { expense_so_far(line, facts, standings, expenses, months - 1) }
}
