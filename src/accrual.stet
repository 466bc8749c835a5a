// The arithmetic of accruals, for one line of an order. Nothing here reads the database or a clock.
//
// Every line is measured by a quantity: goods in their own unit, a service in days, and a milestone
// in percent. Its accrual is the quantity that's received and not yet billed, at the order's price.
// So an invoice at another price changes the expense, and leaves the rest of the estimate alone.
must not panic

import time { Date, YearMonth }

pub type Money = Decimal(2)
pub type Amount = Money where 0 <= it <= 100_000_000_000

// The sum of a line's invoices and credit notes. The database's `line_totals_fit` keeps it in
// range.
pub type Total = Money where -10_000_000_000_000_000 <= it <= 10_000_000_000_000_000

pub type Quantity = Decimal(3)
pub type Count = Quantity where it >= 0
pub type OrderedCount = Quantity where 0 < it <= 1_000_000_000

pub type Method = goods | service(starts_on: Date) | milestone(due_on: Date)

// `amount` is the price of all that's `ordered`.
pub data Line { method: Method, ordered: OrderedCount, amount: Amount }

// What a line's invoices add up to. `is_final` means that no more of them are expected.
pub data Billing { quantity: Count = 0, amount: Total = 0, is_final: Bool = false }

pub fn Line.is_fully_invoiced(self, billing: Billing) -> Bool {
  claim result == (billing.is_final or billing.quantity >= @ordered)

  billing.is_final or billing.quantity >= @ordered
}

// Returns the price of a part of the line, to the nearest cent.
pub fn Line.price_of(self, part: Count) -> Amount {
  proved require part <= @ordered
  claim result <= @amount
  claim -@ordered.units
    < 2 * (result.units * @ordered.units - @amount.units * part.units)
    <= @ordered.units

  @amount.mul_div(part.units, @ordered.units, :half_up) else never
}

// Returns how much of the line had been received by the end of `month`, if its owner's latest word
// for that time is `confirmed`.
pub fn Line.received_by(self, month: YearMonth, confirmed: Count) -> Count {
  claim result <= @ordered
  claim if @method is not :service(_) { result == min(confirmed, @ordered) }
  claim if @method is :service(starts_on) {
    days = month.last_day().day_number() - starts_on.day_number() + 1
    result.units == min(max(days, 0) * 1_000, @ordered.units)
  }

  match @method {
    :goods | :milestone(_) => min(confirmed, @ordered)
    :service(starts_on) => {
      days = time.days_between(starts_on, month.last_day()) + 1
      Quantity(days).clamp(0, @ordered)
    }
  }
}

// A service's days are received in the months that they fall in. Its nth day counts at a closing
// exactly if that day is in the term, and in the closing's month or an earlier one.
pub proof fn days_count_in_their_months(line: Line, month: YearMonth, confirmed: Count, day: Date) {
  claim if line.method is :service(starts_on) {
    nth = day.day_number() - starts_on.day_number() + 1
    if nth >= 1 {
      (nth * 1_000 <= line.received_by(month, confirmed).units)
        == (nth * 1_000 <= line.ordered.units
          and (day.year, day.month) <= (month.year, month.month))
    }
  }
}

// Returns the quantity to accrue for.
pub fn Line.unbilled(self, received: Count, billing: Billing) -> Count {
  claim result <= @ordered
  claim if billing.is_final {
    result == 0
  } else {
    result == max(min(received, @ordered) - billing.quantity, 0)
  }

  if @is_fully_invoiced(billing) or billing.quantity >= received { return 0 }
  min(received, @ordered) - billing.quantity
}

// Returns the cost of what has been received and not yet billed.
pub fn Line.estimate(self, received: Count, billing: Billing) -> Amount {
  claim result <= @amount
  claim if @is_fully_invoiced(billing) or billing.quantity >= received { result == 0 }
  claim if not billing.is_final and billing.quantity <= received <= @ordered {
    result == @price_of(received - billing.quantity)
  }

  @price_of(@unbilled(received, billing))
}
