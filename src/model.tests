// A plain model of the books, which calls none of the server's code. It counts in whole cents, and
// in whole units of a line. A month is a number, such as 12 * 2026 for January 2026.
import json { Json }

pub type Money = Decimal(2)
pub type Quantity = Decimal(3)

pub fn month_text(month: Int) -> Text { "{month / 12}-{(month % 12 + 1).zero_pad(2)}" }

// This is right for the years that the tests use.
pub fn days_in(month: Int) -> Int {
  february = if month / 12 % 4 == 0 { 29 } else { 28 }
  [31, february, 31, 30, 31, 30, 31, 31, 30, 31, 30, 31][month % 12]
}

pub data Day { month: Int, day: Int }

pub fn Day.text(self) -> Text { "{month_text(@month)}-{@day.zero_pad(2)}" }

pub fn Day.next(self) -> Day {
  if @day < days_in(@month) {
    Day { ..self, day: @day + 1 }
  } else {
    Day { month: @month + 1, day: 1 }
  }
}

pub type Kind = goods | service(term: List<Day>) | milestone(due_on: Day)

pub data Confirmation { as_of: Day, landed: Int, units: Int }
pub data Bill { delivered: Int, landed: Int, units: Int, cents: Int }

// Where a line stood at a closing. It `is_listed` unless the closing left it out.
pub data Closing {
  month: Int = 0,
  owner_id: Int = 0,
  received: Int = 0,
  billed: Int = 0,
  invoiced: Int = 0,
  is_done: Bool = false,
  is_listed: Bool = false,
}

pub data Line {
  id: Int,
  order_id: Int,
  owner_id: Int,
  kind: Kind,
  units: Int,
  unit: Quantity,  // How much one unit is, in the line's own measure.
  cents: Int,
  confirmations: List<Confirmation> = [],
  bills: List<Bill> = [],
  final_from: Int? = none,
  closings: List<Closing> = [],
}

// As of this month, every document counts.
pub const ever = 1_000_000

pub fn Line.price(self, units: Int) -> Int { (2 * @cents * units + @units) / (2 * @units) }

pub fn Line.billed(self, month: Int) -> Int {
  @bills.filter(bill => bill.landed <= month).sum(bill => bill.units)
}

pub fn Line.invoiced(self, month: Int) -> Int {
  @bills.filter(bill => bill.landed <= month).sum(bill => bill.cents)
}

fn Line.received(self, month: Int) -> Int {
  if @kind is :service(term) { return term.count(day => day.month <= month) }
  known = @confirmations
    .filter(each => each.landed <= month)
    .sorted_by(each => (each.as_of.month, each.as_of.day))
  known.last()?.units else 0
}

fn Line.is_final(self, month: Int) -> Bool { @final_from is some(from) and from <= month }

fn Line.is_done(self, month: Int) -> Bool { @billed(month) >= @units or @is_final(month) }

// Counts the units of a due milestone that aren't confirmed, and are billed or still may be.
fn Line.flagged_units(self, month: Int) -> Int {
  if not (@kind is :milestone(due_on) and due_on.month <= month) { return 0 }
  List
    .filled_by(@units, unit => unit)
    .count(unit => unit >= @received(month) and (unit < @billed(month) or not @is_final(month)))
}

pub fn Line.is_credited_too_much(self) -> Bool {
  @bills.any(bill => @billed(bill.landed) < 0 or @invoiced(bill.landed) < 0)
}

pub fn Line.mark_final(edit self, first_open: Int) {
  last_bill = @bills.map(bill => bill.landed).max() else 0
  if @final_from is none { @final_from = max(last_bill, first_open) }
}

// Returns the units that were accrued. They're numbered, and are received and billed in that order.
fn Closing.accrued_units(self) -> List<Int> {
  if @is_done {
    []
  } else {
    List.filled_by(@received, unit => unit).filter(unit => unit >= @billed)
  }
}

// Returns those of them that the invoices up to `month` haven't replaced.
fn Line.uncleared_units(self, closing: Closing, month: Int) -> List<Int> {
  if @is_done(month) {
    []
  } else {
    closing.accrued_units().filter(unit => unit >= @billed(month))
  }
}

fn Line.accrual(self, closing: Closing) -> Int { @price(closing.accrued_units().size) }

fn Line.last_closing(self) -> Closing { @closings.last() else Closing {} }

// ## What the server should show

pub data Standing { received: Quantity, accrual: Money, invoiced_to_date: Money }

pub data Figure is Json {
  month: Text,
  line_id: Int,
  owner_id: Int,
  opening_accrual: Money,
  cleared: Money,
  accrued: Money,
  invoiced: Money,
  expense: Money,
  unbilled: Quantity,
  unconfirmed: Money,
  is_flagged: Bool,
  closing: Standing,
}

// Returns none if the closing leaves the line out.
pub fn Line.close(edit self, month: Int) -> Figure? {
  before = @last_closing()
  opening = @accrual(before)
  is_done = @is_done(month)
  is_flagged = @flagged_units(month) > 0
  now = Closing {
    month,
    owner_id: @owner_id,
    received: @received(month),
    billed: @billed(month),
    invoiced: @invoiced(month),
    is_done,
    is_listed: not is_done or is_flagged or opening > 0 or @invoiced(month) != before.invoiced,
  }

  @closings.push(now)
  if not now.is_listed { return none }

  accrual = @accrual(now)
  carried = @price(@uncleared_units(before, month).size)
  Figure {
    month: month_text(month),
    line_id: @id,
    owner_id: @owner_id,
    opening_accrual: Money.units(opening),
    cleared: Money.units(opening - carried),
    accrued: Money.units(accrual - carried),
    invoiced: Money.units(now.invoiced - before.invoiced),
    expense: Money.units(now.invoiced + accrual - (before.invoiced + opening)),
    unbilled: @unit * now.accrued_units().size,
    unconfirmed: Money.units(@price(@flagged_units(month))),
    is_flagged,
    closing: Standing {
      received: @unit * now.received,
      accrual: Money.units(accrual),
      invoiced_to_date: Money.units(now.invoiced),
    },
  }
}

pub data Totals is Json {
  month: Text,
  lines: Int,
  opening_accrual: Money,
  cleared: Money,
  accrued: Money,
  closing_accrual: Money,
  invoiced: Money,
  expense: Money,
  flagged_lines: Int,
  unconfirmed: Money,
}

pub fn totals(month: Int, figures: [Figure]) -> Totals {
  Totals {
    month: month_text(month),
    lines: figures.size,
    opening_accrual: figures.sum(figure => figure.opening_accrual),
    cleared: figures.sum(figure => figure.cleared),
    accrued: figures.sum(figure => figure.accrued),
    closing_accrual: figures.sum(figure => figure.closing.accrual),
    invoiced: figures.sum(figure => figure.invoiced),
    expense: figures.sum(figure => figure.expense),
    flagged_lines: figures.count(figure => figure.is_flagged),
    unconfirmed: figures.sum(figure => figure.unconfirmed),
  }
}

pub data LineView is Json {
  id: Int,
  ordered: Quantity,
  amount: Money,
  confirmed: Quantity?,
  billed: Quantity,
  invoiced: Money,
  open_accrual: Money,
  expense: Money,
  is_fully_invoiced: Bool,
  final_month: Text?,
}

fn Line.open_accrual(self) -> Int { @price(@uncleared_units(@last_closing(), ever).size) }

pub fn Line.view(self) -> LineView {
  LineView {
    id: @id,
    ordered: @unit * @units,
    amount: Money.units(@cents),
    confirmed: if @kind is :service(_) { none } else { @unit * @received(ever) },
    billed: @unit * @billed(ever),
    invoiced: Money.units(@invoiced(ever)),
    open_accrual: Money.units(@open_accrual()),
    expense: Money.units(@invoiced(ever) + @open_accrual()),
    is_fully_invoiced: @is_done(ever),
    final_month: @final_from.map(month => month_text(month)),
  }
}

pub data StaleAccrual is Json {
  line_id: Int,
  order_id: Int,
  owner_id: Int,
  since: Text,
  open_accrual: Money,
  stale: Money,
}

fn Line.shortfall(self, closing: Closing) -> Int {
  billed = @bills.filter(bill => bill.delivered <= closing.month).sum(bill => bill.units)
  (closing.received - billed).clamp(0, closing.accrued_units().size)
}

fn Line.waited_since(self, month: Int) -> Int {
  @closings.filter(each => each.month >= month).map(each => @shortfall(each)).min() else 0
}

// What has waited through `months` more closings is stale, unless the line is fully invoiced or has
// no accrual. Apart from that, the bills for open months are ignored, since no shortfall has them.
pub fn Line.stale(self, months: Int) -> StaleAccrual? {
  if @is_done(ever) or @accrual(@last_closing()) == 0 { return none }
  since = (try @closings.first_where(each => @waited_since(each.month) > 0)).month
  cutoff = @last_closing().month - months
  if since > cutoff { return none }
  StaleAccrual {
    line_id: @id,
    order_id: @order_id,
    owner_id: @owner_id,
    since: month_text(since),
    open_accrual: Money.units(@price(@shortfall(@last_closing()))),
    stale: Money.units(@price(@waited_since(cutoff))),
  }
}

pub data OwnerMonth {
  month: Text,
  estimated: Money,
  invoiced: Money,
  billed_at_order_price: Money,
  is_too_low: Bool,
}

pub data OwnerEstimates is Json {
  owner_id: Int,
  is_regularly_low: Bool,
  months_too_low: Int,
  months: List<OwnerMonth>,
}

// Returns what the closing knew of its month's deliveries, their bills, and the order's price for
// as much of them as was ordered. Returns none unless a late unit is left.
fn Line.judge(self, closing: Closing) -> (Int, Int, Int)? {
  if @kind is :service(_) or not closing.is_listed { return none }
  own = @bills.filter(
    bill => bill.delivered == closing.month and not (bill.units == 0 and bill.cents > 0)
  )

  // The month in which each unit landed. A credit note takes back the last ones.
  var standing = List<Int>()
  for bill in own {
    for _ in 0..bill.units.abs() {
      if bill.units > 0 { standing.push(bill.landed) } else { _ = standing.pop() }
    }
  }

  in_time = standing.count(landed => landed == closing.month)
  if in_time == standing.size { return none }

  // The bills for earlier deliveries take the first units.
  first = max(@bills.filter(bill => bill.delivered < closing.month).sum(bill => bill.units), 0)
  billed = List
    .filled_by(max(own.sum(bill => bill.units), 0), i => first + i)
    .filter(unit => unit < @units)
  (
    @price(billed.count(unit => unit < closing.received or unit < first + in_time)),
    own.sum(bill => bill.cents),
    @price(billed.size),
  )
}

// Judges an owner by the closings from `first` up to `first_open`. Returns none if it can't.
pub fn owner_estimates(
  lines: [Line],
  owner_id: Int,
  first: Int,
  first_open: Int,
) -> OwnerEstimates? {
  var months = List<OwnerMonth>()
  for month in first..first_open {
    judged = lines.filter_map(line => {
      line.judge(
        try line.closings.first_where(each => each.month == month and each.owner_id == owner_id)
      )
    })

    if judged.is_empty() { continue }

    (estimated, invoiced) = (judged.sum(each => each.0), judged.sum(each => each.1))
    at_order_price = judged.sum(each => each.2)
    months.push(OwnerMonth {
      month: month_text(month),
      estimated: Money.units(estimated),
      invoiced: Money.units(invoiced),
      billed_at_order_price: Money.units(at_order_price),
      is_too_low: 20 * (at_order_price - estimated) > estimated,
    })
  }

  if months.is_empty() { return none }
  low = months.count(month => month.is_too_low)
  OwnerEstimates {
    owner_id,
    is_regularly_low: low >= 3 and low >= months.size - low,
    months_too_low: low,
    months,
  }
}
