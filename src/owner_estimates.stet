// The owner estimates report says which owners regularly guess too low, by looking back at closed
// months. When goods or work from such a month are billed after its closing, the month's bills show
// what the owner should have confirmed. Services are left out, since they accrue by the calendar
// and not on an owner's word.
import json { Json }
import sql { Row }
import time { YearMonth }
import server/db { Tx }
import server/http
import server/verbs { Verbs }
import ./access { Accountant, Viewer }
import ./accrual { Money, Quantity }
import ./limits

pub fn add_routes(edit router: http.Router<Text>) {
  // This reads every invoice's items.
  router.with(limits.long_request, group => { group.query("GET /reports/owner-estimates", report) })
}

// What a month's invoices came to, on an owner's lines that were billed late, and how much of them
// the closing knew of.
data OwnerMonth is Row {
  owner_id: Int,
  name: Text,
  month: YearMonth,
  estimated: Money,
  invoiced: Money,
  billed_at_order_price: Money,  // What `estimated` would be if the owner had missed nothing.
}

// An owner confirms only a quantity, so the vendor's price doesn't count. Nor does a miss of 5% or
// less.
fn OwnerMonth.is_too_low(self) -> Bool {
  i128(@billed_at_order_price.units) * 100 > i128(@estimated.units) * 105
}

fn is_regularly_low(months_too_low: Size, months_judged: Size) -> Bool {
  months_too_low >= 3 and months_too_low * 2 >= months_judged
}

// A line's bills and credit notes for one month's deliveries.
data MonthOfBills is Row {
  line_id: Int,
  delivered_in: YearMonth,
  billed: Quantity,
  amount: Money,
  billed_in_time: Quantity,  // What came before the closing, and no credit note has cancelled.
}

// Returns the months in which some of a late bill's quantity isn't cancelled. A charge that covers
// no quantity, such as freight, is left out, but a credit note that lowers a price isn't.
//
// A credit note cancels the latest bills before it. So of what stood at the closing, just as much
// is left as the running total has never fallen below since, and whatever is above that is late.
// The total only goes below zero if a credit note finds no bill of its month to cancel.
fn billed_late(viewer: Viewer, first_month: YearMonth) -> sql.Rows<MonthOfBills> {
  """
    select totals.line_id, totals.delivered_in, totals.billed, totals.amount,
      greatest(0, totals.lowest_since - totals.lowest_before) as billed_in_time
    from (
      select item.line_id, item.delivered_in, sum(item.billed) as billed, sum(item.amount) as amount,
        least(0, min(item.so_far) filter (where not item.is_late)) as lowest_before,
        least(coalesce(sum(item.billed) filter (where not item.is_late), 0),
          min(item.so_far) filter (where item.is_late)) as lowest_since
      from (
        select line_id, billed, amount, to_char(delivered_on, 'YYYY-MM') as delivered_in,
          month > to_char(delivered_on, 'YYYY-MM') as is_late,
          sum(billed) over (partition by line_id, to_char(delivered_on, 'YYYY-MM') order by id) as so_far
        from {access.invoice_items(viewer)}
        where delivered_on >= {first_month.first_day()} and (billed <> 0 or amount < 0)) item
      group by item.line_id, item.delivered_in) totals
    where totals.billed > totals.lowest_since
    """
}

// These tell the statement's check which fragment goes where.
type PartOfLine {}
type Cents {}

// The order's price for a part of `line`, to the nearest cent, as `Line.price_of` has it. It's
// rounded with `div`, which is exact. Postgres's `/` would round before `round` did.
fn cents_for(part: sql.Fragment<PartOfLine>) -> sql.Fragment<Cents> {
  "div(200 * line.amount * {part} + line.ordered, 2 * line.ordered)"
}

// Each invoice counts for the month of its delivery alone, so one miss isn't counted again at each
// closing that it waits through. The owner is whoever had the order at that closing, and a line
// that the closing didn't have isn't judged. Each line and month has three quantities:
// - `earlier` is what's billed for earlier deliveries, which takes up the start of the order.
// - `judged` is what's billed for the month's own, as far as the rest of the order goes. An owner
//   can't confirm more than that.
// - `known` is as much of that as the owner had confirmed beyond `earlier` or, if it's more, as was
//   billed in time and so needed no guess. It isn't what was accrued, since a final mark or a
//   mistaken bill can lower an accrual, and neither is the owner's guess.
fn months_since(edit tx: Tx, accountant: Accountant, first_month: YearMonth) -> List<OwnerMonth> {
  viewer = access.as_viewer(accountant)
  (known, judged) = (cents_for("known.quantity"), cents_for("judged.quantity"))
  tx.all<OwnerMonth>("""
    select figure.owner_id, account.name, figure.month,
      0.01 * sum({known}) as estimated,
      sum(bills.amount) as invoiced,
      0.01 * sum({judged}) as billed_at_order_price
    from {billed_late(viewer, first_month)} bills
    join {access.figures(viewer)} on figure.line_id = bills.line_id and figure.month = bills.delivered_in
    join {access.lines(viewer)} on line.id = bills.line_id
    join {access.accounts(accountant)} on account.id = figure.owner_id
    cross join lateral (
      select greatest(0, sum(invoice_item.billed)) as quantity from {access.invoice_items(viewer)}
      where invoice_item.line_id = line.id
        and to_char(invoice_item.delivered_on, 'YYYY-MM') < figure.month) earlier
    cross join lateral (
      select greatest(0, least(bills.billed, line.ordered - earlier.quantity)) as quantity) judged
    cross join lateral (
      select least(judged.quantity,
        greatest(figure.received - earlier.quantity, bills.billed_in_time)) as quantity) known
    where line.method <> 'service'
    group by figure.owner_id, account.name, figure.month
    order by figure.owner_id, figure.month
    """)
}

type Months = Int where 1 <= it <= 120

// How many of the latest closed months to look at.
data Window is http.Query { months: Months = 12 }

data MonthView is Json {
  month: YearMonth,
  estimated: Money,
  invoiced: Money,
  billed_at_order_price: Money,
  is_too_low: Bool,
}

data OwnerView is Json {
  owner_id: Int,
  name: Text,
  is_regularly_low: Bool,
  months_too_low: Int,
  months: List<MonthView>,
}

data Report is Json { owners: List<OwnerView> }

fn report(accountant: Accountant, edit tx: Tx, window: Window) -> Report {
  earliest = YearMonth { year: 1, month: 1 }
  first_month =
    max(access.first_open_month(edit tx).plus_months(-window.months) else earliest, earliest)
  months = months_since(edit tx, accountant, first_month)
  var owners = months.group_by(each => each.owner_id).values().map(own => owner_view(own))
  owners.sort_by(owner => (not owner.is_regularly_low, -owner.months_too_low))
  Report { owners }
}

fn owner_view(months: [OwnerMonth]) -> OwnerView {
  require not months.is_empty()

  months_too_low = months.count(each => each.is_too_low())
  OwnerView {
    owner_id: months[0].owner_id,
    name: months[0].name,
    is_regularly_low: is_regularly_low(months_too_low, months.size),
    months_too_low,
    months: months.map(each => MonthView {
      month: each.month,
      estimated: each.estimated,
      invoiced: each.invoiced,
      billed_at_order_price: each.billed_at_order_price,
      is_too_low: each.is_too_low(),
    }),
  }
}
