// Reports which owners regularly guess too low, by looking back at closed months. When goods or
// work from such a month are billed after its closing, the bill's quantity shows what the owner
// should have confirmed. Services are left out, since they accrue by the calendar and not on an
// owner's word.
import json { Json }
import sql { Row }
import time { YearMonth }
import server/db { Tx }
import server/http
import server/verbs { Verbs }
import ./access { Accountant }
import ./accrual { Money }

pub fn add_routes(edit router: http.Router<Text>) {
  // This reads every invoice's items.
  router.with(http.Options { time_limit: 10m }, group => {
    group.query("GET /reports/owner-estimates", report)
  })
}

// What an owner's late invoices for one month came to, and what the owner had confirmed of them.
data Guess is Row {
  owner_id: Int,
  name: Text,
  month: YearMonth,
  estimated: Money,
  invoiced: Money,
  billed_at_order_price: Money,  // What `estimated` would be if the owner had missed nothing.
}

// An owner confirms only a quantity, so the vendor's price doesn't count. Nor does a miss of 5% or
// less.
fn Guess.is_too_low(self) -> Bool {
  i128(@billed_at_order_price.units) * 100 > i128(@estimated.units) * 105
}

fn is_regularly_low(months_too_low: Size, months_judged: Size) -> Bool {
  months_too_low >= 3 and months_too_low * 2 >= months_judged
}

// Each invoice counts for the month of its delivery alone, so one miss isn't counted again at each
// closing that it waits through. It's compared with what the owner had confirmed by that closing,
// less what's billed in time or for still earlier deliveries. That's usually what was accrued for
// it, but a final mark or a mistaken bill can lower an accrual, and neither is the owner's guess.
//
// The owner is whoever had the order at that closing, and a line that the closing didn't have isn't
// judged. Nor is any quantity past what was ordered, which an owner can't confirm. `invoiced`
// leaves out a charge that covers no quantity, such as freight, but has a credit note that lowers a
// price.
fn guesses_since(edit tx: Tx, accountant: Accountant, first_month: YearMonth) -> List<Guess> {
  viewer = access.as_viewer(accountant)
  items = access.invoice_items(viewer)

  // A price is rounded with `div`, which is exact. Postgres's `/` would round before `round` did.
  tx.all<Guess>("""
    select figure.owner_id, account.name, figure.month,
      0.01 * sum(div(
        200 * line.amount * greatest(0, least(late.billed, figure.received - earlier.billed))
          + line.ordered,
        2 * line.ordered)) as estimated,
      sum(late.amount) as invoiced,
      0.01 * sum(div(
        200 * line.amount * greatest(0, least(late.billed, line.ordered - earlier.billed))
          + line.ordered,
        2 * line.ordered)) as billed_at_order_price
    from (
      select line_id, to_char(delivered_on, 'YYYY-MM') as delivered_in,
        sum(billed) as billed, sum(amount) as amount
      from {items}
      where delivered_on >= {first_month.first_day()} and month > to_char(delivered_on, 'YYYY-MM')
        and (billed <> 0 or amount < 0)
      group by 1, 2) late
    join {access.figures(viewer)} on figure.line_id = late.line_id and figure.month = late.delivered_in
    join {access.lines(viewer)} on line.id = late.line_id
    join {access.accounts(accountant)} on account.id = figure.owner_id
    cross join lateral (
      select greatest(0, sum(invoice_item.billed)) as billed from {items}
      where invoice_item.line_id = line.id
        and (invoice_item.month <= figure.month
          or to_char(invoice_item.delivered_on, 'YYYY-MM') < figure.month)) earlier
    where line.method <> 'service' and late.billed > 0
    group by figure.owner_id, account.name, figure.month
    order by figure.owner_id, figure.month
    """)
}

type Months = Int where 1 <= it <= 120

// How many of the latest closed months to look at.
data Window is http.Query { months: Months = 12 }

data MonthView is Json {
  month: YearMonth,
  estimated: Money,
  invoiced: Money,
  billed_at_order_price: Money,
  is_too_low: Bool,
}

data OwnerView is Json {
  owner_id: Int,
  name: Text,
  is_regularly_low: Bool,
  months_too_low: Int,
  months: List<MonthView>,
}

data Report is Json { owners: List<OwnerView> }

fn report(accountant: Accountant, edit tx: Tx, window: Window) -> Report {
  earliest = YearMonth { year: 1, month: 1 }
  first_month =
    max(access.first_open_month(edit tx).plus_months(-window.months) else earliest, earliest)
  guesses = guesses_since(edit tx, accountant, first_month)
  var owners = guesses.group_by(guess => guess.owner_id).values().map(own => owner_view(own))
  owners.sort_by(owner => (not owner.is_regularly_low, -owner.months_too_low))
  Report { owners }
}

fn owner_view(guesses: [Guess]) -> OwnerView {
  require not guesses.is_empty()

  months_too_low = guesses.count(guess => guess.is_too_low())
  OwnerView {
    owner_id: guesses[0].owner_id,
    name: guesses[0].name,
    is_regularly_low: is_regularly_low(months_too_low, guesses.size),
    months_too_low,
    months: guesses.map(guess => MonthView {
      month: guess.month,
      estimated: guess.estimated,
      invoiced: guess.invoiced,
      billed_at_order_price: guess.billed_at_order_price,
      is_too_low: guess.is_too_low(),
    }),
  }
}
