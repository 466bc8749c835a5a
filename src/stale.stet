// Reports the accruals that have waited too long for an invoice. Invoices clear a line's oldest
// quantity first, so a line that keeps being delivered and billed doesn't go stale.
import json { Json }
import sql { Row }
import time { YearMonth }
import server/db { Page, Tx }
import server/http
import server/owned
import server/verbs { Verbs }
import ./access { Accountant, Viewer }
import ./accrual { Amount, Billing, Count }
import ./lines { Position }

pub fn add_routes(edit router: http.Router<Text>) {
  // This may read every line's figures.
  router.with(http.Options { time_limit: 10m }, group => {
    group.query("GET /reports/stale-accruals", report)
  })
}

type Months = Int where 0 <= it <= 1_200

// An accrual is stale once it has stood through this many more closings.
data Age is http.Query { months: Months = 3 }

data StaleAccrual is Json {
  line_id: Int,
  order_id: Int,
  reference: Text,
  vendor: Text,
  description: Text,
  owner_id: Int,
  since: YearMonth,  // The closing that booked the oldest part.
  open_accrual: Amount,
  stale: Amount,  // The part of the open accrual that's old enough.
}

data WaitingLine is Row {
  line: Position,
  reference: Text,
  vendor: Text,
  since: YearMonth,
  stale_quantity: Count,
}

// Returns the lines with some quantity that every closing from `cutoff` on has accrued, and that no
// invoice covers yet, even in an open month.
//
// A closing accrues the part of a line from what's billed up to what's received. So the quantity
// that has waited since some closing is where its part and all the later ones overlap.
fn waiting_since(viewer: Viewer, cutoff: YearMonth) -> sql.Rows<WaitingLine> {
  """
    select line.*, reference, vendor, waiting.since, waiting.stale_quantity
    from {lines.positions(viewer)} line
    join {access.orders(viewer)} on purchase_order.id = line.order_id
    cross join lateral (
      select min(overlap.month) as since,
        min(overlap.quantity) filter (where overlap.month = {cutoff}) as stale_quantity
      from (
        select figure.month, min(figure.accrual) over later as least_accrual,
          min(figure.received) over later
            - greatest(line.billed, max(figure.received - figure.unbilled) over later) as quantity
        from {access.figures(viewer)}
        where figure.line_id = line.id
        window later as (order by figure.month desc)) overlap
      where overlap.least_accrual > 0 and overlap.quantity > 0) waiting
    where line.accrual > 0 and not line.is_final
      and waiting.since is not null and waiting.stale_quantity is not null
    """
}

fn report(
  accountant: Accountant,
  edit tx: Tx,
  age: Age,
  paging: owned.Wanted<200>,
) -> Page<StaleAccrual> {
  cutoff = access.first_open_month(edit tx).plus_months(-1 - age.months)
    else return Page { items: [], next: none }
  rows = waiting_since(access.as_viewer(accountant), cutoff)
  page = tx.page<WaitingLine>(rows, "id", paging.page())
  Page { items: page.items.map(waiting => waiting.view()), next: page.next }
}

fn WaitingLine.view(self) -> StaleAccrual {
  StaleAccrual {
    line_id: @line.id,
    order_id: @line.order_id,
    reference: @reference,
    vendor: @vendor,
    description: @line.terms.description,
    owner_id: @line.owner_id,
    since: @since,
    open_accrual: @line.open_accrual(),
    stale: @line.terms.line().estimate(@stale_quantity, Billing {}),
  }
}
