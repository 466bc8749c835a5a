// Reports the accruals that have waited too long for an invoice. A bill counts for the month of its
// `delivered_on`, so later months' bills don't make up for one that never came.
import json { Json }
import sql { Row }
import time { YearMonth }
import server/db { Page, Tx }
import server/http
import server/verbs { Verbs }
import ./access { Accountant, Viewer }
import ./accrual { Amount, Billing, Count }
import ./limits { Paging }
import ./lines { Position }

pub fn add_routes(edit router: http.Router<Text>) {
  // This may read every line's figures.
  router.with(limits.long_request, group => { group.query("GET /reports/stale-accruals", report) })
}

type Months = Int where 0 <= it <= 1_200

// An accrual is stale once it has stood through this many more closings.
data Age is http.Query { months: Months = 3 }

data StaleAccrual is Json {
  line_id: Int,
  order_id: Int,
  reference: Text,
  vendor: Text,
  description: Text,
  owner_id: Int,
  since: YearMonth,      // The earliest closing since which anything has waited.
  open_accrual: Amount,  // Unlike the line's own, this ignores the bills for open months.
  stale: Amount,         // The part of the open accrual that's old enough.
}

data WaitingLine is Row {
  line: Position,
  reference: Text,
  vendor: Text,
  since: YearMonth,
  open_quantity: Count,
  stale_quantity: Count,
}

// Returns the lines with some quantity that has waited since the closing of `cutoff`.
//
// A closing's shortfall is the part of its `unbilled` that no bill for its month or an earlier one
// covers yet, so the bills for open months play no part. What has waited since a closing is the
// least shortfall from then on. Nothing waited through a closing that left the line out.
//
// The figures and the bills go in one list, so that a line's bills are read once, and not once for
// each closing. A month that has bills and no figure has a null `unbilled`.
fn waiting_since(viewer: Viewer, cutoff: YearMonth) -> sql.Rows<WaitingLine> {
  """
    select line.*, reference, vendor, waiting.since, waiting.open_quantity, waiting.stale_quantity
    from {lines.positions(viewer)} line
    join {access.orders(viewer)} on purchase_order.id = line.order_id
    cross join lateral (
      select min(waited.month) as since, max(waited.quantity) as open_quantity,
        min(waited.quantity) filter (where waited.month = {cutoff}) as stale_quantity
      from (
        select closing.month, min(closing.shortfall) over later as quantity,
          to_date(closing.month, 'YYYY-MM') + (count(*) over later - 1) * interval '1 month'
            = to_date(max(closing.month) over later, 'YYYY-MM') as is_in_every_closing
        from (
          select dated.month, sum(dated.unbilled) as unbilled,
            least(sum(dated.unbilled),
              sum(dated.received) - sum(sum(dated.billed)) over (order by dated.month)) as shortfall
          from (
            select figure.month, figure.received, figure.unbilled, 0 as billed
            from {access.figures(viewer)} where figure.line_id = line.id
            union all
            select to_char(invoice_item.delivered_on, 'YYYY-MM'), null, null, invoice_item.billed
            from {access.invoice_items(viewer)} where invoice_item.line_id = line.id) dated
          group by dated.month) closing
        where closing.unbilled is not null
        window later as (order by closing.month desc)) waited
      where waited.is_in_every_closing and waited.quantity > 0) waiting
    where line.accrual > 0 and not line.is_final and line.billed < line.ordered
      and waiting.since is not null
      and waiting.open_quantity is not null and waiting.stale_quantity is not null
    """
}

fn report(accountant: Accountant, edit tx: Tx, age: Age, paging: Paging) -> Page<StaleAccrual> {
  cutoff = access.first_open_month(edit tx).plus_months(-1 - age.months)
    else return Page { items: [], next: none }
  rows = waiting_since(access.as_viewer(accountant), cutoff)
  page = tx.page<WaitingLine>(rows, "id", paging.page())
  Page { items: page.items.map(waiting => waiting.view()), next: page.next }
}

fn WaitingLine.view(self) -> StaleAccrual {
  StaleAccrual {
    line_id: @line.id,
    order_id: @line.order_id,
    reference: @reference,
    vendor: @vendor,
    description: @line.terms.description,
    owner_id: @line.owner_id,
    since: @since,
    open_accrual: @line.terms.line().estimate(@open_quantity, Billing {}),
    stale: @line.terms.line().estimate(@stale_quantity, Billing {}),
  }
}
