// Reports the accruals that have waited too long for an invoice. A bill counts for the month of its
// `delivered_on`, so later months' bills don't make up for one that never came.
import json { Json }
import sql { Row }
import time { YearMonth }
import server/db { Page, Tx }
import server/http
import server/verbs { Verbs }
import ./access { Accountant, Viewer }
import ./accrual { Amount, Count, Line }
import ./limits { Paging }
import ./lines { Position }

pub fn add_routes(edit router: http.Router<Text>) {
  // This may read every line's figures.
  router.with(limits.long_request, group => { group.query("GET /reports/stale-accruals", report) })
}

type Months = Int where 0 <= it <= 1_200

// An accrual is stale once it has stood through this many more closings.
data Age is http.Query { months: Months = 3 }

data StaleAccrual is Json {
  line_id: Int,
  order_id: Int,
  reference: Text,
  vendor: Text,
  description: Text,
  owner_id: Int,
  since: YearMonth,      // The earliest closing since which anything has waited.
  open_accrual: Amount,  // Unlike the line's own, this ignores the bills for open months.
  stale: Amount,         // The part of the open accrual that's old enough.
}

data WaitingLine is Row {
  line: Position,
  reference: Text,
  vendor: Text,
  since: YearMonth,
  open_quantity: Count,
  stale_quantity: Count,
}

// Returns the lines with some quantity that has waited since the closing of `cutoff`. For each:
// - `dated` has its figures and its bills in one list, so that the bills are read once, and not
//   once for each closing.
// - `monthly` has each month's shortfall, which is the part of its `unbilled` that no bill for that
//   month or an earlier one covers yet. A month with bills and no figure wasn't one of the line's
//   closings, so it's then passed over. That's how the bills for open months play no part.
// - `waited` has what has waited since each closing, which is the least shortfall from then on.
//
// Nothing waited through a closing that left the line out, so a month counts only if the line
// `is_in_every_closing` from then on. It is if stepping a month ahead for each of its later figures
// reaches its latest one.
//
// `waiting` has a row for every line, with a null `stale_quantity` if nothing is old enough.
fn waiting_since(viewer: Viewer, cutoff: YearMonth) -> sql.Rows<WaitingLine> {
  """
    select line.*, reference, vendor, waiting.since, waiting.open_quantity, waiting.stale_quantity
    from {lines.positions(viewer)} line
    join {access.orders(viewer)} on purchase_order.id = line.order_id
    cross join lateral (
      with dated as (
        select figure.month, figure.received, figure.unbilled, 0 as billed
        from {access.figures(viewer)} where figure.line_id = line.id
        union all
        select to_char(invoice_item.delivered_on, 'YYYY-MM'), null, null, invoice_item.billed
        from {access.invoice_items(viewer)} where invoice_item.line_id = line.id),
      monthly as (
        select dated.month, sum(dated.unbilled) is not null as has_figure,
          least(sum(dated.unbilled),
            sum(dated.received) - sum(sum(dated.billed)) over (order by dated.month)) as shortfall
        from dated group by dated.month),
      waited as (
        select monthly.month, min(monthly.shortfall) over later as quantity,
          to_date(monthly.month, 'YYYY-MM') + (count(*) over later - 1) * interval '1 month'
            = to_date(max(monthly.month) over later, 'YYYY-MM') as is_in_every_closing
        from monthly where monthly.has_figure
        window later as (order by monthly.month desc))
      select min(waited.month) as since, max(waited.quantity) as open_quantity,
        min(waited.quantity) filter (where waited.month = {cutoff}) as stale_quantity
      from waited where waited.is_in_every_closing and waited.quantity > 0) waiting
    where line.accrual > 0 and not line.is_final and line.billed < line.ordered
      and waiting.stale_quantity is not null
    """
}

fn report(accountant: Accountant, edit tx: Tx, age: Age, paging: Paging) -> Page<StaleAccrual> {
  cutoff = access.first_open_month(edit tx).plus_months(-1 - age.months)
    else return Page { items: [], next: none }
  rows = waiting_since(access.as_viewer(accountant), cutoff)
  page = tx.page<WaitingLine>(rows, "id", paging.page())
  Page { items: page.items.map(waiting => waiting.view()), next: page.next }
}

fn WaitingLine.view(self) -> StaleAccrual {
  StaleAccrual {
    line_id: @line.id,
    order_id: @line.order_id,
    reference: @reference,
    vendor: @vendor,
    description: @line.terms.description,
    owner_id: @line.owner_id,
    since: @since,
    open_accrual: price_of(@line.terms.line(), @open_quantity),
    stale: price_of(@line.terms.line(), @stale_quantity),
  }
}

fn price_of(line: Line, waiting: Count) -> Amount {
  // No more waits than a closing left unbilled, which is part of what was ordered.
  require waiting <= line.ordered

  line.price_of(waiting)
}
