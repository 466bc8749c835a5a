// Reports the accruals that have waited too long for an invoice. Invoices clear a line's oldest
// quantity first, so a line that keeps being delivered and billed doesn't go stale.
import json { Json }
import sql { Row }
import time { YearMonth }
import server/db { Page, Tx }
import server/http
import server/owned
import server/verbs { Verbs }
import ./access { Accountant, Viewer }
import ./accrual { Amount, Count }
import ./figures { Standing }
import ./lines { Position }

pub fn add_routes(edit router: http.Router<Text>) {
  router.query("GET /reports/stale-accruals", report)
}

type Months = Int where 0 <= it <= 1_200

// An accrual is stale once it has stood through this many more closings.
data Age is http.Query { months: Months = 3 }

data StaleAccrual is Json {
  line_id: Int,
  order_id: Int,
  reference: Text,
  vendor: Text,
  description: Text,
  owner_id: Int,
  since: YearMonth,  // The closing that booked the oldest part.
  open_accrual: Amount,
  stale: Amount,  // The part of the open accrual that's old enough.
}

data WaitingLine is Row {
  line: Position,
  reference: Text,
  vendor: Text,
  since: YearMonth,
  received_by_cutoff: Count,
}

// Returns the lines with some quantity that every closing from `cutoff` on has accrued, and that no
// invoice covers yet, even in an open month.
fn waiting_since(viewer: Viewer, cutoff: YearMonth) -> sql.Rows<WaitingLine> {
  figure = access.figures(viewer)
  """
    select line.*, reference, vendor, waiting.since, waiting.received_by_cutoff
    from {lines.positions(viewer)} line
    join {access.orders(viewer)} on purchase_order.id = line.order_id
    cross join lateral (
      select min(figure.month) as since,
        min(figure.received) filter (where figure.month >= {cutoff}) as received_by_cutoff
      from {figure}
      where figure.line_id = line.id and figure.month > (
        select coalesce(max(figure.month), '') from {figure}
        where figure.line_id = line.id and (figure.accrual = 0 or figure.received <= line.billed))
    ) waiting
    where line.accrual > 0 and not line.is_final and waiting.since <= {cutoff}
      and waiting.received_by_cutoff is not null
    """
}

fn report(
  accountant: Accountant,
  edit tx: Tx,
  age: Age,
  paging: owned.Wanted<200>,
) -> Page<StaleAccrual> {
  cutoff = access.first_open_month(edit tx).plus_months(-1 - age.months)
    else return Page { items: [], next: none }
  rows = waiting_since(access.as_viewer(accountant), cutoff)
  page = tx.page<WaitingLine>(rows, "id", paging.page())
  Page { items: page.items.map(waiting => waiting.view()), next: page.next }
}

fn WaitingLine.view(self) -> StaleAccrual {
  old_part = Standing { ..@line.last_closing, received: @received_by_cutoff }
  StaleAccrual {
    line_id: @line.id,
    order_id: @line.order_id,
    reference: @reference,
    vendor: @vendor,
    description: @line.terms.description,
    owner_id: @line.owner_id,
    since: @since,
    open_accrual: @line.open_accrual(),
    stale: figures.uncleared(@line.terms.line(), old_part, @line.billing()),
  }
}
