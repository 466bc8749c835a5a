// Where each line of an order stands.
import error
import format
import json { Json }
import sql { Row }
import time { YearMonth }
import server/db { Tx }
import server/http
import server/row_ids { Id }
import server/verbs { Verbs }
import ./access { Accountant, Lines, Turn, Viewer }
import ./accrual { Amount, Billing, Count, Money, Total }
import ./codings { LineCoding }
import ./figures { Facts, Standing }
import ./shares { Coding, Share }
import ./spelling { Description }
import ./terms { Terms }

pub fn add_routes(edit router: http.Router<Text>) {
  router.query("GET /lines/:id", show)
  router.change("PUT /lines/:id/final", finish)
  router.change("DELETE /lines/:id/final", reopen)
  router.change("PUT /lines/:id/coding", recode)
  router.change("PUT /lines/:id/description", fix_description)
}

pub data Position is Row {
  id: Int,
  order_id: Int,
  owner_id: Int,
  terms: Terms,
  confirmed: Count,
  billed: Count,
  invoiced: Total,
  final_month: YearMonth?,
  is_final: Bool,
  last_closing: Standing,
}

pub fn Position.billing(self) -> Billing {
  Billing { quantity: @billed, amount: @invoiced, is_final: @is_final }
}

// `month` has to be the one that the position was read for.
pub fn Position.facts(self, month: YearMonth) -> Facts {
  Facts { month, confirmed: @confirmed, billing: @billing() }
}

// Returns what's left of the last closing's accrual.
fn Position.open_accrual(self) -> Amount {
  figures.uncleared(@terms.line(), @last_closing, @billing())
}

// Returns the lines, counting the documents that landed in `month` or before it.
fn positions_in(viewer: Viewer, month: YearMonth) -> sql.Rows<Position> {
  """
    select line.*, owner_id, items.billed, items.invoiced,
      coalesce(final_month <= {month}, false) as is_final,
      coalesce(latest.received, 0) as received,
      coalesce(latest.accrual, 0) as accrual,
      coalesce(latest.invoiced_to_date, 0) as invoiced_to_date,
      coalesce((
        select confirmed from {access.confirmations(viewer)}
        where confirmation.line_id = line.id and confirmation.month <= {month}
        order by as_of desc, confirmation.id desc limit 1), 0) as confirmed
    from {access.lines(viewer)}
    join {access.orders(viewer)} on purchase_order.id = line.order_id
    left join lateral (
      select figure.received, figure.accrual, figure.invoiced_to_date from {access.figures(viewer)}
      where figure.line_id = line.id
      order by figure.month desc limit 1) latest on true
    cross join lateral (
      select coalesce(sum(invoice_item.billed), 0) as billed,
        coalesce(sum(invoice_item.amount), 0) as invoiced
      from {access.invoice_items(viewer)}
      where invoice_item.line_id = line.id and invoice_item.month <= {month}) items
    """
}

const end_of_time = YearMonth { year: 9999, month: 12 }

// Returns the lines as they are now, counting every document.
pub fn positions(viewer: Viewer) -> sql.Rows<Position> { positions_in(viewer, end_of_time) }

pub fn find(edit tx: Tx, viewer: Viewer, id: Int) -> Position {
  error.found(tx.find<Position>(positions(viewer), id))
}

pub fn of_order(edit tx: Tx, viewer: Viewer, order_id: Int) -> List<Position> {
  tx.all<Position>("select * from {positions(viewer)} line where order_id = {order_id} order by id")
}

// Returns the next few lines as of the first open `month`, or none of them after the last.
pub fn next_batch(edit tx: Tx, viewer: Viewer, month: YearMonth, after_id: Int) -> List<Position> {
  tx.all<Position>(
    "select * from {positions_in(viewer, month)} line where id > {after_id} order by id limit 1000"
  )
}

pub data LineView is Json {
  id: Id<Lines>,
  order_id: Int,
  terms: format.Flat<Terms>,
  confirmed: Count?,
  billed: Count,
  invoiced: Total,
  open_accrual: Amount,
  expense: Money,  // Across all months, including the open ones.
  is_fully_invoiced: Bool,
  final_month: YearMonth?,
  coding: List<Share>,
}

// A coding's text is part of its line.
pub LineView is row_ids.Searchable { skip coding }

fn Position.view(self, take coding: List<Share>) -> LineView {
  LineView {
    id: Id<Lines>(@id),
    order_id: @order_id,
    terms: format.Flat(@terms),
    confirmed: if @terms.method == :service { none } else { @confirmed },
    billed: @billed,
    invoiced: @invoiced,
    open_accrual: @open_accrual(),
    expense: @invoiced + @open_accrual(),
    is_fully_invoiced: @terms.line().is_fully_invoiced(@billing()),
    final_month: @final_month,
    coding,
  }
}

pub fn views(edit tx: Tx, viewer: Viewer, lines: [Position]) -> List<LineView> {
  present = codings.as_of(edit tx, viewer, end_of_time, lines.map(line => line.id))
  lines.map(
    line => line.view(if present.get(line.id) is some(coding) { coding.shares.value } else { [] })
  )
}

fn show(viewer: Viewer, edit tx: Tx, id: Int) -> LineView {
  line = find(edit tx, viewer, id)
  views(edit tx, viewer, [line])[0]
}

// Records that these lines expect no more invoices. That counts from the month of a line's last
// invoice if it's still open, so that the months before it still get their accruals.
pub fn mark_final(edit tx: Tx, turn: Turn, ids: [Int]) {
  tx.execute("""
    update {turn.lines()} set final_month = greatest({turn.first_open}, (
      select max(invoice_item.month) from {turn.invoice_items()} where invoice_item.line_id = line.id))
    where id = any({ids}) and final_month is null
    """)
}

// This is for a short delivery, a canceled order, or an accrual that will never be billed.
fn finish(accountant: Accountant, edit tx: Tx, id: Int) -> LineView {
  turn = access.take_turn(edit tx, accountant)
  mark_final(edit tx, turn, [id])
  tx.log_after_commit("account {turn.viewer.id} marked line {id} as final")
  show(turn.viewer, edit tx, id)
}

fn reopen(accountant: Accountant, edit tx: Tx, id: Int) -> LineView {
  turn = access.take_turn(edit tx, accountant)
  tx.must_change("update {turn.lines()} set final_month = null where id = {id}")
  tx.log_after_commit("account {turn.viewer.id} reopened line {id}")
  show(turn.viewer, edit tx, id)
}

data Recoding is Json { coding: Coding, is_correction: Bool = false }

fn recode(accountant: Accountant, edit tx: Tx, id: Int, new: Recoding) -> LineView {
  turn = access.take_turn(edit tx, accountant)
  coding = LineCoding {
    line_id: find(edit tx, turn.viewer, id).id,
    month: turn.first_open,
    shares: json.AsText(new.coding),
    is_correction: new.is_correction,
  }

  codings.save(edit tx, turn, [coding])
  tx.log_after_commit("account {turn.viewer.id} recoded line {id}")
  show(turn.viewer, edit tx, id)
}

data NewDescription is Json { description: Description }

fn fix_description(accountant: Accountant, edit tx: Tx, id: Int, new: NewDescription) -> LineView {
  turn = access.take_turn(edit tx, accountant)
  tx.must_change("update {turn.lines()} set description = {new.description} where id = {id}")
  tx.log_after_commit("account {turn.viewer.id} set the description of line {id}")
  show(turn.viewer, edit tx, id)
}
