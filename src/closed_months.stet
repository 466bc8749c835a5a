// Shows the totals and the figures of the months that are closed.
import error
import format
import json { Json }
import sql { Row }
import time { YearMonth }
import server/db { Page, Tx }
import server/http
import server/verbs { Verbs }
import ./access { Accountant, Viewer }
import ./draft { Filter, LineFigure, Totals }
import ./limits { Paging }
import ./lines

pub fn add_routes(edit router: http.Router<Text>) {
  router.read("GET /months", list_months)
  router.query("GET /months/:month", show_month)
  router.query("GET /months/:month/figures", list_for_month)
  router.query("GET /lines/:id/figures", list_for_line)
}

pub data ClosedMonth is Json, Row { totals: format.Flat<Totals>, closed_by: Int, closed_at: Moment }

fn list_months(accountant: Accountant, paging: Paging) -> Page<ClosedMonth> {
  db.page<ClosedMonth>(access.closed_months(accountant), "month", paging.page())
}

fn show_month(accountant: Accountant, edit tx: Tx, month: YearMonth) -> ClosedMonth {
  error.found(
    tx.one<ClosedMonth>("select * from {access.closed_months(accountant)} where month = {month}")
  )
}

// Fails with 404 unless the month is closed.
pub fn check_closed(accountant: Accountant, edit tx: Tx, month: YearMonth) {
  _ = show_month(accountant, edit tx, month)
}

fn list_for_month(
  accountant: Accountant,
  edit tx: Tx,
  month: YearMonth,
  filter: Filter,
  paging: Paging,
) -> Page<LineFigure> {
  check_closed(accountant, edit tx, month)
  var rows = access.figures(access.as_viewer(accountant)).where("month = {month}")
  if filter.is_flagged is some(is_flagged) { rows = rows.where("is_flagged = {is_flagged}") }
  tx.page<LineFigure>(rows, "line_id", paging.page())
}

fn list_for_line(viewer: Viewer, edit tx: Tx, id: Int, paging: Paging) -> Page<LineFigure> {
  line = lines.find(edit tx, viewer, id)
  tx.page<LineFigure>(access.figures(viewer).where("line_id = {line.id}"), "month", paging.page())
}
