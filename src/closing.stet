// Closes the first open month, and shows the months that are closed.
import error
import format
import json { Json }
import sql { Row }
import time { YearMonth }
import server/db { Page, Tx }
import server/http { Created }
import server/verbs { Verbs }
import ./access { Accountant, Viewer }
import ./calendar
import ./draft { Filter, LineFigure, Totals }
import ./journal
import ./ledger
import ./limits { Paging }
import ./lines
import ./postings

pub fn add_routes(edit router: http.Router<Text>) {
  // A closing reads every line.
  router.with(limits.long_request, group => { group.change("POST /months/:month/close", close) })

  router.read("GET /months", list_months)
  router.query("GET /months/:month", show_month)
  router.query("GET /months/:month/figures", list_for_month)
  router.query("GET /lines/:id/figures", list_for_line)
}

data ClosedMonth is Json, Row { totals: format.Flat<Totals>, closed_by: Int, closed_at: Moment }

// A month's figures are numbered from 1, which is how the database refuses a later addition.
data PlacedFigure is Row { place: Int, figure: LineFigure }

// Its postings and its journal's rows are counted for the same reason.
data MonthToAdd is Row {
  closed: ClosedMonth,
  postings: Int,
  journal_rows: Int,
  accrual_account: Text,
}

fn close(accountant: Accountant, edit tx: Tx, month: YearMonth) -> Created<ClosedMonth> {
  turn = access.take_turn(edit tx, accountant)
  if month < turn.first_open {
    fail error.conflict("That month is closed.", code: "already_closed")
  }

  if month > turn.first_open {
    fail error.conflict("An earlier month is still open.", code: "earlier_month_open")
  }

  if month >= calendar.today().year_month() {
    fail error.conflict("That month hasn't ended.", code: "month_not_ended")
  }

  var totals = Totals { month }, cursor = draft.Cursor { month }, posted = 0
  while cursor.next_batch(edit tx, turn.viewer) is some(batch) {
    var booked = List<PlacedFigure>()
    for figure in batch.figures() {
      totals.add(figure.figure.value)
      booked.push(PlacedFigure { place: totals.lines, figure })
    }

    _ = tx.insert_all(turn.figures(), booked)
    postings.in_parts(edit tx, accountant, batch, (same, part) => {
      posted += same.insert_all(turn.postings(), part)
    })
  }

  control = ledger.control_entries(edit tx, accountant, totals)
  journal_rows = journal.save(edit tx, turn, control)
  accrual_account = ledger.control_accounts(edit tx, accountant).accrual_account
  closed = ClosedMonth {
    totals: format.Flat(totals),
    closed_by: turn.viewer.id,
    closed_at: Clock.now(),
  }

  tx.insert(turn.closed_months(), MonthToAdd {
    closed,
    postings: posted,
    journal_rows,
    accrual_account,
  })

  next = month.plus_months(1) else panic("a month that has ended has a next one")
  tx.must_change("update {turn.books()} set first_open_month = {next} where id = 1")
  Created(closed)
}

fn list_months(accountant: Accountant, paging: Paging) -> Page<ClosedMonth> {
  db.page<ClosedMonth>(access.closed_months(accountant), "month", paging.page())
}

fn show_month(accountant: Accountant, edit tx: Tx, month: YearMonth) -> ClosedMonth {
  error.found(
    tx.one<ClosedMonth>("select * from {access.closed_months(accountant)} where month = {month}")
  )
}

// Fails with 404 unless the month is closed.
pub fn check_closed(accountant: Accountant, edit tx: Tx, month: YearMonth) {
  _ = show_month(accountant, edit tx, month)
}

fn list_for_month(
  accountant: Accountant,
  edit tx: Tx,
  month: YearMonth,
  filter: Filter,
  paging: Paging,
) -> Page<LineFigure> {
  check_closed(accountant, edit tx, month)
  var rows = access.figures(access.as_viewer(accountant)).where("month = {month}")
  if filter.is_flagged is some(is_flagged) { rows = rows.where("is_flagged = {is_flagged}") }
  tx.page<LineFigure>(rows, "line_id", paging.page())
}

fn list_for_line(viewer: Viewer, edit tx: Tx, id: Int, paging: Paging) -> Page<LineFigure> {
  line = lines.find(edit tx, viewer, id)
  tx.page<LineFigure>(access.figures(viewer).where("line_id = {line.id}"), "month", paging.page())
}
