// Closes the first open month, in one transaction. The database checks the result at the commit, by
// the rules in database/rules.stet.
import error
import format
import sql { Row }
import time { YearMonth }
import server/db { Tx }
import server/http { Created }
import server/verbs { Verbs }
import ./access { Accountant, Turn }
import ./calendar
import ./closed_months { ClosedMonth }
import ./draft { Batch, LineFigure, Totals }
import ./journal
import ./ledger
import ./limits
import ./postings

pub fn add_routes(edit router: http.Router<Text>) {
  // A closing reads every line.
  router.with(limits.long_request, group => { group.change("POST /months/:month/close", close) })
}

fn close(accountant: Accountant, edit tx: Tx, month: YearMonth) -> Created<ClosedMonth> {
  turn = access.take_turn(edit tx, accountant)
  check_can_close(month, turn.first_open)
  booked = book_lines(edit tx, accountant, turn)
  control = ledger.control_entries(edit tx, accountant, booked.totals)
  journal_rows = journal.save(edit tx, turn, control)
  closed = save_month(edit tx, accountant, turn, booked, journal_rows)
  open_next_month(edit tx, turn)
  Created(closed)
}

fn check_can_close(month: YearMonth, first_open: YearMonth) {
  if month < first_open {
    fail error.conflict("That month is closed.", code: "already_closed")
  }

  if month > first_open {
    fail error.conflict("An earlier month is still open.", code: "earlier_month_open")
  }

  if month >= calendar.today().year_month() {
    fail error.conflict("That month hasn't ended.", code: "month_not_ended")
  }
}

data Booked { totals: Totals, postings: Int }

// Saves each line's figure and postings.
fn book_lines(edit tx: Tx, accountant: Accountant, turn: Turn) -> Booked {
  var placed = 0, posted = 0
  totals = draft.walk(edit tx, accountant, turn.first_open, (same, batch) => {
    placed += save_figures(edit same, turn, batch, placed)
    posted += save_postings(edit same, accountant, turn, batch)
  })

  Booked { totals, postings: posted }
}

// A month's figures are numbered from 1, which is how the database refuses a later addition.
data PlacedFigure is Row { place: Int, figure: LineFigure }

// Returns how many it saved.
fn save_figures(edit tx: Tx, turn: Turn, batch: Batch, last_place: Int) -> Int {
  var rows = List<PlacedFigure>()
  for i, figure in batch.figures() {
    rows.push(PlacedFigure { place: last_place + i + 1, figure })
  }

  tx.insert_all(turn.figures(), rows)
}

// Returns how many it saved.
fn save_postings(edit tx: Tx, accountant: Accountant, turn: Turn, batch: Batch) -> Int {
  var saved = 0
  postings.in_parts(edit tx, accountant, batch, (same, part) => {
    saved += same.insert_all(turn.postings(), part)
  })

  saved
}

// The database refuses a later addition to the postings or the journal by these counts.
data MonthToAdd is Row {
  closed: ClosedMonth,
  postings: Int,
  journal_rows: Int,
  accrual_account: Text,
}

fn save_month(
  edit tx: Tx,
  accountant: Accountant,
  turn: Turn,
  booked: Booked,
  journal_rows: Int,
) -> ClosedMonth {
  accrual_account = ledger.control_accounts(edit tx, accountant).accrual_account
  closed = ClosedMonth {
    totals: format.Flat(booked.totals),
    closed_by: turn.viewer.id,
    closed_at: Clock.now(),
  }

  tx.insert(turn.closed_months(), MonthToAdd {
    closed,
    postings: booked.postings,
    journal_rows,
    accrual_account,
  })

  closed
}

fn open_next_month(edit tx: Tx, turn: Turn) {
  next = turn.first_open.plus_months(1) else panic("a month that has ended has a next one")
  tx.must_change("update {turn.books()} set first_open_month = {next} where id = 1")
}
