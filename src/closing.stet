// Closes the first open month.
import error
import format
import sql { Row }
import time { YearMonth }
import server/db { Tx }
import server/http { Created }
import server/verbs { Verbs }
import ./access { Accountant }
import ./calendar
import ./closed_months { ClosedMonth }
import ./draft { LineFigure }
import ./journal
import ./ledger
import ./limits
import ./postings

pub fn add_routes(edit router: http.Router<Text>) {
  // A closing reads every line.
  router.with(limits.long_request, group => { group.change("POST /months/:month/close", close) })
}

// A month's figures are numbered from 1, which is how the database refuses a later addition.
data PlacedFigure is Row { place: Int, figure: LineFigure }

// Its postings and its journal's rows are counted for the same reason.
data MonthToAdd is Row {
  closed: ClosedMonth,
  postings: Int,
  journal_rows: Int,
  accrual_account: Text,
}

fn close(accountant: Accountant, edit tx: Tx, month: YearMonth) -> Created<ClosedMonth> {
  turn = access.take_turn(edit tx, accountant)
  if month < turn.first_open {
    fail error.conflict("That month is closed.", code: "already_closed")
  }

  if month > turn.first_open {
    fail error.conflict("An earlier month is still open.", code: "earlier_month_open")
  }

  if month >= calendar.today().year_month() {
    fail error.conflict("That month hasn't ended.", code: "month_not_ended")
  }

  var placed = 0, posted = 0
  totals = draft.walk(edit tx, accountant, month, (same, batch) => {
    var booked = List<PlacedFigure>()
    for figure in batch.figures() {
      placed += 1
      booked.push(PlacedFigure { place: placed, figure })
    }

    _ = same.insert_all(turn.figures(), booked)
    postings.in_parts(edit same, accountant, batch, (inner, part) => {
      posted += inner.insert_all(turn.postings(), part)
    })
  })

  control = ledger.control_entries(edit tx, accountant, totals)
  journal_rows = journal.save(edit tx, turn, control)
  accrual_account = ledger.control_accounts(edit tx, accountant).accrual_account
  closed = ClosedMonth {
    totals: format.Flat(totals),
    closed_by: turn.viewer.id,
    closed_at: Clock.now(),
  }

  tx.insert(turn.closed_months(), MonthToAdd {
    closed,
    postings: posted,
    journal_rows,
    accrual_account,
  })

  next = month.plus_months(1) else panic("a month that has ended has a next one")
  tx.must_change("update {turn.books()} set first_open_month = {next} where id = 1")
  Created(closed)
}
