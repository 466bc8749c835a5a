// What closing the first open month would book. A closing can't be undone, so an accountant can
// look at this first, and chase the owners of flagged work. The closing saves these same figures.
must only panic explicitly

import error
import format
import json { Json }
import sql { Row }
import time { YearMonth }
import server/db { Page, Tx }
import server/http
import server/verbs { Verbs }
import ./access { Accountant, Viewer }
import ./accrual { Money }
import ./figures { Figure }
import ./limits { PageSize }
import ./lines { Position }

pub fn add_routes(edit router: http.Router<Text>) {
  // These may read every line.
  router.with(limits.long_request, group => {
    group.query("GET /draft", show)
    group.query("GET /draft/figures", list)
  })
}

pub data LineFigure is Json, Row {
  month: YearMonth,
  line_id: Int,
  owner_id: Int,
  figure: format.Flat<Figure>,
}

pub data Totals is Json, Row {
  month: YearMonth,
  lines: Int = 0,
  opening_accrual: Money = 0,
  cleared: Money = 0,
  accrued: Money = 0,
  closing_accrual: Money = 0,
  invoiced: Money = 0,
  expense: Money = 0,
  flagged_lines: Int = 0,
  unconfirmed: Money = 0,
}

pub fn Totals.add(edit self, figure: Figure) {
  @lines += 1
  @opening_accrual = total_of(@opening_accrual, figure.opening_accrual)
  @cleared = total_of(@cleared, figure.cleared)
  @accrued = total_of(@accrued, figure.accrued)
  @closing_accrual = total_of(@closing_accrual, figure.closing.accrual)
  @invoiced = total_of(@invoiced, figure.invoiced)
  @expense = total_of(@expense, figure.expense)
  if figure.is_flagged { @flagged_lines += 1 }
  @unconfirmed = total_of(@unconfirmed, figure.unconfirmed)
}

// Each line has a limit, but there can be any number of them.
fn total_of(so_far: Money, amount: Money) -> Money {
  claim succeeds == (Int.min_value() <= so_far.units + amount.units <= Int.max_value())
  claim if succeeds { result == so_far + amount }

  so_far.checked_add(amount) else fail error.conflict(
    "The month's totals are too large. Credit its largest lines, or mark them as final.",
    code: "totals_too_large",
  )
}

// Goes through the lines in order, a batch at a time. `month` has to be the first open one.
pub data Cursor { month: YearMonth, after_line: Int = 0 }

pub data Batch { month: YearMonth, lines: List<DraftLine> }

// A line that's finished has no figure.
pub data DraftLine { position: Position, figure: Figure? }

// Returns none after the last line.
pub fn Cursor.next_batch(edit self, edit tx: Tx, viewer: Viewer) -> Batch? {
  positions = lines.next_batch(edit tx, viewer, @month, @after_line)
  @after_line = (try positions.last()).id
  var batch = Batch { month: @month, lines: [] }
  for line in take positions {
    figure = figures.close_if_active(line.terms.line(), line.last_closing, line.facts(@month))
    batch.lines.push(DraftLine { position: line, figure })
  }

  batch
}

pub fn Batch.figures(self) -> List<LineFigure> {
  @lines.filter_map(line => LineFigure {
    month: @month,
    line_id: line.position.id,
    owner_id: line.position.owner_id,
    figure: format.Flat(try line.figure),
  })
}

// Gives `visit` each batch of the first open `month`, and returns the month's totals. The draft
// and the closing both go through this, so that one shows what the other books.
pub fn walk(
  edit tx: Tx,
  accountant: Accountant,
  month: YearMonth,
  visit: fn(edit Tx, Batch) fails error.Error,
) -> Totals {
  var totals = Totals { month }, cursor = Cursor { month }
  while cursor.next_batch(edit tx, access.as_viewer(accountant)) is some(batch) {
    for line in batch.lines {
      if line.figure is some(figure) { totals.add(figure) }
    }

    visit(edit tx, batch)
  }

  totals
}

fn show(accountant: Accountant, edit tx: Tx) -> Totals {
  month = access.first_open_month(edit tx)
  walk(edit tx, accountant, month, (_, _) => {})
}

pub data Filter is http.Query { is_flagged: Bool? = none }

fn Filter.keeps(self, figure: Figure) -> Bool {
  @is_flagged is none or @is_flagged == figure.is_flagged
}

data Paging is http.Query { after: Int? = none, limit: PageSize = limits.default_page_size }

fn list(accountant: Accountant, edit tx: Tx, filter: Filter, paging: Paging) -> Page<LineFigure> {
  var cursor = Cursor { month: access.first_open_month(edit tx), after_line: paging.after else 0 }
  var items = List<LineFigure>()
  while items.size <= paging.limit {
    batch = cursor.next_batch(edit tx, access.as_viewer(accountant))
      else return Page { items, next: none }
    items.append(batch.figures().filter(line => filter.keeps(line.figure.value)))
  }

  next = "{items[paging.limit - 1].line_id}"
  items.truncate(paging.limit)
  Page { items, next }
}
