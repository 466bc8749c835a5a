// Gathers what closing the first open month would post for each line.
import error
import format
import json { Json }
import sql { Row }
import time { YearMonth }
import server/db { Tx }
import server/http
import ./access { Accountant }
import ./accrual { Money }
import ./codings { LineCoding }
import ./draft { Batch, DraftLine }
import ./entries { Placement }
import ./figures { Figure }
import ./shares { Code, Coding, Entry, Pair }

pub data Posting is Row { month: YearMonth, line_id: Int, entry: Entry }

// Gives `visit` the batch's postings by line and then by pair, a part at a time, since corrections
// can make very many.
pub fn in_parts(
  edit tx: Tx,
  accountant: Accountant,
  batch: Batch,
  visit: fn(edit Tx, [Posting]) fails error.Error,
) {
  (viewer, month) = (access.as_viewer(accountant), batch.month)
  present = codings.as_of(edit tx, viewer, month, batch.lines.map(line => line.position.id))
  recoded = present.filter_map((id, coding) => if coding.month == month { id } else { none })
  replaced = codings.before(edit tx, viewer, month, recoded)

  var part = List<Posting>()
  for line in batch.lines {
    line_id = line.position.id
    coding = coding_of(present, line_id)
    var placement = Placement { earlier: coding, present: coding }
    if present.get(line_id) is some(latest) and latest.month == month {
      placement.earlier = coding_of(replaced, line_id)
      if latest.is_correction {
        placement.to_take_back = posted_so_far(edit tx, accountant, line_id)
      }
    }

    for entry in entries.post(figure_to_post(line, month), placement) {
      part.push(Posting { month, line_id, entry })
    }

    if part.size >= 5_000 {
      visit(edit tx, part)
      part.clear()
    }
  }

  visit(edit tx, part)
}

// A finished line has no figure in the closing, but a correction still has to move its invoices.
// `figures.close` gives it one that has their total, and no expense or accrual. So it posts nothing
// unless it's being corrected.
fn figure_to_post(line: DraftLine, month: YearMonth) -> Figure {
  position = line.position
  line.figure
    else figures.close(position.terms.line(), position.last_closing, position.facts(month))
}

fn coding_of(found: Map<Int, LineCoding>, line_id: Int) -> Coding {
  if found.get(line_id) is some(coding) { coding.shares.value } else { shares.uncoded() }
}

// Returns what the closed months have left of a line on each pair. It asks month by month, so that
// the postings need no index by line.
fn posted_so_far(edit tx: Tx, accountant: Accountant, line_id: Int) -> List<Entry> {
  tx.all<Entry>("""
    select ledger_account, cost_centre, sum(amount) as amount from {access.postings(accountant)}
    where posting.line_id = {line_id}
      and posting.month = any(array(select closed_month.month from {access.closed_months(accountant)}))
    group by 1, 2 having sum(amount) <> 0
    """)
}

pub data PostingView is Json, Row {
  pair: format.Flat<Pair>,
  amount: Money,
  line: format.Flat<LineLabel>,
}

pub data LineLabel is Json, Row { line_id: Int, reference: Text, vendor: Text, description: Text }

pub data PairFilter is http.Query { ledger_account: Code? = none, cost_centre: Code? = none }

pub fn PairFilter.keeps(self, pair: Pair) -> Bool {
  (@ledger_account is none or @ledger_account == pair.ledger_account)
    and (@cost_centre is none or @cost_centre == pair.cost_centre)
}
