// Gathers what closing the first open month would post for each line.
import format
import json { Json }
import sql { Row }
import time { YearMonth }
import server/db { Tx }
import server/http
import ./access { Accountant }
import ./accrual { Money }
import ./codings { LineCoding }
import ./draft { Batch }
import ./entries { Placement }
import ./figures
import ./shares { Code, Coding, Entry, Pair }

pub data Posting is Row { month: YearMonth, line_id: Int, entry: Entry }

// Returns them by line and then by pair. A finished line has some only if it's being corrected.
pub fn of_batch(edit tx: Tx, accountant: Accountant, batch: Batch) -> List<Posting> {
  (viewer, month) = (access.as_viewer(accountant), batch.month)
  present = codings.as_of(edit tx, viewer, month, batch.lines.map(line => line.id))
  recoded = present.filter_map((id, coding) => if coding.month == month { id } else { none })
  replaced = codings.before(edit tx, viewer, month, recoded)
  corrected = present.filter_map((id, coding) => if coding.corrects(month) { id } else { none })
  standing = posted_so_far(edit tx, accountant, corrected)

  batch.lines.flat_map(line => {
    is_recoded = present.get(line.id)?.month == month
    placement = Placement {
      earlier: if is_recoded { coding_of(replaced, line.id) } else { coding_of(present, line.id) },
      present: coding_of(present, line.id),
      to_take_back: standing.get(line.id),
    }

    figure = figures.close(line.terms.line(), line.last_closing, line.facts(month))
    entries.post(figure, placement).map(entry => Posting { month, line_id: line.id, entry })
  })
}

fn coding_of(found: Map<Int, LineCoding>, line_id: Int) -> Coding {
  if found.get(line_id) is some(coding) { coding.shares.value } else { shares.uncoded() }
}

data Balance is Row { line_id: Int, entry: Entry }

// Returns what the closed months have left on each pair, with a list for every one of these lines.
// It asks month by month, so that the postings need no index by line.
fn posted_so_far(edit tx: Tx, accountant: Accountant, line_ids: [Int]) -> Map<Int, List<Entry>> {
  var standing = Map.of(line_ids, id => (id, List<Entry>()))
  balances = tx.all<Balance>("""
    select wanted.id as line_id, balance.* from unnest({line_ids}::bigint[]) wanted (id)
    cross join lateral (
      select posted.ledger_account, posted.cost_centre, sum(posted.amount) as amount
      from {access.postings(accountant)} posted
      where posted.line_id = wanted.id
        and posted.month = any(array(select closed_month.month from {access.closed_months(accountant)}))
      group by 1, 2 having sum(posted.amount) <> 0) balance
    """)
  for balance in balances {
    standing.get_or_insert(balance.line_id, []).push(balance.entry)
  }

  standing
}

pub data PostingView is Json, Row {
  pair: format.Flat<Pair>,
  amount: Money,
  line: format.Flat<LineLabel>,
}

pub data LineLabel is Json, Row { line_id: Int, reference: Text, vendor: Text, description: Text }

pub data PairFilter is http.Query { ledger_account: Code? = none, cost_centre: Code? = none }

pub fn PairFilter.keeps(self, pair: Pair) -> Bool {
  (@ledger_account is none or @ledger_account == pair.ledger_account)
    and (@cost_centre is none or @cost_centre == pair.cost_centre)
}
