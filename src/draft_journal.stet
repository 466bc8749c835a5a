// What closing the first open month would post to the ledger.
import error
import format
import sorted { SortedMap }
import server/db { Page, Tx }
import server/http
import server/verbs { Verbs }
import ./access { Accountant, Viewer }
import ./accrual { Money }
import ./draft { Cursor }
import ./journal { JournalRow }
import ./ledger
import ./limits { PageSize }
import ./postings { LineLabel, PairFilter, Posting, PostingView }
import ./shares { Entry, Pair }

pub fn add_routes(edit router: http.Router<Text>) {
  // These may read every line.
  router.with(limits.long_request, group => {
    group.query("GET /draft/journal", list_rows)
    group.query("GET /draft/postings", list_postings)
  })
}

// A page's `next` names its last item, as in 6100.OPS for a row, or 12.6100.OPS for a posting.
data Paging is http.Query { after: Text? = none, limit: PageSize = limits.default_page_size }

fn key_of(pair: Pair) -> Text { "{pair.ledger_account}.{pair.cost_centre}" }

fn read_pair(key: Str) -> Pair {
  (ledger_account, rest) = key.cut('.')
  Pair { ledger_account, cost_centre: rest else fail bad_key() }
}

fn read_line_and_pair(key: Str) -> (Size, Pair) {
  (id, rest) = key.cut('.')
  line_id = Size.of(id.to_int() else fail bad_key()) else fail bad_key()
  (line_id, read_pair(rest else fail bad_key()))
}

fn bad_key() -> error.Error {
  error.with_field(error.bad_request("isn't a page's next"), "after")
}

fn before_all_pairs() -> Pair { Pair { ledger_account: "", cost_centre: "" } }

// ## The journal

// The net cents of the first `room` pairs that come after `after`. Nothing limits how many pairs
// there are, so a page can't keep them all.
type Window { after: Pair, room: Int, cents: SortedMap<Pair, i128> = SortedMap() }

// A pair that's pushed out never gets back in, so the sums that are left are whole.
fn Window.add(edit self, entry: Entry) {
  if entry.pair <= @after { return }
  @cents.get_or_insert(entry.pair, 0) += i128(entry.amount.units)
  if @cents.size > @room { _ = @cents.pop_last() }
}

fn Window.fill(edit self, edit tx: Tx, accountant: Accountant) {
  month = access.first_open_month(edit tx)
  totals = draft.walk(edit tx, accountant, month, (same, batch) => {
    postings.in_parts(edit same, accountant, batch, (_, part) => {
      for posting in part { @add(posting.entry) }
    })
  })

  for entry in ledger.control_entries(edit tx, accountant, totals) { @add(entry) }
}

fn list_rows(accountant: Accountant, edit tx: Tx, paging: Paging) -> Page<JournalRow> {
  var after = if paging.after is some(key) { read_pair(key) } else { before_all_pairs() }
  var items = List<JournalRow>()

  // One window is enough, unless nearly all of its pairs net to nothing.
  loop {
    var window = Window { after, room: 100 * paging.limit }
    window.fill(edit tx, accountant)
    for (pair, cents) in window.cents.pairs() {
      after = pair
      if cents == 0 { continue }
      if items.size == paging.limit {
        return Page { next: key_of(items[paging.limit - 1].pair.value), items }
      }

      items.push(row_of(pair, cents))
    }

    if window.cents.size < window.room { return Page { items, next: none } }
  }
}

fn row_of(pair: Pair, cents: i128) -> JournalRow {
  JournalRow {
    pair: format.Flat(pair),
    debit: Money.units(Int.of(max(cents, 0)) else fail journal.row_too_large()),
    credit: Money.units(Int.of(max(-cents, 0)) else fail journal.row_too_large()),
  }
}

// ## The postings

fn list_postings(
  accountant: Accountant,
  edit tx: Tx,
  filter: PairFilter,
  paging: Paging,
) -> Page<PostingView> {
  (first_line, after_pair) = if paging.after is some(key) {
    read_line_and_pair(key)
  } else {
    (0, before_all_pairs())
  }

  viewer = access.as_viewer(accountant)
  var cursor = Cursor { month: access.first_open_month(edit tx), after_line: first_line - 1 }
  var found = List<Posting>()
  while found.size <= paging.limit {
    batch = cursor.next_batch(edit tx, viewer)
      else return Page { items: views(edit tx, viewer, found), next: none }
    postings.in_parts(edit tx, accountant, batch, (_, part) => {
      if found.size > paging.limit { return }
      found.append(part.filter(posting => {
        filter.keeps(posting.entry.pair)
          and (posting.line_id > first_line or posting.entry.pair > after_pair)
      }))
    })
  }

  last = found[paging.limit - 1]
  Page {
    items: views(edit tx, viewer, found[..paging.limit]),
    next: "{last.line_id}.{key_of(last.entry.pair)}",
  }
}

fn views(edit tx: Tx, viewer: Viewer, found: [Posting]) -> List<PostingView> {
  labels = tx.all<LineLabel>("""
    select line.id as line_id, reference, vendor, description
    from {access.lines(viewer)} join {access.orders(viewer)} on purchase_order.id = line.order_id
    where line.id = any({found.map(posting => posting.line_id)})
    """)
  by_line = Map.of(labels, label => (label.line_id, label))
  found.map(posting => PostingView {
    pair: format.Flat(posting.entry.pair),
    amount: posting.entry.amount,
    line: format.Flat(by_line.get(posting.line_id) else panic("a posting has a line")),
  })
}
