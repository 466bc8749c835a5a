// Saves what a closing posts to the ledger, and shows it afterward.
import csv
import error
import format
import json { Json }
import sql { Row }
import time { YearMonth }
import server/db { Page, Tx }
import server/http
import server/row
import server/verbs { Verbs }
import ./access { Accountant, Turn }
import ./accrual { Money }
import ./closed_months
import ./limits { Paging }
import ./postings { PairFilter, PostingView }
import ./shares { Entry, Pair }

pub fn add_routes(edit router: http.Router<Text>) {
  router.query("GET /months/:month/journal", list_rows)

  // These may read all that a month posted.
  router.with(limits.long_request, group => {
    group.query("GET /months/:month/journal.csv", download)
    group.query("GET /months/:month/postings", list_postings)
  })
}

pub data JournalRow is Json, Row { pair: format.Flat<Pair>, debit: Money, credit: Money }

// Nets the first open month's saved postings and these entries into its journal, and returns how
// many rows that has. The database adds them up, since nothing limits how many pairs there are.
pub fn save(edit tx: Tx, turn: Turn, control: [Entry]) -> Int {
  month = turn.first_open
  added = tx.execute_and_count("""
    insert into {turn.journal_rows()} (month, ledger_account, cost_centre, debit, credit)
    select {month}, entry.ledger_account, entry.cost_centre,
      greatest(sum(entry.amount), 0), greatest(-sum(entry.amount), 0)
    from (
      select posting.ledger_account, posting.cost_centre, posting.amount from {turn.postings()}
      where posting.month = {month}
      union all
      select * from unnest(
        {control.map(entry => entry.pair.ledger_account)}::text[],
        {control.map(entry => entry.pair.cost_centre)}::text[],
        {control.map(entry => entry.amount)}::numeric[])) entry
    group by entry.ledger_account, entry.cost_centre having sum(entry.amount) <> 0
    """)
  too_large = row.required(tx.one<Int>("""
    select count(*) from {turn.journal_rows()}
    where month = {month} and debit + credit > {Money.units(Int.max_value())}
    """))
  if too_large > 0 { fail row_too_large() }
  added
}

// Corrections can bring many months' invoices to one pair, even if the month's own totals fit.
pub fn row_too_large() -> error.Error {
  error.conflict(
    "A row of the month's journal is too large. Leave some corrections for a later month.",
    code: "totals_too_large",
  )
}

fn list_rows(
  accountant: Accountant,
  edit tx: Tx,
  month: YearMonth,
  paging: Paging,
) -> Page<JournalRow> {
  page_of_rows(accountant, edit tx, month, paging.page())
}

fn page_of_rows(
  accountant: Accountant,
  edit tx: Tx,
  month: YearMonth,
  wanted: db.PageRequest,
) -> Page<JournalRow> {
  closed_months.check_closed(accountant, edit tx, month)
  rows = access.journal_rows(accountant).where("month = {month}")
  tx.page<JournalRow>(rows, "ledger_account, cost_centre", wanted)
}

fn download(accountant: Accountant, edit tx: Tx, month: YearMonth) -> http.Response {
  var sheet = csv.Writer.for_programs(','), wanted = db.PageRequest { limit: 1_000 }
  sheet.write_row(["date", "ledger_account", "cost_centre", "debit", "credit"])
  date = "{month.last_day()}"
  loop {
    page = page_of_rows(accountant, edit tx, month, wanted)
    for item in page.items {
      pair = item.pair.value
      sheet.write_row([
        date,
        pair.ledger_account,
        pair.cost_centre,
        "{item.debit}",
        "{item.credit}",
      ])
    }

    if page.next is none {
      return http.bytes(200, "text/csv", sheet.take_text().into_bytes())
    }

    wanted.after = page.next
  }
}

// A posting shows the text that it was closed with, which is the first to be replaced after that.
fn list_postings(
  accountant: Accountant,
  edit tx: Tx,
  month: YearMonth,
  filter: PairFilter,
  paging: Paging,
) -> Page<PostingView> {
  closed_months.check_closed(accountant, edit tx, month)
  viewer = access.as_viewer(accountant)
  var rows: sql.Rows<PostingView> = """
    select posting.*, reference,
      coalesce((
        select former_vendor.vendor from {access.former_vendors(accountant)}
        where former_vendor.order_id = line.order_id and former_vendor.replaced_in > posting.month
        order by former_vendor.replaced_in limit 1), purchase_order.vendor) as vendor,
      coalesce((
        select former_description.description from {access.former_descriptions(accountant)}
        where former_description.line_id = line.id and former_description.replaced_in > posting.month
        order by former_description.replaced_in limit 1), line.description) as description
    from {access.postings(accountant)}
    join {access.lines(viewer)} on line.id = posting.line_id
    join {access.orders(viewer)} on purchase_order.id = line.order_id
    where posting.month = {month}
    """
  if filter.ledger_account is some(account) { rows = rows.where("ledger_account = {account}") }
  if filter.cost_centre is some(centre) { rows = rows.where("cost_centre = {centre}") }
  tx.page<PostingView>(rows, "line_id, ledger_account, cost_centre", paging.page())
}
