// Saves what a closing posts to the ledger, and shows it afterward.
import sql { Row }
import time { YearMonth }
import server/db { Page, Tx }
import server/http
import server/owned
import server/verbs { Verbs }
import ./access { Accountant }
import ./closing
import ./postings { PairFilter, PostingView }

pub fn add_routes(edit router: http.Router<Text>) {
  // This may read all that a month posted.
  router.with(http.Options { time_limit: 10m }, group => {
    group.query("GET /months/:month/postings", list_postings)
  })
}

type Paging = owned.Wanted<200>

fn list_postings(
  accountant: Accountant,
  edit tx: Tx,
  month: YearMonth,
  filter: PairFilter,
  paging: Paging,
) -> Page<PostingView> {
  closing.check_closed(accountant, edit tx, month)
  viewer = access.as_viewer(accountant)
  var rows: sql.Rows<PostingView> = """
    select posting.*, reference, vendor, description
    from {access.postings(accountant)}
    join {access.lines(viewer)} on line.id = posting.line_id
    join {access.orders(viewer)} on purchase_order.id = line.order_id
    where posting.month = {month}
    """
  if filter.ledger_account is some(account) { rows = rows.where("ledger_account = {account}") }
  if filter.cost_centre is some(centre) { rows = rows.where("cost_centre = {centre}") }
  tx.page<PostingView>(rows, "line_id, ledger_account, cost_centre", paging.page())
}
