// The control accounts, which take the other side of the lines' accruals and invoices.
import error
import json { Json }
import sql { Row }
import server/db { Tx }
import server/http
import server/row
import server/row_ids
import server/verbs { Verbs }
import ./access { Accountant }
import ./draft { Totals }
import ./shares { Code, Entry, Pair }

pub fn add_routes(edit router: http.Router<Text>) {
  router.query("GET /books/ledger", show)
  router.change("PUT /books/ledger", change)
}

pub data ControlAccounts is Json, Row { accrual_account: Code, invoice_account: Code }

// Their one row is never deleted, so a repeated request can always be shown them.
pub ControlAccounts is row_ids.Searchable {
  skip accrual_account
  skip invoice_account
}

pub fn control_accounts(edit tx: Tx, accountant: Accountant) -> ControlAccounts {
  row.required(tx.one<ControlAccounts>("select * from {access.ledger(accountant)}"))
}

// Returns the control accounts' side of the first open month's journal, not yet netted.
pub fn control_entries(edit tx: Tx, accountant: Accountant, totals: Totals) -> List<Entry> {
  present = control_accounts(edit tx, accountant)
  var entries: List<Entry> = [
    Entry { pair: control_pair(present.accrual_account), amount: -totals.closing_accrual },
    Entry { pair: control_pair(present.invoice_account), amount: -totals.invoiced },
  ]

  last_used = tx.one<Text>(
    "select accrual_account from {access.closed_months(accountant)} order by month desc limit 1"
  )
  if last_used is some(account) {
    entries.push(Entry { pair: control_pair(account), amount: totals.opening_accrual })
  }

  entries
}

fn control_pair(account: Str) -> Pair { Pair { ledger_account: account, cost_centre: "" } }

fn show(accountant: Accountant, edit tx: Tx) -> ControlAccounts {
  _ = access.first_open_month(edit tx)  // The books have to be open.
  control_accounts(edit tx, accountant)
}

fn change(accountant: Accountant, edit tx: Tx, new: ControlAccounts) -> ControlAccounts {
  if new.accrual_account == new.invoice_account {
    fail error.bad_request("The accrual account and the invoice account have to differ.")
  }

  turn = access.take_turn(edit tx, accountant)
  tx.must_change("""
    update {turn.ledger()}
    set accrual_account = {new.accrual_account}, invoice_account = {new.invoice_account}
    where id = 1
    """)
  tx.log_after_commit("account {turn.viewer.id} set the control accounts")
  new
}
