// The control accounts, which take the other side of the lines' accruals and invoices.
import error
import json { Json }
import sql { Row }
import server/db { Tx }
import server/http
import server/row
import server/row_ids
import server/verbs { Verbs }
import ./access { Accountant }
import ./shares { Code }

pub fn add_routes(edit router: http.Router<Text>) {
  router.query("GET /books/ledger", show)
  router.change("PUT /books/ledger", change)
}

pub data ControlAccounts is Json, Row { accrual_account: Code, invoice_account: Code }

// Their one row is never deleted, so a repeated request can always be shown them.
pub ControlAccounts is row_ids.Searchable {
  skip accrual_account
  skip invoice_account
}

pub fn control_accounts(edit tx: Tx, accountant: Accountant) -> ControlAccounts {
  row.required(tx.one<ControlAccounts>("select * from {access.ledger(accountant)}"))
}

fn show(accountant: Accountant, edit tx: Tx) -> ControlAccounts {
  _ = access.first_open_month(edit tx)  // The books have to be open.
  control_accounts(edit tx, accountant)
}

fn change(accountant: Accountant, edit tx: Tx, new: ControlAccounts) -> ControlAccounts {
  if new.accrual_account == new.invoice_account {
    fail error.bad_request("The accrual account and the invoice account have to differ.")
  }

  turn = access.take_turn(edit tx, accountant)
  tx.must_change("""
    update {turn.ledger()}
    set accrual_account = {new.accrual_account}, invoice_account = {new.invoice_account}
    where id = 1
    """)
  tx.log_after_commit("account {turn.viewer.id} set the control accounts")
  new
}
