// Who is calling, and which rows they may reach. A statement takes each table from one of these
// functions, and the library adds the owner's condition, so a handler can't forget it.

import error
import json { Json }
import keys
import sql { Row }
import time { YearMonth }
import server/auth
import server/db { Tx }
import server/http { MaybeStaff, SignedIn, Staff }
import server/row_ids
import server/tables
import server/verbs

// ## Callers

// In order of rank, since the library knows a role by its number. An owner confirms the progress of
// their own orders, an accountant keeps the books, and an admin also manages the accounts.
pub type Role = owner | accountant | admin
pub Role is Json
pub Role is Row

// The first migration adds this account, which is an admin.
pub const first_admin_id = 1

// main sets the library's staff role to `accountant`.
pub type Accountant = Staff<Text>

// Only an admin hands out tokens, or an accountant could take an owner's and confirm their work.
pub check Admin { staff: Staff<Text> }

pub Admin is verbs.Caller<Text> {
  checks = ["admin"]
  role = Int(Role.admin)
  fn admit(take by: Staff<Text>, _given: (), edit _tx: verbs.NoDatabase) -> Admin {
    Admin { staff: by }
  }
}

// Anyone who's signed in. An accountant sees every order, and an owner only their own.
pub check Viewer { pub id: Int, sees_all: Bool }

pub Viewer is verbs.Caller<Text> {
  checks = []
  fn admit(take by: SignedIn<Text>, _given: (), edit _tx: verbs.NoDatabase) -> Viewer {
    Viewer { id: account_id(by.id), sees_all: by.role >= Int(Role.accountant) }
  }
}

pub fn as_viewer(accountant: Accountant) -> Viewer {
  Viewer { id: account_id(accountant.id), sees_all: true }
}

fn account_id(id: Str) -> Int {
  id.to_int() else panic("sign_in returns an account's number")
}

data TokenOwner is Row { id: Int, role: Role }

// The first admin's token is a setting. Every other is stored, as its hash.
pub fn sign_in(request: http.SignInRequest, admin_token: keys.Key) -> auth.SignIn<Text> {
  proof = auth.verify_key("ADMIN_TOKEN", request.bearer(), admin_token) catch e {
    return auth.key_unavailable(e)
  }

  if proof is not none {
    return auth.by_proof_lookup(proof, _ => :found("{first_admin_id}", Int(Role.admin)))
  }

  auth.by_hash(request.bearer(), hash => {
    owner = Accounts.whole().find_by_token<TokenOwner>("token_hash", hash) else return :unknown
    :found("{owner.id}", Int(owner.role))
  })
}

// ## Accounts

pub type Accounts {}

Accounts is tables.OfMember {
  name = "account"
  member_column = "id"
}

pub fn accounts(accountant: Accountant) -> sql.Rows<Accounts> {
  Accounts.whole().for_staff(accountant).read_only()
}

pub fn accounts_to_manage(admin: Admin) -> sql.Writable<Accounts, sql.Everyone> {
  Accounts.whole().for_staff(admin.staff)
}

// ## The books
// This table has one row, once the books have been opened.

pub type Books {}
Books is tables.Shared { name = "books" }

pub fn books_to_open(_: Accountant) -> sql.Writable<Books, sql.Everyone> { Books.rows() }

pub fn first_open_month(edit tx: Tx) -> YearMonth {
  tx.one<YearMonth>("select first_open_month from {Books.rows()}") else fail books_not_open()
}

// An accountant's turn to write. It holds the lock on the books' row until the transaction ends,
// and the tables can only be written through one. So writes happen one at a time across all copies
// of the server, and no month closes between a document's choice of month and its commit.
pub check Turn { pub viewer: Viewer, pub first_open: YearMonth }

pub fn take_turn(edit tx: Tx, accountant: Accountant) -> Turn {
  Turn { viewer: as_viewer(accountant), first_open: lock_books(edit tx) }
}

pub fn Turn.books(self) -> sql.Writable<Books, sql.Everyone> { Books.rows() }

fn lock_books(edit tx: Tx) -> YearMonth {
  tx.one<YearMonth>("select first_open_month from {Books.rows()} for update")
    else fail books_not_open()
}

fn books_not_open() -> error.Error {
  error.conflict("An accountant has to open the books first.", code: "books_not_open")
}

// This table's one row has the control accounts that the next closing will use.
pub type Ledger {}
Ledger is tables.Shared { name = "ledger" }

pub fn ledger(_: Accountant) -> sql.Rows<Ledger> { Ledger.rows().read_only() }

pub fn Turn.ledger(self) -> sql.Writable<Ledger, sql.Everyone> { Ledger.rows() }

// ## Orders

pub type Orders {}
Orders is tables.Shared { name = "purchase_order" }

pub Orders is row_ids.Table {
  Key = Int
  fn column() -> row_ids.Column { Orders.whole().ids_in("id") }
}

pub fn orders(viewer: Viewer) -> sql.Rows<Orders> {
  all = Orders.rows().read_only()
  if viewer.sees_all { all } else { all.where("owner_id = {viewer.id}") }
}

pub fn Turn.orders(self) -> sql.Writable<Orders, sql.Everyone> { Orders.rows() }

pub type Lines {}

Lines is tables.Shared {
  name = "line"
  fixed = [
    "order_id", "method", "ordered", "amount", "unit_price", "starts_on", "ends_on", "due_on",
  ]
}

pub Lines is row_ids.Table {
  Key = Int
  fn column() -> row_ids.Column { Lines.whole().ids_in("id") }
}

pub fn lines(viewer: Viewer) -> sql.Rows<Lines> {
  all = Lines.rows().read_only()
  if viewer.sees_all { return all }
  all.where("order_id in (select purchase_order.id from {orders(viewer)})")
}

pub fn Turn.lines(self) -> sql.Writable<Lines, sql.Everyone> { Lines.rows() }

// Keeps owners apart in any table that has a `line_id`.
fn on_visible_lines<T: sql.Named>(viewer: Viewer, take all: sql.Rows<T>) -> sql.Rows<T> {
  if viewer.sees_all { return all }
  all.where("line_id in (select line.id from {lines(viewer)})")
}

pub type Codings {}
Codings is tables.Shared { name = "coding" }

pub fn codings(viewer: Viewer) -> sql.Rows<Codings> {
  on_visible_lines(viewer, Codings.rows().read_only())
}

pub fn Turn.codings(self) -> sql.Writable<Codings, sql.Everyone> { Codings.rows() }

// ## Confirmations

pub type Confirmations {}
Confirmations is tables.Shared { name = "confirmation" }

pub fn confirmations(viewer: Viewer) -> sql.Rows<Confirmations> {
  on_visible_lines(viewer, Confirmations.rows().read_only())
}

// Like a Turn, for the owner of one line's order.
pub check OwnersTurn { pub first_open: YearMonth, line_id: Int }

pub fn take_owners_turn(edit tx: Tx, viewer: Viewer, line_id: Int) -> OwnersTurn {
  first_open = lock_books(edit tx)
  owner_id = error.found(tx.one<Int>("""
    select owner_id from {orders(viewer)} join {lines(viewer)} on line.order_id = purchase_order.id
    where line.id = {line_id}
    """))
  if owner_id != viewer.id {
    fail error.forbidden("Only the order's owner confirms its progress.")
  }

  OwnersTurn { first_open, line_id }
}

pub fn OwnersTurn.confirmations(self) -> sql.Writable<Confirmations, sql.Everyone> {
  Confirmations.rows().restrict_to("line_id = {@line_id}")
}

// ## Invoices
// One can span several owners' orders, so an owner only reaches the items on their own lines.

pub type Invoices {}
Invoices is tables.Shared { name = "invoice" }

pub Invoices is row_ids.Table {
  Key = Int
  fn column() -> row_ids.Column { Invoices.whole().ids_in("id") }
}

pub fn invoices(_: Accountant) -> sql.Rows<Invoices> { Invoices.rows().read_only() }

pub fn Turn.invoices(self) -> sql.Writable<Invoices, sql.Everyone> { Invoices.rows() }

pub type InvoiceAliases {}
InvoiceAliases is tables.Shared { name = "invoice_alias" }

pub fn Turn.invoice_aliases(self) -> sql.Writable<InvoiceAliases, sql.Everyone> {
  InvoiceAliases.rows()
}

pub type InvoiceItems {}
InvoiceItems is tables.Shared { name = "invoice_item" }

pub fn invoice_items(viewer: Viewer) -> sql.Rows<InvoiceItems> {
  on_visible_lines(viewer, InvoiceItems.rows().read_only())
}

pub fn Turn.invoice_items(self) -> sql.Writable<InvoiceItems, sql.Everyone> { InvoiceItems.rows() }

// ## Closed months

pub type ClosedMonths {}
ClosedMonths is tables.Shared { name = "closed_month" }

pub fn closed_months(_: Accountant) -> sql.Rows<ClosedMonths> { ClosedMonths.rows().read_only() }

pub fn Turn.closed_months(self) -> sql.Writable<ClosedMonths, sql.Everyone> { ClosedMonths.rows() }

pub type Figures {}
Figures is tables.Shared { name = "figure" }

pub fn figures(viewer: Viewer) -> sql.Rows<Figures> {
  on_visible_lines(viewer, Figures.rows().read_only())
}

pub fn Turn.figures(self) -> sql.Writable<Figures, sql.Everyone> { Figures.rows() }

pub type Postings {}
Postings is tables.Shared { name = "posting" }

pub fn postings(_: Accountant) -> sql.Rows<Postings> { Postings.rows().read_only() }

pub fn Turn.postings(self) -> sql.Writable<Postings, sql.Everyone> { Postings.rows() }

// The database fills these two itself, when an order's vendor or a line's description changes.
pub type FormerVendors {}
FormerVendors is tables.Shared { name = "former_vendor" }

pub fn former_vendors(_: Accountant) -> sql.Rows<FormerVendors> { FormerVendors.rows().read_only() }

pub type FormerDescriptions {}
FormerDescriptions is tables.Shared { name = "former_description" }

pub fn former_descriptions(_: Accountant) -> sql.Rows<FormerDescriptions> {
  FormerDescriptions.rows().read_only()
}

pub type JournalRows {}
JournalRows is tables.Shared { name = "journal_row" }

pub fn journal_rows(_: Accountant) -> sql.Rows<JournalRows> { JournalRows.rows().read_only() }

pub fn Turn.journal_rows(self) -> sql.Writable<JournalRows, sql.Everyone> { JournalRows.rows() }
