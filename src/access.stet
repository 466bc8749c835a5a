// Who is calling, and which rows they may reach. A statement takes each table from one of these
// functions, and the library adds the owner's condition, so a handler can't forget it.

import error
import json { Json }
import keys
import sql { Row }
import time { YearMonth }
import server/auth
import server/db { Tx }
import server/http { MaybeStaff, SignedIn, Staff }
import server/tables
import server/verbs

// ## Callers

// In order of rank, since the library knows a role by its number. An owner confirms the progress of
// their own orders, an accountant keeps the books, and an admin also manages the accounts.
pub type Role = owner | accountant | admin
pub Role is Json
pub Role is Row

// The first migration adds this account, which is an admin.
const admin_id: Str = "1"

// main sets the library's staff role to `accountant`.
pub type Accountant = Staff<Text>

// Only an admin hands out tokens, or an accountant could take an owner's and confirm their work.
pub check Admin { staff: Staff<Text> }

pub Admin is verbs.Caller<Text> {
  checks = ["admin"]
  role = Int(Role.admin)
  fn admit(take by: Staff<Text>, _given: (), edit _tx: verbs.NoDatabase) -> Admin {
    Admin { staff: by }
  }
}

data TokenOwner is Row { id: Int, role: Role }

// The admin's token is a setting. Every other is stored, as its hash.
pub fn sign_in(request: http.SignInRequest, admin_token: keys.Key) -> auth.SignIn<Text> {
  proof = auth.verify_key("ADMIN_TOKEN", request.bearer(), admin_token) catch e {
    return auth.key_unavailable(e)
  }

  if proof is not none {
    return auth.by_proof_lookup(proof, _ => :found(copy admin_id, Int(Role.admin)))
  }

  auth.by_hash(request.bearer(), hash => {
    owner = Accounts.whole().find_by_token<TokenOwner>("token_hash", hash) else return :unknown
    :found("{owner.id}", Int(owner.role))
  })
}

// ## Accounts

pub type Accounts {}

Accounts is tables.OfMember {
  name = "account"
  member_column = "id"
}

pub fn accounts(accountant: Accountant) -> sql.Rows<Accounts> {
  Accounts.whole().for_staff(accountant).read_only()
}

pub fn accounts_to_manage(admin: Admin) -> sql.Writable<Accounts, sql.Everyone> {
  Accounts.whole().for_staff(admin.staff)
}

// ## The books
// This table has one row, once the books have been opened.

pub type Books {}
Books is tables.Shared { name = "books" }

pub fn books_to_open(_: Accountant) -> sql.Writable<Books, sql.Everyone> { Books.rows() }

pub fn first_open_month(edit tx: Tx) -> YearMonth {
  tx.one<YearMonth>("select first_open_month from {Books.rows()}") else fail books_not_open()
}

fn books_not_open() -> error.Error {
  error.conflict("An accountant has to open the books first.", code: "books_not_open")
}
