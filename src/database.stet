// The tables. Every statement in the program is checked against them when it's tested.
import server/db
import server/db_rules
import server/idempotency_sql

// A month is stored as text, such as 2027-01, which sorts in the calendar's order.
pub type Migrations {}

// At startup the server runs any of these that it hasn't run before. To change a table, add a step
// at the end, and never edit one that has run.
pub Migrations is db.Schema {
  steps = [
    // Another app has another id, so neither starts on the other's database. Only change it if you
    // copy this project to begin a new app.
    db.app_id("d2668b1d006fc5e3"),
    idempotency_sql.create_table,
    db.step(
      "create_account",
      """
        create table account (
          id bigserial primary key,
          name text not null,
          role text not null check (role in ('owner', 'accountant', 'admin')),
          token_hash bytea unique);
        insert into account (name, role) values ('admin', 'admin')
        """,
    ),
    db.step(
      "create_books",
      """
        create table books (
          id integer primary key default 1 check (id = 1),
          first_open_month text not null)
        """,
    ),
    db_rules.on_update(
      "months_never_reopen",
      "books",
      "new.first_open_month > old.first_open_month",
    ),
    db_rules.on_delete("books_are_kept", "books", "false"),
  ]
}
