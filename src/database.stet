// The tables. Every statement in the program is checked against them when it's tested.
import server/db
import server/db_rules
import server/idempotency_sql

// A month is stored as text, such as 2027-01, which sorts in the calendar's order.
pub type Migrations {}

// At startup the server runs any of these that it hasn't run before. To change a table, add a step
// at the end, and never edit one that has run.
pub Migrations is db.Schema {
  steps = [
    // Another app has another id, so neither starts on the other's database. Only change it if you
    // copy this project to begin a new app.
    db.app_id("d2668b1d006fc5e3"),
    idempotency_sql.create_table,
    db.step(
      "create_account",
      """
        create table account (
          id bigserial primary key,
          name text not null,
          role text not null check (role in ('owner', 'accountant', 'admin')),
          token_hash bytea unique);
        insert into account (name, role) values ('admin', 'admin')
        """,
    ),
    db.step(
      "create_books",
      """
        create table books (
          id integer primary key default 1 check (id = 1),
          first_open_month text not null)
        """,
    ),
    db_rules.on_update(
      "months_never_reopen",
      "books",
      "new.first_open_month > old.first_open_month",
    ),
    db_rules.on_delete("books_are_kept", "books", "false"),
    db.step(
      "create_orders",
      """
        create table purchase_order (
          id bigserial primary key,
          reference text not null unique,
          vendor text not null,
          owner_id bigint not null references account);
        create index order_by_owner on purchase_order (owner_id, id);

        create table line (
          id bigserial primary key,
          order_id bigint not null references purchase_order,
          description text not null,
          method text not null check (method in ('goods', 'service', 'milestone')),
          ordered numeric(19, 3) not null check (ordered > 0),
          amount numeric(19, 2) not null check (amount >= 0),
          unit_price numeric(19, 4) check ((unit_price is not null) = (method = 'goods')),
          starts_on date check ((starts_on is not null) = (method = 'service')),
          ends_on date check ((ends_on is not null) = (method = 'service')),
          due_on date check ((due_on is not null) = (method = 'milestone')));
        create index line_by_order on line (order_id, id)
        """,
    ),
    db.step(
      "create_confirmations",
      """
        create table confirmation (
          id bigserial primary key,
          line_id bigint not null references line,
          confirmed_by bigint not null references account,
          as_of date not null,
          month text not null,
          confirmed numeric(19, 3) not null check (confirmed >= 0));
        create index confirmation_by_line on confirmation (line_id, as_of, id)
        """,
    ),
    db_rules.on_insert(
      "confirmation_in_open_month",
      "confirmation",
      "new.month >= (select first_open_month from books)",
    ),
    db_rules.on_update("confirmation_is_final", "confirmation", "false"),
    db_rules.on_delete("confirmation_is_kept", "confirmation", "false"),
    db.step(
      "create_invoices",
      """
        create table invoice (
          id bigserial primary key,
          vendor text not null,
          number text not null,
          vendor_key text not null,
          number_key text not null,
          entered_by bigint not null references account,
          unique (vendor_key, number_key));

        create table invoice_item (
          id bigserial primary key,
          invoice_id bigint not null references invoice,
          line_id bigint not null references line,
          delivered_on date not null,
          month text not null,
          amount numeric(19, 2) not null,
          billed numeric(19, 3) not null);
        create index item_by_invoice on invoice_item (invoice_id, id);
        create index item_by_line on invoice_item (line_id, month)
        """,
    ),
    db_rules.on_insert(
      "item_in_open_month",
      "invoice_item",
      "new.month >= (select first_open_month from books)",
    ),
    db_rules.on_insert(
      "credit_within_invoices",
      "invoice_item",
      """
        (new.billed >= 0 and new.amount >= 0) or not exists (
          select 1 from (
            select sum(billed) over (order by month) as billed,
              sum(amount) over (order by month) as amount
            from invoice_item where line_id = new.line_id) to_date
          where to_date.billed < 0 or to_date.amount < 0)
        """,
      message: "A credit note can't take back more than has been billed by its month or a later one.",
    ),
    db_rules.on_update("item_is_final", "invoice_item", "false"),
    db_rules.on_delete("item_is_kept", "invoice_item", "false"),
  ]
}
