// The tables, their triggers and the changes that were made to stored rows, in the order that they
// ran. Each is a migration, so it can't be edited. The rules that span rows are in rules.stet.
//
// A month is stored as text, such as 2027-01, which sorts in the calendar's order.
import server/db

pub const create_account = db.step(
  "create_account",
  """
    create table account (
      id bigserial primary key,
      name text not null,
      role text not null check (role in ('owner', 'accountant', 'admin')),
      token_hash bytea unique);
    insert into account (name, role) values ('admin', 'admin')
    """,
)

pub const create_books = db.step(
  "create_books",
  """
    create table books (
      id integer primary key default 1 check (id = 1),
      first_open_month text not null)
    """,
)

pub const create_orders = db.step(
  "create_orders",
  """
    create table purchase_order (
      id bigserial primary key,
      reference text not null unique,
      vendor text not null,
      owner_id bigint not null references account);
    create index order_by_owner on purchase_order (owner_id, id);

    create table line (
      id bigserial primary key,
      order_id bigint not null references purchase_order,
      description text not null,
      method text not null check (method in ('goods', 'service', 'milestone')),
      ordered numeric(19, 3) not null check (ordered > 0),
      amount numeric(19, 2) not null check (amount >= 0),
      unit_price numeric(19, 4) check ((unit_price is not null) = (method = 'goods')),
      starts_on date check ((starts_on is not null) = (method = 'service')),
      ends_on date check ((ends_on is not null) = (method = 'service')),
      due_on date check ((due_on is not null) = (method = 'milestone')));
    create index line_by_order on line (order_id, id)
    """,
)

pub const create_confirmations = db.step(
  "create_confirmations",
  """
    create table confirmation (
      id bigserial primary key,
      line_id bigint not null references line,
      confirmed_by bigint not null references account,
      as_of date not null,
      month text not null,
      confirmed numeric(19, 3) not null check (confirmed >= 0));
    create index confirmation_by_line on confirmation (line_id, as_of, id)
    """,
)

pub const create_invoices = db.step(
  "create_invoices",
  """
    create table invoice (
      id bigserial primary key,
      vendor text not null,
      number text not null,
      vendor_key text not null,
      number_key text not null,
      entered_by bigint not null references account,
      unique (vendor_key, number_key));

    create table invoice_item (
      id bigserial primary key,
      invoice_id bigint not null references invoice,
      line_id bigint not null references line,
      delivered_on date not null,
      month text not null,
      amount numeric(19, 2) not null,
      billed numeric(19, 3) not null);
    create index item_by_invoice on invoice_item (invoice_id, id);
    create index item_by_line on invoice_item (line_id, month)
    """,
)

pub const create_figures = db.step(
  "create_figures",
  """
    create table closed_month (
      month text primary key,
      closed_by bigint not null references account,
      closed_at timestamptz not null,
      lines bigint not null,
      opening_accrual numeric(19, 2) not null,
      cleared numeric(19, 2) not null,
      accrued numeric(19, 2) not null,
      closing_accrual numeric(19, 2) not null,
      invoiced numeric(19, 2) not null,
      expense numeric(19, 2) not null,
      flagged_lines bigint not null,
      unconfirmed numeric(19, 2) not null);

    create table figure (
      month text not null,
      line_id bigint not null references line,
      owner_id bigint not null references account,
      opening_accrual numeric(19, 2) not null,
      cleared numeric(19, 2) not null,
      accrued numeric(19, 2) not null,
      invoiced numeric(19, 2) not null,
      expense numeric(19, 2) not null,
      unbilled numeric(19, 3) not null,
      unconfirmed numeric(19, 2) not null,
      is_flagged boolean not null,
      received numeric(19, 3) not null,
      accrual numeric(19, 2) not null,
      invoiced_to_date numeric(19, 2) not null,
      place bigint not null check (place >= 1),
      primary key (month, line_id),
      unique (month, place));
    create index figure_by_line on figure (line_id, month)
    """,
)

pub const add_final_month =
  db.step("add_final_month", "alter table line add column final_month text")

// An older build could store one, which `rules.first_admin_has_no_token` now refuses.
pub const end_first_admins_token =
  db.step("end_first_admins_token", "update account set token_hash = null where id = 1")

pub const create_codings = db.step(
  "create_codings",
  """
    create table coding (
      line_id bigint not null references line,
      month text not null,
      shares jsonb not null,
      is_correction boolean not null,
      primary key (line_id, month))
    """,
)

pub const create_ledger = db.step(
  "create_ledger",
  """
    create table ledger (
      id integer primary key default 1 check (id = 1),
      accrual_account text not null,
      invoice_account text not null check (invoice_account <> accrual_account));
    insert into ledger values (1, 'ACCRUALS', 'INVOICES')
    """,
)

// This is null for the months that were already closed. An older build doesn't count its postings,
// so from here on it can't close a month and leave it without any.
pub const count_postings = db.step(
  "count_postings",
  """
    alter table closed_month add column postings bigint,
      add constraint postings_are_counted check (postings is not null) not valid
    """,
)

// Codes sort in ASCII order, whatever the database's own order is. The months that were already
// closed get the postings of lines that have no coding.
pub const create_postings = db.step(
  "create_postings",
  """
    create table posting (
      month text not null,
      line_id bigint not null,
      ledger_account text collate "C" not null,
      cost_centre text collate "C" not null check (cost_centre <> ''),
      amount numeric(19, 2) not null check (amount <> 0),
      primary key (month, line_id, ledger_account, cost_centre));
    insert into posting select month, line_id, 'UNCODED', 'UNCODED', expense
    from figure where expense <> 0
    """,
)

// The next closing reverses a month's accruals on its `accrual_account`.
pub const count_journal_rows = db.step(
  "count_journal_rows",
  """
    alter table closed_month add column journal_rows bigint,
      add constraint journal_rows_are_counted check (journal_rows is not null) not valid,
      add column accrual_account text not null default 'ACCRUALS'
    """,
)

pub const create_journal_rows = db.step(
  "create_journal_rows",
  """
    create table journal_row (
      month text not null,
      ledger_account text collate "C" not null,
      cost_centre text collate "C" not null,
      debit numeric not null,
      credit numeric not null,
      check (least(debit, credit) = 0 and debit <> credit),
      primary key (month, ledger_account, cost_centre));
    insert into journal_row
    select month, ledger_account, cost_centre, greatest(amount, 0), greatest(-amount, 0)
    from closed_month cross join lateral (values
      ('ACCRUALS', '', opening_accrual - closing_accrual),
      ('INVOICES', '', -invoiced),
      ('UNCODED', 'UNCODED', expense)) net (ledger_account, cost_centre, amount)
    where amount <> 0
    """,
)

// A rule on each new posting would cost ten times what saving it does. So each statement that adds
// any leaves one row here, and `rules.journal_comes_with_its_closing` is about those.
pub const create_journal_additions = db.step(
  "create_journal_additions",
  """
    create table journal_addition (id bigserial primary key, month text not null);
    create function note_journal_addition() returns trigger language plpgsql as $$
      begin
        insert into journal_addition (month) select distinct month from added;
        return null;
      end $$;
    create trigger postings_are_noted after insert on posting
      referencing new table as added for each statement execute function note_journal_addition();
    create trigger journal_rows_are_noted after insert on journal_row
      referencing new table as added for each statement execute function note_journal_addition()
    """,
)

// A closed month's postings keep the text that they were closed with. So the first change to a
// vendor or a description since a closing saves the old one, under the first open month.
pub const create_former_vendors = db.step(
  "create_former_vendors",
  """
    create table former_vendor (
      order_id bigint not null references purchase_order,
      replaced_in text not null,
      vendor text not null,
      primary key (order_id, replaced_in));
    create function save_former_vendor() returns trigger language plpgsql as $$
      begin
        insert into former_vendor select old.id, first_open_month, old.vendor from books
        on conflict do nothing;
        return null;
      end $$;
    create trigger former_vendor_is_saved after update of vendor on purchase_order
      for each row when (new.vendor <> old.vendor) execute function save_former_vendor()
    """,
)

pub const create_former_descriptions = db.step(
  "create_former_descriptions",
  """
    create table former_description (
      line_id bigint not null references line,
      replaced_in text not null,
      description text not null,
      primary key (line_id, replaced_in));
    create function save_former_description() returns trigger language plpgsql as $$
      begin
        insert into former_description select old.id, first_open_month, old.description from books
        on conflict do nothing;
        return null;
      end $$;
    create trigger former_description_is_saved after update of description on line
      for each row when (new.description <> old.description)
      execute function save_former_description()
    """,
)

// An invoice keeps its keys when its order's vendor is fixed. These are the keys that it would have
// if it were entered again.
pub const create_invoice_aliases = db.step(
  "create_invoice_aliases",
  """
    create table invoice_alias (
      order_id bigint not null references purchase_order,
      vendor_key text not null,
      number_key text not null,
      primary key (vendor_key, number_key, order_id));
    create index alias_by_order on invoice_alias (order_id)
    """,
)

// Postgres plans by its last sample of each table, and by an old one it may go through a whole
// table for each line. It can't see a closing's rows by itself. So a closing has the tables sampled
// once it has many figures, and again before the rules check it. Small books close quickly by any
// plan, and a sample of them would only mislead once they grew.
pub const sample_tables_in_closings = db.step(
  "sample_tables_in_closings",
  """
    create function sample_tables() returns trigger language plpgsql as $$
      begin
        if (select max(id) from line) >= 1000 then
          analyze purchase_order (id), line (id, order_id), confirmation (line_id, month),
            invoice_item (line_id, month), coding (line_id, month), figure (line_id, month),
            posting (line_id, month);
        end if;
        return null;
      end $$;
    create trigger many_figures_are_sampled after insert on figure
      for each row when (new.place = 1000) execute function sample_tables();
    create trigger closed_month_is_sampled after insert on closed_month
      for each row execute function sample_tables()
    """,
)

// This makes each stored key what `spelling.key` gives. Where several invoices now have the same
// keys, one keeps them, and the others get their ids after a tab, which no key has. An older build
// wouldn't find these keys, and would accept those invoices again.
pub const respell_invoice_keys = db.step(
  "respell_invoice_keys",
  """
    create function respelled(text) returns text language sql return normalize(btrim(
      regexp_replace(
        regexp_replace(
          translate(normalize($1, nfd), U&'\\0131\\feff\\200b', 'i'),
          '(?<=i[\\u0300-\\u036f]*)\\u0307', '', 'g'),
        '[\\t-\\r \\u0085\\u00a0\\u1680\\u2000-\\u200a\\u2028\\u2029\\u202f\\u205f\\u3000]+', ' ', 'g')),
      nfc);

    with keyed as materialized (
      select id, vendor_key, number_key,
        respelled(vendor_key) as new_vendor, respelled(number_key) as new_number
      from invoice),
    ranked as (
      select *, row_number() over (
        partition by new_vendor, new_number
        order by (vendor_key, number_key) <> (new_vendor, new_number), id) as place
      from keyed)
    update invoice set number_key = new_number,
      vendor_key = new_vendor || case when place = 1 then '' else chr(9) || invoice.id end
    from ranked where ranked.id = invoice.id
      and (ranked.vendor_key, ranked.number_key) <> (new_vendor, new_number);

    with outdated as (
      delete from invoice_alias
      where (vendor_key, number_key) <> (respelled(vendor_key), respelled(number_key))
      returning *)
    insert into invoice_alias
    select order_id, respelled(vendor_key), respelled(number_key) from outdated
    on conflict do nothing;

    drop function respelled
    """,
)
