// The tables. Every statement in the program is checked against them when it's tested.
import server/db
import server/db_rules
import server/idempotency_sql

// A month is stored as text, such as 2027-01, which sorts in the calendar's order.
pub type Migrations {}

// At startup the server runs any of these that it hasn't run before. To change a table, add a step
// at the end, and never edit one that has run.
pub Migrations is db.Schema {
  steps = [
    // Another app has another id, so neither starts on the other's database. Only change it if you
    // copy this project to begin a new app.
    db.app_id("d2668b1d006fc5e3"),
    idempotency_sql.create_table,
    db.step(
      "create_account",
      """
        create table account (
          id bigserial primary key,
          name text not null,
          role text not null check (role in ('owner', 'accountant', 'admin')),
          token_hash bytea unique);
        insert into account (name, role) values ('admin', 'admin')
        """,
    ),
    db.step(
      "create_books",
      """
        create table books (
          id integer primary key default 1 check (id = 1),
          first_open_month text not null)
        """,
    ),
    db_rules.on_update(
      "months_never_reopen",
      "books",
      "new.first_open_month > old.first_open_month",
    ),
    db_rules.on_delete("books_are_kept", "books", "false"),
    db.step(
      "create_orders",
      """
        create table purchase_order (
          id bigserial primary key,
          reference text not null unique,
          vendor text not null,
          owner_id bigint not null references account);
        create index order_by_owner on purchase_order (owner_id, id);

        create table line (
          id bigserial primary key,
          order_id bigint not null references purchase_order,
          description text not null,
          method text not null check (method in ('goods', 'service', 'milestone')),
          ordered numeric(19, 3) not null check (ordered > 0),
          amount numeric(19, 2) not null check (amount >= 0),
          unit_price numeric(19, 4) check ((unit_price is not null) = (method = 'goods')),
          starts_on date check ((starts_on is not null) = (method = 'service')),
          ends_on date check ((ends_on is not null) = (method = 'service')),
          due_on date check ((due_on is not null) = (method = 'milestone')));
        create index line_by_order on line (order_id, id)
        """,
    ),
    db.step(
      "create_confirmations",
      """
        create table confirmation (
          id bigserial primary key,
          line_id bigint not null references line,
          confirmed_by bigint not null references account,
          as_of date not null,
          month text not null,
          confirmed numeric(19, 3) not null check (confirmed >= 0));
        create index confirmation_by_line on confirmation (line_id, as_of, id)
        """,
    ),
    db_rules.on_insert(
      "confirmation_in_open_month",
      "confirmation",
      "new.month >= (select first_open_month from books)",
    ),
    db_rules.on_update("confirmation_is_final", "confirmation", "false"),
    db_rules.on_delete("confirmation_is_kept", "confirmation", "false"),
    db.step(
      "create_invoices",
      """
        create table invoice (
          id bigserial primary key,
          vendor text not null,
          number text not null,
          vendor_key text not null,
          number_key text not null,
          entered_by bigint not null references account,
          unique (vendor_key, number_key));

        create table invoice_item (
          id bigserial primary key,
          invoice_id bigint not null references invoice,
          line_id bigint not null references line,
          delivered_on date not null,
          month text not null,
          amount numeric(19, 2) not null,
          billed numeric(19, 3) not null);
        create index item_by_invoice on invoice_item (invoice_id, id);
        create index item_by_line on invoice_item (line_id, month)
        """,
    ),
    db_rules.on_insert(
      "item_in_open_month",
      "invoice_item",
      "new.month >= (select first_open_month from books)",
    ),
    db_rules.on_insert(
      "credit_within_invoices",
      "invoice_item",
      """
        (new.billed >= 0 and new.amount >= 0) or not exists (
          select 1 from (
            select sum(billed) over (order by month) as billed,
              sum(amount) over (order by month) as amount
            from invoice_item where line_id = new.line_id) to_date
          where to_date.billed < 0 or to_date.amount < 0)
        """,
      message: "A credit note can't take back more than has been billed by its month or a later one.",
    ),
    db_rules.on_update("item_is_final", "invoice_item", "false"),
    db_rules.on_delete("item_is_kept", "invoice_item", "false"),
    db.step(
      "create_figures",
      """
        create table closed_month (
          month text primary key,
          closed_by bigint not null references account,
          closed_at timestamptz not null,
          lines bigint not null,
          opening_accrual numeric(19, 2) not null,
          cleared numeric(19, 2) not null,
          accrued numeric(19, 2) not null,
          closing_accrual numeric(19, 2) not null,
          invoiced numeric(19, 2) not null,
          expense numeric(19, 2) not null,
          flagged_lines bigint not null,
          unconfirmed numeric(19, 2) not null);

        create table figure (
          month text not null,
          line_id bigint not null references line,
          owner_id bigint not null references account,
          opening_accrual numeric(19, 2) not null,
          cleared numeric(19, 2) not null,
          accrued numeric(19, 2) not null,
          invoiced numeric(19, 2) not null,
          expense numeric(19, 2) not null,
          unbilled numeric(19, 3) not null,
          unconfirmed numeric(19, 2) not null,
          is_flagged boolean not null,
          received numeric(19, 3) not null,
          accrual numeric(19, 2) not null,
          invoiced_to_date numeric(19, 2) not null,
          place bigint not null check (place >= 1),
          primary key (month, line_id),
          unique (month, place));
        create index figure_by_line on figure (line_id, month)
        """,
    ),
    db_rules.on_update("closed_month_is_final", "closed_month", "false"),
    db_rules.on_delete("closed_month_is_kept", "closed_month", "false"),
    db_rules.on_update("figure_is_final", "figure", "false"),
    db_rules.on_delete("figure_is_kept", "figure", "false"),

    // A closing fills each of its month's places, so no figure can be added to it afterward.
    db_rules.on_insert(
      "closing_fills_its_month",
      "closed_month",
      """
        new.month < (select first_open_month from books)
        and new.lines = (select count(*) from figure where month = new.month)
        """,
    ),
    db_rules.on_insert(
      "figure_has_a_place",
      "figure",
      "new.place <= (select lines from closed_month where month = new.month)",
    ),

    // The proofs in figures.stet trust what a closing reads. This adds up the stored rows afresh.
    db_rules.on_insert(
      "expense_is_invoices_plus_accrual",
      "figure",
      """
        (select sum(expense) from figure where line_id = new.line_id) = new.accrual + (
          select coalesce(sum(amount), 0) from invoice_item
          where line_id = new.line_id and month <= new.month)
        """,
    ),
    db.step("add_final_month", "alter table line add column final_month text"),

    // Every earlier build keeps the rules that are `ignorable`, so it's safe to go back past those.
    db.step(
      "add_figure_adds_up",
      """
        alter table figure add constraint figure_adds_up check (
          accrual = opening_accrual - cleared + accrued and expense = invoiced - cleared + accrued)
          not valid
        """,
    ).ignorable(),
    db.step("check_figure_adds_up", "alter table figure validate constraint figure_adds_up")
      .ignorable(),
    db_rules.on_insert(
      "totals_are_sums_of_figures",
      "closed_month",
      """
        (select new.opening_accrual = coalesce(sum(opening_accrual), 0)
          and new.cleared = coalesce(sum(cleared), 0)
          and new.accrued = coalesce(sum(accrued), 0)
          and new.closing_accrual = coalesce(sum(accrual), 0)
          and new.invoiced = coalesce(sum(invoiced), 0)
          and new.expense = coalesce(sum(expense), 0)
          and new.flagged_lines = count(*) filter (where is_flagged)
          and new.unconfirmed = coalesce(sum(unconfirmed), 0)
        from figure where month = new.month)
        """,
    ).ignorable(),

    // A closing and the step to the next month only happen together, so no month is skipped.
    db_rules.on_update(
      "books_move_by_one_closing",
      "books",
      "exists (select 1 from closed_month where month = old.first_open_month)",
    ).ignorable(),
    db_rules.on_insert(
      "closing_is_of_the_open_month",
      "closed_month",
      """
        (select first_open_month from books) = case right(new.month, 2)
          when '12' then to_char(left(new.month, 4)::int + 1, 'FM0000') || '-01'
          else left(new.month, 5) || to_char(right(new.month, 2)::int + 1, 'FM00') end
        """,
    ).ignorable(),

    // These three work a closing out again from the stored documents, and share no SQL with
    // lines.stet. Each runs once for a month, which is much faster than once for each figure.
    db_rules.on_insert(
      "only_finished_lines_are_left_out",
      "closed_month",
      """
        not exists (
          select 1 from line
          cross join lateral (
            select coalesce(sum(billed), 0) as billed,
              coalesce(sum(amount) filter (where month = new.month), 0) as invoiced
            from invoice_item where line_id = line.id and month <= new.month) items
          where not exists (select 1 from figure where month = new.month and line_id = line.id)
            and (items.invoiced <> 0
              or (items.billed < line.ordered and not coalesce(line.final_month <= new.month, false))
              or (select accrual from figure where line_id = line.id order by month desc limit 1) <> 0))
        """,
    ).ignorable(),
    db_rules.on_insert(
      "figures_follow_the_invoices",
      "closed_month",
      """
        not exists (
          select 1 from figure booked
          join line on line.id = booked.line_id
          cross join lateral (
            select coalesce(sum(billed), 0) as billed, coalesce(sum(amount), 0) as to_date,
              coalesce(sum(amount) filter (where month = new.month), 0) as in_month,
              coalesce(line.final_month <= new.month, false) as is_final
            from invoice_item where line_id = line.id and month <= new.month) items
          where booked.month = new.month and not (
            booked.invoiced = items.in_month
            and booked.invoiced_to_date = items.to_date
            and (select sum(expense) from figure where line_id = line.id)
              = items.to_date + booked.accrual
            and booked.unbilled
              = case when items.is_final then 0 else greatest(booked.received - items.billed, 0) end
            and booked.is_flagged = (line.method = 'milestone'
              and to_char(line.due_on, 'YYYY-MM') <= new.month
              and greatest(booked.received, items.billed) < line.ordered
              and not items.is_final)))
        """,
    ).ignorable(),

    // A price is rounded with `div`, which is exact. Postgres's `/` would round before `round` did.
    db_rules.on_insert(
      "accruals_follow_the_progress",
      "closed_month",
      """
        not exists (
          select 1 from figure booked
          join line on line.id = booked.line_id
          where booked.month = new.month and not (
            booked.received = least(line.ordered, case line.method
              when 'service' then
                greatest((to_date(new.month, 'YYYY-MM') + interval '1 month')::date - line.starts_on, 0)
              else coalesce((
                select confirmed from confirmation where line_id = line.id and month <= new.month
                order by as_of desc, id desc limit 1), 0) end)
            and 100 * booked.accrual
              = div(200 * line.amount * booked.unbilled + line.ordered, 2 * line.ordered)
            and 100 * booked.unconfirmed = case when booked.is_flagged then
              div(200 * line.amount * (line.ordered - booked.received) + line.ordered, 2 * line.ordered)
              else 0 end))
        """,
    ).ignorable(),

    // `figures_follow_the_invoices` makes this same check, for a whole month at once.
    db_rules.drop("expense_is_invoices_plus_accrual").ignorable(),

    // A document that landed too late would be missing from the closings in between.
    db_rules.on_insert(
      "item_lands_in_its_month",
      "invoice_item",
      "new.month = greatest(to_char(new.delivered_on, 'YYYY-MM'), (select first_open_month from books))",
    ).ignorable(),
    db_rules.on_insert(
      "confirmation_lands_in_its_month",
      "confirmation",
      "new.month = greatest(to_char(new.as_of, 'YYYY-MM'), (select first_open_month from books))",
    ).ignorable(),

    // The two above ask more than these did.
    db_rules.drop("item_in_open_month").ignorable(),
    db_rules.drop("confirmation_in_open_month").ignorable(),

    db_rules.on_insert(
      "confirmation_is_the_owners",
      "confirmation",
      """
        new.confirmed_by = (
          select purchase_order.owner_id
          from line join purchase_order on purchase_order.id = line.order_id
          where line.id = new.line_id)
        """,
    ).ignorable(),

    // An invoice that was renumbered could be entered again.
    db_rules.on_update("invoice_is_final", "invoice", "false").ignorable(),

    // What's left of a closed month's accrual is priced from these.
    db_rules.on_update(
      "line_keeps_its_terms",
      "line",
      """
        (new.order_id, new.method, new.ordered, new.amount, new.unit_price, new.starts_on,
          new.ends_on, new.due_on)
        is not distinct from (old.order_id, old.method, old.ordered, old.amount, old.unit_price,
          old.starts_on, old.ends_on, old.due_on)
        """,
    ).ignorable(),

    // The first admin signs in by ADMIN_TOKEN. A stored token would outlast a change to that.
    db.step("end_first_admins_token", "update account set token_hash = null where id = 1")
      .ignorable(),
    db_rules.always("first_admin_has_no_token", "account", "id <> 1 or token_hash is null")
      .ignorable(),

    // This asks what `credit_within_invoices` did, but once for a line and not for each new item.
    db_rules.always(
      "line_is_never_overcredited",
      "line",
      """
        not exists (
          select 1 from (
            select sum(sum(billed)) over (order by month) as billed,
              sum(sum(amount)) over (order by month) as amount
            from invoice_item where line_id = line.id group by month) to_date
          where to_date.billed < 0 or to_date.amount < 0)
        """,
      message: "A credit note can't take back more than has been billed by its month or a later one.",
    ).ignorable(),
    db_rules.drop("credit_within_invoices").ignorable(),

    // A closing reads these sums as an `accrual.Billing`, and would fail on one that didn't fit.
    db_rules.always(
      "line_totals_fit",
      "line",
      """
        not exists (
          select 1 from (
            select sum(sum(billed)) over (order by month) as billed,
              sum(sum(amount)) over (order by month) as amount
            from invoice_item where line_id = line.id group by month) to_date
          where to_date.billed > 1e14 or to_date.amount > 1e16)
        """,
      message: "That would bring a line's invoices to more than the books can hold.",
    ).ignorable(),

    // This goes through every line, so a closing can't leave out one that should be flagged. An
    // older build doesn't flag billed work, and its closing of any would be refused.
    db_rules.on_insert(
      "unconfirmed_work_is_flagged",
      "closed_month",
      """
        not exists (
          select 1 from line
          cross join lateral (
            select case when line.method = 'milestone' and to_char(line.due_on, 'YYYY-MM') <= new.month
              then greatest(0,
                case when line.final_month <= new.month then least(line.ordered, (
                  select coalesce(sum(billed), 0) from invoice_item
                  where line_id = line.id and month <= new.month))
                else line.ordered end
                - coalesce((
                  select confirmed from confirmation where line_id = line.id and month <= new.month
                  order by as_of desc, id desc limit 1), 0))
              else 0 end as percent) open_work
          cross join lateral (
            select coalesce(bool_or(is_flagged), false) as is_flagged,
              coalesce(sum(unconfirmed), 0) as unconfirmed
            from figure where line_id = line.id and month = new.month) booked
          where booked.is_flagged <> (open_work.percent > 0)
            or 100 * booked.unconfirmed
              <> div(200 * line.amount * open_work.percent + line.ordered, 2 * line.ordered))
        """,
    ),

    // These two ask what `figures_follow_the_invoices` and `accruals_follow_the_progress` did,
    // apart from the flags.
    db_rules.on_insert(
      "figures_follow_the_bills",
      "closed_month",
      """
        not exists (
          select 1 from figure booked
          join line on line.id = booked.line_id
          cross join lateral (
            select coalesce(sum(billed), 0) as billed, coalesce(sum(amount), 0) as to_date,
              coalesce(sum(amount) filter (where month = new.month), 0) as in_month,
              coalesce(line.final_month <= new.month, false) as is_final
            from invoice_item where line_id = line.id and month <= new.month) items
          where booked.month = new.month and not (
            booked.invoiced = items.in_month
            and booked.invoiced_to_date = items.to_date
            and (select sum(expense) from figure where line_id = line.id)
              = items.to_date + booked.accrual
            and booked.unbilled
              = case when items.is_final then 0 else greatest(booked.received - items.billed, 0) end))
        """,
    ).ignorable(),
    db_rules.on_insert(
      "accruals_follow_the_receipts",
      "closed_month",
      """
        not exists (
          select 1 from figure booked
          join line on line.id = booked.line_id
          where booked.month = new.month and not (
            booked.received = least(line.ordered, case line.method
              when 'service' then
                greatest((to_date(new.month, 'YYYY-MM') + interval '1 month')::date - line.starts_on, 0)
              else coalesce((
                select confirmed from confirmation where line_id = line.id and month <= new.month
                order by as_of desc, id desc limit 1), 0) end)
            and 100 * booked.accrual
              = div(200 * line.amount * booked.unbilled + line.ordered, 2 * line.ordered)))
        """,
    ).ignorable(),
    db_rules.drop("figures_follow_the_invoices").ignorable(),
    db_rules.drop("accruals_follow_the_progress").ignorable(),
    db.step(
      "create_codings",
      """
        create table coding (
          line_id bigint not null references line,
          month text not null,
          shares jsonb not null,
          is_correction boolean not null,
          primary key (line_id, month))
        """,
    ),

    // The next closing reverses an accrual by the coding that it was posted with.
    db_rules.on_insert(
      "coding_is_for_the_open_month",
      "coding",
      "new.month = (select first_open_month from books)",
    ),
    db_rules.on_update(
      "closed_coding_is_final",
      "coding",
      "old.month = (select first_open_month from books) and new.month = old.month",
    ),
    db_rules.on_delete("coding_is_kept", "coding", "false"),
    db.step(
      "create_ledger",
      """
        create table ledger (
          id integer primary key default 1 check (id = 1),
          accrual_account text not null,
          invoice_account text not null check (invoice_account <> accrual_account));
        insert into ledger values (1, 'ACCRUALS', 'INVOICES')
        """,
    ),

    // This is null for the months that are already closed. An older build doesn't count its
    // postings, so from here on it can't close a month and leave it without any.
    db.step(
      "count_postings",
      """
        alter table closed_month add column postings bigint,
          add constraint postings_are_counted check (postings is not null) not valid
        """,
    ),

    // Codes sort in ASCII order, whatever the database's own order is. The months that are already
    // closed get the postings of lines that have no coding.
    db.step(
      "create_postings",
      """
        create table posting (
          month text not null,
          line_id bigint not null,
          ledger_account text collate "C" not null,
          cost_centre text collate "C" not null check (cost_centre <> ''),
          amount numeric(19, 2) not null check (amount <> 0),
          primary key (month, line_id, ledger_account, cost_centre));
        insert into posting select month, line_id, 'UNCODED', 'UNCODED', expense
        from figure where expense <> 0
        """,
    ),
    db_rules.on_update("posting_is_final", "posting", "false"),
    db_rules.on_delete("posting_is_kept", "posting", "false"),

    // The next closing reverses a month's accruals on its `accrual_account`.
    db.step(
      "count_journal_rows",
      """
        alter table closed_month add column journal_rows bigint,
          add constraint journal_rows_are_counted check (journal_rows is not null) not valid,
          add column accrual_account text not null default 'ACCRUALS'
        """,
    ),
    db.step(
      "create_journal_rows",
      """
        create table journal_row (
          month text not null,
          ledger_account text collate "C" not null,
          cost_centre text collate "C" not null,
          debit numeric not null,
          credit numeric not null,
          check (least(debit, credit) = 0 and debit <> credit),
          primary key (month, ledger_account, cost_centre));
        insert into journal_row
        select month, ledger_account, cost_centre, greatest(amount, 0), greatest(-amount, 0)
        from closed_month cross join lateral (values
          ('ACCRUALS', '', opening_accrual - closing_accrual),
          ('INVOICES', '', -invoiced),
          ('UNCODED', 'UNCODED', expense)) net (ledger_account, cost_centre, amount)
        where amount <> 0
        """,
    ),
    db_rules.on_update("journal_row_is_final", "journal_row", "false"),
    db_rules.on_delete("journal_row_is_kept", "journal_row", "false"),

    // A rule on each new posting would cost ten times what saving it does. So each statement that
    // adds any leaves one row here, and the rule below is about those.
    db.step(
      "create_journal_additions",
      """
        create table journal_addition (id bigserial primary key, month text not null);
        create function note_journal_addition() returns trigger language plpgsql as $$
          begin
            insert into journal_addition (month) select distinct month from added;
            return null;
          end $$;
        create trigger postings_are_noted after insert on posting
          referencing new table as added for each statement execute function note_journal_addition();
        create trigger journal_rows_are_noted after insert on journal_row
          referencing new table as added for each statement execute function note_journal_addition()
        """,
    ),
    db_rules.on_insert(
      "journal_comes_with_its_closing",
      "journal_addition",
      """
        exists (
          select 1 from closed_month where month = new.month
            and postings = (select count(*) from posting where month = new.month)
            and journal_rows = (select count(*) from journal_row where month = new.month))
        """,
    ),
    db_rules.on_insert(
      "journal_balances",
      "closed_month",
      """
        (select count(*) = new.journal_rows
          and coalesce(sum(debit - credit), 0) = 0
          and coalesce(sum(debit - credit) filter (where cost_centre <> ''), 0) = new.expense
        from journal_row where month = new.month)
        """,
    ),

    // These two add up both sides in one list, since a join of such new rows may get a slow plan.
    db_rules.on_insert(
      "journal_nets_the_postings",
      "closed_month",
      """
        not exists (
          select 1 from (
            select ledger_account, cost_centre, amount from posting where month = new.month
            union all
            select ledger_account, cost_centre, credit - debit from journal_row
            where month = new.month and cost_centre <> '') entry
          group by entry.ledger_account, entry.cost_centre having sum(entry.amount) <> 0)
        """,
    ),
    db_rules.on_insert(
      "postings_follow_the_figures",
      "closed_month",
      """
        new.postings = (select count(*) from posting where month = new.month)
        and not exists (
          select 1 from (
            select line_id, amount from posting where month = new.month
            union all
            select line_id, -expense from figure where month = new.month) entry
          group by entry.line_id having sum(entry.amount) <> 0)
        """,
    ),

    // A closed month's postings keep the text that they were closed with. So the first change to a
    // vendor or a description since a closing saves the old one, under the first open month.
    db.step(
      "create_former_vendors",
      """
        create table former_vendor (
          order_id bigint not null references purchase_order,
          replaced_in text not null,
          vendor text not null,
          primary key (order_id, replaced_in));
        create function save_former_vendor() returns trigger language plpgsql as $$
          begin
            insert into former_vendor select old.id, first_open_month, old.vendor from books
            on conflict do nothing;
            return null;
          end $$;
        create trigger former_vendor_is_saved after update of vendor on purchase_order
          for each row when (new.vendor <> old.vendor) execute function save_former_vendor()
        """,
    ),
    db_rules.on_update("former_vendor_is_final", "former_vendor", "false"),
    db_rules.on_delete("former_vendor_is_kept", "former_vendor", "false"),
    db.step(
      "create_former_descriptions",
      """
        create table former_description (
          line_id bigint not null references line,
          replaced_in text not null,
          description text not null,
          primary key (line_id, replaced_in));
        create function save_former_description() returns trigger language plpgsql as $$
          begin
            insert into former_description select old.id, first_open_month, old.description from books
            on conflict do nothing;
            return null;
          end $$;
        create trigger former_description_is_saved after update of description on line
          for each row when (new.description <> old.description)
          execute function save_former_description()
        """,
    ),
    db_rules.on_update("former_description_is_final", "former_description", "false"),
    db_rules.on_delete("former_description_is_kept", "former_description", "false"),

    // An invoice keeps its keys when its order's vendor is fixed. These are the keys that it would
    // have if it were entered again.
    db.step(
      "create_invoice_aliases",
      """
        create table invoice_alias (
          order_id bigint not null references purchase_order,
          vendor_key text not null,
          number_key text not null,
          primary key (vendor_key, number_key, order_id));
        create index alias_by_order on invoice_alias (order_id)
        """,
    ),
    db_rules.on_insert(
      "invoice_repeats_no_alias",
      "invoice",
      """
        not exists (
          select 1 from invoice_alias where vendor_key = new.vendor_key and number_key = new.number_key)
        """,
    ),

    // Postgres plans by its last sample of each table, and by an old one it may go through a whole
    // table for each line. It can't see a closing's rows by itself. So a closing has the tables
    // sampled once it has many figures, and again before the rules above check it. Small books
    // close quickly by any plan, and a sample of them would only mislead once they grew.
    db.step(
      "sample_tables_in_closings",
      """
        create function sample_tables() returns trigger language plpgsql as $$
          begin
            if (select max(id) from line) >= 1000 then
              analyze purchase_order (id), line (id, order_id), confirmation (line_id, month),
                invoice_item (line_id, month), coding (line_id, month), figure (line_id, month),
                posting (line_id, month);
            end if;
            return null;
          end $$;
        create trigger many_figures_are_sampled after insert on figure
          for each row when (new.place = 1000) execute function sample_tables();
        create trigger closed_month_is_sampled after insert on closed_month
          for each row execute function sample_tables()
        """,
    ).ignorable(),

    // This makes each stored key what `spelling.key` gives. Where several invoices now have the
    // same keys, one keeps them, and the others get their ids after a tab, which no key has. An
    // older build wouldn't find these keys, and would accept those invoices again.
    db_rules.drop("invoice_is_final"),
    db.step(
      "respell_invoice_keys",
      """
        create function respelled(text) returns text language sql return normalize(btrim(
          regexp_replace(
            regexp_replace(
              translate(normalize($1, nfd), U&'\\0131\\feff\\200b', 'i'),
              '(?<=i[\\u0300-\\u036f]*)\\u0307', '', 'g'),
            '[\\t-\\r \\u0085\\u00a0\\u1680\\u2000-\\u200a\\u2028\\u2029\\u202f\\u205f\\u3000]+', ' ', 'g')),
          nfc);

        with keyed as materialized (
          select id, vendor_key, number_key,
            respelled(vendor_key) as new_vendor, respelled(number_key) as new_number
          from invoice),
        ranked as (
          select *, row_number() over (
            partition by new_vendor, new_number
            order by (vendor_key, number_key) <> (new_vendor, new_number), id) as place
          from keyed)
        update invoice set number_key = new_number,
          vendor_key = new_vendor || case when place = 1 then '' else chr(9) || invoice.id end
        from ranked where ranked.id = invoice.id
          and (ranked.vendor_key, ranked.number_key) <> (new_vendor, new_number);

        with outdated as (
          delete from invoice_alias
          where (vendor_key, number_key) <> (respelled(vendor_key), respelled(number_key))
          returning *)
        insert into invoice_alias
        select order_id, respelled(vendor_key), respelled(number_key) from outdated
        on conflict do nothing;

        drop function respelled
        """,
    ).block_rollback(),
    db_rules.on_update("invoice_is_final_again", "invoice", "false"),
  ]
}
