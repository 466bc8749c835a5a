// The rules that are in force. The database checks them at every commit, whichever route or program
// made the change. Keys and checks on a single row are with their tables, in schema.stet.
//
// Each of these is a migration that has run, so it can't be edited. database.stet says how to
// replace one.
import server/db
import server/db_rules

// ## The books move on by one closing at a time

// A month that was open again could take new documents, as could one in books that were started
// over.
pub const months_never_reopen =
  db_rules.on_update("months_never_reopen", "books", "new.first_open_month > old.first_open_month")

pub const books_are_kept = db_rules.on_delete("books_are_kept", "books", "false")

// A closing and the step to the next month only happen together, so no month is skipped. A rule
// runs at the commit, when the books have already moved on.
pub const books_move_by_one_closing = db_rules.on_update(
  "books_move_by_one_closing",
  "books",
  "exists (select 1 from closed_month where month = old.first_open_month)",
)

pub const closing_is_of_the_open_month = db_rules.on_insert(
  "closing_is_of_the_open_month",
  "closed_month",
  """
    (select first_open_month from books) = case right(new.month, 2)
      when '12' then to_char(left(new.month, 4)::int + 1, 'FM0000') || '-01'
      else left(new.month, 5) || to_char(right(new.month, 2)::int + 1, 'FM00') end
    """,
)

// ## A closed month never changes

// What a closing saved has gone to the general ledger, and the next closing starts from it.
pub const closed_month_is_final =
  db_rules.on_update("closed_month_is_final", "closed_month", "false")

pub const closed_month_is_kept = db_rules.on_delete("closed_month_is_kept", "closed_month", "false")
pub const figure_is_final = db_rules.on_update("figure_is_final", "figure", "false")
pub const figure_is_kept = db_rules.on_delete("figure_is_kept", "figure", "false")
pub const posting_is_final = db_rules.on_update("posting_is_final", "posting", "false")
pub const posting_is_kept = db_rules.on_delete("posting_is_kept", "posting", "false")
pub const journal_row_is_final = db_rules.on_update("journal_row_is_final", "journal_row", "false")
pub const journal_row_is_kept = db_rules.on_delete("journal_row_is_kept", "journal_row", "false")

// A closing fills each of its month's places, so no figure can be added to it afterward.
pub const closing_fills_its_month = db_rules.on_insert(
  "closing_fills_its_month",
  "closed_month",
  """
    new.month < (select first_open_month from books)
    and new.lines = (select count(*) from figure where month = new.month)
    """,
)

pub const figure_has_a_place = db_rules.on_insert(
  "figure_has_a_place",
  "figure",
  "new.place <= (select lines from closed_month where month = new.month)",
)

// A closing counts its postings and its journal's rows, so none can be added afterward.
// `schema.create_journal_additions` says why this rule has a table of its own.
pub const journal_comes_with_its_closing = db_rules.on_insert(
  "journal_comes_with_its_closing",
  "journal_addition",
  """
    exists (
      select 1 from closed_month where month = new.month
        and postings = (select count(*) from posting where month = new.month)
        and journal_rows = (select count(*) from journal_row where month = new.month))
    """,
)

// A closed month's postings show these, once a vendor or a description has been fixed.
pub const former_vendor_is_final =
  db_rules.on_update("former_vendor_is_final", "former_vendor", "false")

pub const former_vendor_is_kept =
  db_rules.on_delete("former_vendor_is_kept", "former_vendor", "false")

pub const former_description_is_final =
  db_rules.on_update("former_description_is_final", "former_description", "false")

pub const former_description_is_kept =
  db_rules.on_delete("former_description_is_kept", "former_description", "false")

// The next closing reverses an accrual by the coding that it was posted with.
pub const coding_is_for_the_open_month = db_rules.on_insert(
  "coding_is_for_the_open_month",
  "coding",
  "new.month = (select first_open_month from books)",
)

pub const closed_coding_is_final = db_rules.on_update(
  "closed_coding_is_final",
  "coding",
  "old.month = (select first_open_month from books) and new.month = old.month",
)

pub const coding_is_kept = db_rules.on_delete("coding_is_kept", "coding", "false")

// What's left of a closed month's accrual is priced from these.
pub const line_keeps_its_terms = db_rules.on_update(
  "line_keeps_its_terms",
  "line",
  """
    (new.order_id, new.method, new.ordered, new.amount, new.unit_price, new.starts_on,
      new.ends_on, new.due_on)
    is not distinct from (old.order_id, old.method, old.ordered, old.amount, old.unit_price,
      old.starts_on, old.ends_on, old.due_on)
    """,
)

// ## A closing adds up

// A figure's columns agree with each other. The second step checked the figures that were already
// stored.
pub const add_figure_adds_up = db.step(
  "add_figure_adds_up",
  """
    alter table figure add constraint figure_adds_up check (
      accrual = opening_accrual - cleared + accrued and expense = invoiced - cleared + accrued)
      not valid
    """,
)

pub const check_figure_adds_up =
  db.step("check_figure_adds_up", "alter table figure validate constraint figure_adds_up")

// A month's totals are saved apart from its figures, and have to tell the same story.
pub const totals_are_sums_of_figures = db_rules.on_insert(
  "totals_are_sums_of_figures",
  "closed_month",
  """
    (select new.opening_accrual = coalesce(sum(opening_accrual), 0)
      and new.cleared = coalesce(sum(cleared), 0)
      and new.accrued = coalesce(sum(accrued), 0)
      and new.closing_accrual = coalesce(sum(accrual), 0)
      and new.invoiced = coalesce(sum(invoiced), 0)
      and new.expense = coalesce(sum(expense), 0)
      and new.flagged_lines = count(*) filter (where is_flagged)
      and new.unconfirmed = coalesce(sum(unconfirmed), 0)
    from figure where month = new.month)
    """,
)

// The general ledger takes only a journal that balances. Its rows with a cost centre are the
// month's expense, and the others are the control accounts.
pub const journal_balances = db_rules.on_insert(
  "journal_balances",
  "closed_month",
  """
    (select count(*) = new.journal_rows
      and coalesce(sum(debit - credit), 0) = 0
      and coalesce(sum(debit - credit) filter (where cost_centre <> ''), 0) = new.expense
    from journal_row where month = new.month)
    """,
)

// Each of the journal's rows with a cost centre is the net of its pair's postings. This rule and
// the next add up both sides in one list, since a join of such new rows may get a slow plan.
pub const journal_nets_the_postings = db_rules.on_insert(
  "journal_nets_the_postings",
  "closed_month",
  """
    not exists (
      select 1 from (
        select ledger_account, cost_centre, amount from posting where month = new.month
        union all
        select ledger_account, cost_centre, credit - debit from journal_row
        where month = new.month and cost_centre <> '') entry
      group by entry.ledger_account, entry.cost_centre having sum(entry.amount) <> 0)
    """,
)

// No coding or correction makes or loses a cent: each line's postings add up to its expense.
pub const postings_follow_the_figures = db_rules.on_insert(
  "postings_follow_the_figures",
  "closed_month",
  """
    new.postings = (select count(*) from posting where month = new.month)
    and not exists (
      select 1 from (
        select line_id, amount from posting where month = new.month
        union all
        select line_id, -expense from figure where month = new.month) entry
      group by entry.line_id having sum(entry.amount) <> 0)
    """,
)

// ## A closing follows the documents
//
// The proofs in figures.stet trust what a closing reads. So these four work it out again from the
// stored documents, and share no SQL with lines.stet. Each runs once for a month, which is much
// faster than once for each figure.
//
// A price is rounded with `div`, which is exact. Postgres's `/` would round before `round` did.

// The next two rules see only the lines that have a figure. So a line may be left out only if it's
// fully invoiced, has no accrual left, and was billed no amount in the month.
pub const only_finished_lines_are_left_out = db_rules.on_insert(
  "only_finished_lines_are_left_out",
  "closed_month",
  """
    not exists (
      select 1 from line
      cross join lateral (
        select coalesce(sum(billed), 0) as billed,
          coalesce(sum(amount) filter (where month = new.month), 0) as invoiced
        from invoice_item where line_id = line.id and month <= new.month) items
      where not exists (select 1 from figure where month = new.month and line_id = line.id)
        and (items.invoiced <> 0
          or (items.billed < line.ordered and not coalesce(line.final_month <= new.month, false))
          or (select accrual from figure where line_id = line.id order by month desc limit 1) <> 0))
    """,
)

// No cost is lost or counted twice. A figure has just the invoices that have landed, and the line's
// expenses so far equal its invoices plus its accrual. What's unbilled is what was received less
// what was billed, or nothing once the line is marked as final.
pub const figures_follow_the_bills = db_rules.on_insert(
  "figures_follow_the_bills",
  "closed_month",
  """
    not exists (
      select 1 from figure booked
      join line on line.id = booked.line_id
      cross join lateral (
        select coalesce(sum(billed), 0) as billed, coalesce(sum(amount), 0) as to_date,
          coalesce(sum(amount) filter (where month = new.month), 0) as in_month,
          coalesce(line.final_month <= new.month, false) as is_final
        from invoice_item where line_id = line.id and month <= new.month) items
      where booked.month = new.month and not (
        booked.invoiced = items.in_month
        and booked.invoiced_to_date = items.to_date
        and (select sum(expense) from figure where line_id = line.id)
          = items.to_date + booked.accrual
        and booked.unbilled
          = case when items.is_final then 0 else greatest(booked.received - items.billed, 0) end))
    """,
)

// Only what was received is accrued: a service's days so far, or else the owner's latest
// confirmation. The accrual is the order's price for the unbilled part of that.
pub const accruals_follow_the_receipts = db_rules.on_insert(
  "accruals_follow_the_receipts",
  "closed_month",
  """
    not exists (
      select 1 from figure booked
      join line on line.id = booked.line_id
      where booked.month = new.month and not (
        booked.received = least(line.ordered, case line.method
          when 'service' then
            greatest((to_date(new.month, 'YYYY-MM') + interval '1 month')::date - line.starts_on, 0)
          else coalesce((
            select confirmed from confirmation where line_id = line.id and month <= new.month
            order by as_of desc, id desc limit 1), 0) end)
        and 100 * booked.accrual
          = div(200 * line.amount * booked.unbilled + line.ordered, 2 * line.ordered)))
    """,
)

// A milestone that's due is flagged for the work that isn't confirmed, and a final mark excuses
// only what was never billed. This goes through every line, so a closing can't leave out one that
// should be flagged.
pub const unconfirmed_work_is_flagged = db_rules.on_insert(
  "unconfirmed_work_is_flagged",
  "closed_month",
  """
    not exists (
      select 1 from line
      cross join lateral (
        select case when line.method = 'milestone' and to_char(line.due_on, 'YYYY-MM') <= new.month
          then greatest(0,
            case when line.final_month <= new.month then least(line.ordered, (
              select coalesce(sum(billed), 0) from invoice_item
              where line_id = line.id and month <= new.month))
            else line.ordered end
            - coalesce((
              select confirmed from confirmation where line_id = line.id and month <= new.month
              order by as_of desc, id desc limit 1), 0))
          else 0 end as percent) open_work
      cross join lateral (
        select coalesce(bool_or(is_flagged), false) as is_flagged,
          coalesce(sum(unconfirmed), 0) as unconfirmed
        from figure where line_id = line.id and month = new.month) booked
      where booked.is_flagged <> (open_work.percent > 0)
        or 100 * booked.unconfirmed
          <> div(200 * line.amount * open_work.percent + line.ordered, 2 * line.ordered))
    """,
)

// ## Documents

// A document in a closed month would change it, and one that landed too late would be missing from
// the closings in between.
pub const item_lands_in_its_month = db_rules.on_insert(
  "item_lands_in_its_month",
  "invoice_item",
  "new.month = greatest(to_char(new.delivered_on, 'YYYY-MM'), (select first_open_month from books))",
)

pub const confirmation_lands_in_its_month = db_rules.on_insert(
  "confirmation_lands_in_its_month",
  "confirmation",
  "new.month = greatest(to_char(new.as_of, 'YYYY-MM'), (select first_open_month from books))",
)

// Closed months were worked out from these. A mistake is mended by a credit note, or by another
// confirmation.
pub const item_is_final = db_rules.on_update("item_is_final", "invoice_item", "false")
pub const item_is_kept = db_rules.on_delete("item_is_kept", "invoice_item", "false")

pub const confirmation_is_final =
  db_rules.on_update("confirmation_is_final", "confirmation", "false")

pub const confirmation_is_kept = db_rules.on_delete("confirmation_is_kept", "confirmation", "false")

// An invoice that was renumbered could be entered again.
pub const invoice_is_final_again = db_rules.on_update("invoice_is_final_again", "invoice", "false")

// An invoice could also be entered again in the name that its order's vendor was fixed to.
pub const invoice_repeats_no_alias = db_rules.on_insert(
  "invoice_repeats_no_alias",
  "invoice",
  """
    not exists (
      select 1 from invoice_alias where vendor_key = new.vendor_key and number_key = new.number_key)
    """,
)

// A closing can't work from a billed quantity or amount that's below zero. This runs once for a
// line, however many of its items a commit adds.
pub const line_is_never_overcredited = db_rules.always(
  "line_is_never_overcredited",
  "line",
  """
    not exists (
      select 1 from (
        select sum(sum(billed)) over (order by month) as billed,
          sum(sum(amount)) over (order by month) as amount
        from invoice_item where line_id = line.id group by month) to_date
      where to_date.billed < 0 or to_date.amount < 0)
    """,
  message: "A credit note can't take back more than has been billed by its month or a later one.",
)

// A closing reads these sums as an `accrual.Billing`, and would fail on one that didn't fit.
pub const line_totals_fit = db_rules.always(
  "line_totals_fit",
  "line",
  """
    not exists (
      select 1 from (
        select sum(sum(billed)) over (order by month) as billed,
          sum(sum(amount)) over (order by month) as amount
        from invoice_item where line_id = line.id group by month) to_date
      where to_date.billed > 1e14 or to_date.amount > 1e16)
    """,
  message: "That would bring a line's invoices to more than the books can hold.",
)

// ## People

// An accrual rests on the owner's word, and the owner estimates report judges them by it.
pub const confirmation_is_the_owners = db_rules.on_insert(
  "confirmation_is_the_owners",
  "confirmation",
  """
    new.confirmed_by = (
      select purchase_order.owner_id
      from line join purchase_order on purchase_order.id = line.order_id
      where line.id = new.line_id)
    """,
)

// The first admin signs in by ADMIN_TOKEN. A stored token would outlast a change to that.
pub const first_admin_has_no_token =
  db_rules.always("first_admin_has_no_token", "account", "id <> 1 or token_hash is null")
