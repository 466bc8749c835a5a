// None of these rules is in force. Each is here only because it's a migration that has run, and a
// later step in database.stet drops it. rules.stet has those that replaced them.
import server/db_rules

// Dropped for `rules.confirmation_lands_in_its_month`, which also refuses a month that's too late.
pub const confirmation_in_open_month = db_rules.on_insert(
  "confirmation_in_open_month",
  "confirmation",
  "new.month >= (select first_open_month from books)",
)

// Dropped for `rules.item_lands_in_its_month`, which also refuses a month that's too late.
pub const item_in_open_month = db_rules.on_insert(
  "item_in_open_month",
  "invoice_item",
  "new.month >= (select first_open_month from books)",
)

// Dropped for `rules.line_is_never_overcredited`, since this ran for each new item.
pub const credit_within_invoices = db_rules.on_insert(
  "credit_within_invoices",
  "invoice_item",
  """
    (new.billed >= 0 and new.amount >= 0) or not exists (
      select 1 from (
        select sum(billed) over (order by month) as billed,
          sum(amount) over (order by month) as amount
        from invoice_item where line_id = new.line_id) to_date
      where to_date.billed < 0 or to_date.amount < 0)
    """,
  message: "A credit note can't take back more than has been billed by its month or a later one.",
)

// Dropped since it ran for each figure. `rules.figures_follow_the_bills` has the same check.
pub const expense_is_invoices_plus_accrual = db_rules.on_insert(
  "expense_is_invoices_plus_accrual",
  "figure",
  """
    (select sum(expense) from figure where line_id = new.line_id) = new.accrual + (
      select coalesce(sum(amount), 0) from invoice_item
      where line_id = new.line_id and month <= new.month)
    """,
)

// Dropped for `rules.figures_follow_the_bills` and `rules.unconfirmed_work_is_flagged`, since this
// took billed work for confirmed.
pub const figures_follow_the_invoices = db_rules.on_insert(
  "figures_follow_the_invoices",
  "closed_month",
  """
    not exists (
      select 1 from figure booked
      join line on line.id = booked.line_id
      cross join lateral (
        select coalesce(sum(billed), 0) as billed, coalesce(sum(amount), 0) as to_date,
          coalesce(sum(amount) filter (where month = new.month), 0) as in_month,
          coalesce(line.final_month <= new.month, false) as is_final
        from invoice_item where line_id = line.id and month <= new.month) items
      where booked.month = new.month and not (
        booked.invoiced = items.in_month
        and booked.invoiced_to_date = items.to_date
        and (select sum(expense) from figure where line_id = line.id)
          = items.to_date + booked.accrual
        and booked.unbilled
          = case when items.is_final then 0 else greatest(booked.received - items.billed, 0) end
        and booked.is_flagged = (line.method = 'milestone'
          and to_char(line.due_on, 'YYYY-MM') <= new.month
          and greatest(booked.received, items.billed) < line.ordered
          and not items.is_final)))
    """,
)

// Dropped for `rules.accruals_follow_the_receipts` and `rules.unconfirmed_work_is_flagged`, since
// this priced flagged work without regard to a final mark.
pub const accruals_follow_the_progress = db_rules.on_insert(
  "accruals_follow_the_progress",
  "closed_month",
  """
    not exists (
      select 1 from figure booked
      join line on line.id = booked.line_id
      where booked.month = new.month and not (
        booked.received = least(line.ordered, case line.method
          when 'service' then
            greatest((to_date(new.month, 'YYYY-MM') + interval '1 month')::date - line.starts_on, 0)
          else coalesce((
            select confirmed from confirmation where line_id = line.id and month <= new.month
            order by as_of desc, id desc limit 1), 0) end)
        and 100 * booked.accrual
          = div(200 * line.amount * booked.unbilled + line.ordered, 2 * line.ordered)
        and 100 * booked.unconfirmed = case when booked.is_flagged then
          div(200 * line.amount * (line.ordered - booked.received) + line.ordered, 2 * line.ordered)
          else 0 end))
    """,
)

// Dropped so that `schema.respell_invoice_keys` could run. It's back as
// `rules.invoice_is_final_again`.
pub const invoice_is_final = db_rules.on_update("invoice_is_final", "invoice", "false")
