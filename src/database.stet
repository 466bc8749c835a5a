// The database's migrations, in the order that they run. Every statement in the program is checked
// against them when it's tested. This file is only the history, and each step is defined elsewhere:
// - database/rules.stet has the rules that are in force, and the reason for each.
// - database/schema.stet has the tables and their triggers.
// - database/dropped.stet has the rules that a later step drops.
import server/db
import server/db_rules
import server/idempotency_sql
import ./database/dropped
import ./database/rules
import ./database/schema

// The list is in pieces so that a test can start from what an older build had run.
pub const before_admins_token_ended: List<db.Step> = [
  // Another app has another id, so neither starts on the other's database. Only change it if you
  // copy this project to begin a new app.
  db.app_id("d2668b1d006fc5e3"),
  idempotency_sql.create_table,
  schema.create_account,
  schema.create_books,
  rules.months_never_reopen,
  rules.books_are_kept,
  schema.create_orders,
  schema.create_confirmations,
  dropped.confirmation_in_open_month,
  rules.confirmation_is_final,
  rules.confirmation_is_kept,
  schema.create_invoices,
  dropped.item_in_open_month,
  dropped.credit_within_invoices,
  rules.item_is_final,
  rules.item_is_kept,
  schema.create_figures,
  rules.closed_month_is_final,
  rules.closed_month_is_kept,
  rules.figure_is_final,
  rules.figure_is_kept,
  rules.closing_fills_its_month,
  rules.figure_has_a_place,
  dropped.expense_is_invoices_plus_accrual,
  schema.add_final_month,

  // The database checks each closing and each document for itself.
  rules.add_figure_adds_up.ignorable(),
  rules.check_figure_adds_up.ignorable(),
  rules.totals_are_sums_of_figures.ignorable(),
  rules.books_move_by_one_closing.ignorable(),
  rules.closing_is_of_the_open_month.ignorable(),
  rules.only_finished_lines_are_left_out.ignorable(),
  dropped.figures_follow_the_invoices.ignorable(),
  dropped.accruals_follow_the_progress.ignorable(),
  db_rules.drop("expense_is_invoices_plus_accrual").ignorable(),
  rules.item_lands_in_its_month.ignorable(),
  rules.confirmation_lands_in_its_month.ignorable(),
  db_rules.drop("item_in_open_month").ignorable(),
  db_rules.drop("confirmation_in_open_month").ignorable(),
  rules.confirmation_is_the_owners.ignorable(),
  dropped.invoice_is_final.ignorable(),
  rules.line_keeps_its_terms.ignorable(),
]

pub const before_billed_work_was_flagged: List<db.Step> = before_admins_token_ended + [
  // The first admin has no stored token, and a line's bills have limits.
  schema.end_first_admins_token.ignorable(),
  rules.first_admin_has_no_token.ignorable(),
  rules.line_is_never_overcredited.ignorable(),
  db_rules.drop("credit_within_invoices").ignorable(),
  rules.line_totals_fit.ignorable(),
]

pub const before_journals: List<db.Step> = before_billed_work_was_flagged + [
  // Billed work is flagged too. An older build doesn't flag it, so its closing of any is refused.
  rules.unconfirmed_work_is_flagged,
  rules.figures_follow_the_bills.ignorable(),
  rules.accruals_follow_the_receipts.ignorable(),
  db_rules.drop("figures_follow_the_invoices").ignorable(),
  db_rules.drop("accruals_follow_the_progress").ignorable(),
]

pub const before_keys_were_respelled: List<db.Step> = before_journals + [
  // Lines are coded, and each closing has a journal.
  schema.create_codings,
  rules.coding_is_for_the_open_month,
  rules.closed_coding_is_final,
  rules.coding_is_kept,
  schema.create_ledger,
  schema.count_postings,
  schema.create_postings,
  rules.posting_is_final,
  rules.posting_is_kept,
  schema.count_journal_rows,
  schema.create_journal_rows,
  rules.journal_row_is_final,
  rules.journal_row_is_kept,
  schema.create_journal_additions,
  rules.journal_comes_with_its_closing,
  rules.journal_balances,
  rules.journal_nets_the_postings,
  rules.postings_follow_the_figures,

  // Vendors and descriptions can be fixed.
  schema.create_former_vendors,
  rules.former_vendor_is_final,
  rules.former_vendor_is_kept,
  schema.create_former_descriptions,
  rules.former_description_is_final,
  rules.former_description_is_kept,
  schema.create_invoice_aliases,
  rules.invoice_repeats_no_alias,
]

pub type Migrations {}

// At startup the server runs any of these that it hasn't run before. Add a step at the end, and
// never edit, rename or move one that has run. To replace a rule, add the new one under another
// name, drop the old one, and move its definition to dropped.stet.
//
// The earlier builds work correctly without a step that's `ignorable`, so it's safe to go back past
// one.
pub Migrations is db.Schema {
  steps = before_keys_were_respelled + [
    // Closings sample their tables, and invoices are compared as they read.
    schema.sample_tables_in_closings.ignorable(),
    db_rules.drop("invoice_is_final"),
    schema.respell_invoice_keys.block_rollback(),
    rules.invoice_is_final_again,
  ]
}
