// Sends plain statements that no route would, as a later bug or another program might.
import json
import keys
import sql
import time { YearMonth }
import server/db { Db, Tx }
import server/scenarios
import server/test_db
import ./accrual { Amount, Count }
import ./draft { LineFigure, Totals }
import ./figures { Figure, Standing }
import ./office {
  Team, TestLine, admin, admin_and_ann, after_upgrade, chairs, cleaning, coded, design, item,
  journal_in, postings_in, with_office, with_server,
}

with scenarios, keys.Keys, keys.KeyChecks = office.test_keys()

// Returns whether the database rolled the change back on account of this rule.
fn breaks(rule: Str, change: fn(edit Tx)) -> Bool {
  db.transaction(tx => change(edit tx)) catch e { return "{e.detail()}".contains(rule) }
  false
}

// Runs a scene in which July is closed, with a figure for line 1 and none for line 2.
fn with_july_closed(scene: fn(Team)) {
  with_office(team => {
    line = team.add_line(coded(chairs, "6100/OPS 100"))
    _ = team.confirm(line, "2026-07-10", `"quantity":6`)
    _ = team.bill(line, "A-1", "2026-07-10", `"quantity":2,"amount":230`)
    _ = team.close("2026-07")
    _ = team.add_line(design, "PO-2")
    scene(team)
  })
}

test "the database itself refuses to change a closed month" {
  with_july_closed(_ => with db.Pool = db.new_pool(), Db = test_db.of_scene() {
    expect breaks(
      "months_never_reopen",
      tx => tx.execute("update books set first_open_month = '2026-07'"),
    )
    expect breaks("books_are_kept", tx => tx.execute("delete from books"))
    expect breaks("closed_month_is_final", tx => tx.execute("update closed_month set expense = 0"))
    expect breaks("closed_month_is_kept", tx => tx.execute("delete from closed_month"))
    expect breaks(
      "figure_is_final",
      tx => tx.execute("update figure set expense = 400, invoiced = 0"),
    )
    expect breaks("figure_is_kept", tx => tx.execute("delete from figure"))
    expect breaks("item_is_final", tx => tx.execute("update invoice_item set amount = 0"))
    expect breaks("item_is_kept", tx => tx.execute("delete from invoice_item"))
    expect breaks(
      "confirmation_is_final",
      tx => tx.execute("update confirmation set confirmed = 0"),
    )
    expect breaks("confirmation_is_kept", tx => tx.execute("delete from confirmation"))
    expect breaks("figure_has_a_place", tx => tx.execute("""
      insert into figure values ('2026-07', 2, 1, 0, 0, 0, 0, 0, 0, 0, false, 0, 0, 0, 2)
      """))
    expect breaks("item_lands_in_its_month", tx => tx.execute("""
      insert into invoice_item values (default, 1, 1, '2026-07-10', '2026-07', 1, 1)
      """))
    expect breaks("confirmation_lands_in_its_month", tx => tx.execute("""
      insert into confirmation values (default, 1, 3, '2026-07-10', '2026-07', 1)
      """))
  })
}

test "the database itself refuses a document in the wrong month, or from the wrong person" {
  with_july_closed(team => with db.Pool = db.new_pool(), Db = test_db.of_scene() {
    owner_id = team.owner.id
    for (day, wrong, right) in [
      ("2026-07-10", "2026-09", "2026-08"),
      ("2026-09-01", "2026-08", "2026-09"),
      ("2026-09-30", "2026-10", "2026-09"),
    ] {
      expect breaks("item_lands_in_its_month", tx => add_item(edit tx, day, wrong))
      db.transaction(tx => add_item(edit tx, day, right))
      expect breaks(
        "confirmation_lands_in_its_month",
        tx => add_confirmation(edit tx, owner_id, day, wrong),
      )
      expect breaks("confirmation_is_the_owners", tx => add_confirmation(edit tx, 1, day, right))
      db.transaction(tx => add_confirmation(edit tx, owner_id, day, right))
    }
  })
}

fn add_item(edit tx: Tx, day: Str, month: Str) {
  tx.execute("insert into invoice_item values (default, 1, 1, {day}::text::date, {month}, 1, 1)")
}

fn add_confirmation(edit tx: Tx, by: Int, day: Str, month: Str) {
  tx.execute("insert into confirmation values (default, 1, {by}, {day}::text::date, {month}, 1)")
}

test "the database itself refuses to repeat or renumber an invoice, or to change a line's terms" {
  with_july_closed(_ => with db.Pool = db.new_pool(), Db = test_db.of_scene() {
    expect breaks("invoice_vendor_key_number_key_key", tx => tx.execute("""
      insert into invoice select 2, vendor, number, vendor_key, number_key, entered_by from invoice
      """))
    expect breaks(
      "invoice_is_final_again",
      tx => tx.execute("update invoice set number_key = 'old'"),
    )
    expect breaks("line_keeps_its_terms", tx => tx.execute("update line set amount = 1"))
    expect breaks("line_keeps_its_terms", tx => tx.execute("update line set ordered = 1"))
    expect breaks("line_keeps_its_terms", tx => tx.execute("update line set order_id = 1"))
    expect breaks("line_keeps_its_terms", tx => tx.execute("update line set due_on = due_on + 31"))
  })
}

test "the database itself refuses an invoice again under its order's fixed vendor" {
  with_july_closed(team => with db.Pool = db.new_pool(), Db = test_db.of_scene() {
    _ = team.fix_vendor(TestLine { id: 1, order_id: 1 }, "Birch")
    expect breaks("invoice_repeats_no_alias", tx => tx.execute("""
      insert into invoice values (default, 'Birch', 'A-1', 'birch', 'a-1', 1)
      """))
  })
}

test "the database itself refuses to change the coding that a closed month had" {
  with_july_closed(team => with db.Pool = db.new_pool(), Db = test_db.of_scene() {
    _ = team.recode(TestLine { id: 2, order_id: 2 }, "6100/LAB 100")
    expect breaks(
      "coding_is_for_the_open_month",
      tx => tx.execute("insert into coding values (2, '2026-07', '[]', false)"),
    )
    expect breaks(
      "closed_coding_is_final",
      tx => tx.execute("update coding set shares = '[]' where line_id = 1"),
    )
    expect breaks(
      "closed_coding_is_final",
      tx => tx.execute("update coding set month = '2026-07' where line_id = 2"),
    )
    expect breaks("coding_is_kept", tx => tx.execute("delete from coding"))
  })
}

test "the database itself refuses to change what a closed month posted" {
  with_july_closed(_ => with db.Pool = db.new_pool(), Db = test_db.of_scene() {
    expect breaks("posting_is_final", tx => tx.execute("update posting set cost_centre = 'LAB'"))
    expect breaks("posting_is_kept", tx => tx.execute("delete from posting"))
    expect breaks(
      "journal_row_is_final",
      tx => tx.execute("update journal_row set debit = 2 * debit"),
    )
    expect breaks("journal_row_is_kept", tx => tx.execute("delete from journal_row"))
    for month in ["2026-07", "2026-08"] {
      expect breaks("journal_comes_with_its_closing", tx => tx.execute("""
        insert into journal_row values ({month}, '1', 'A', 5, 0), ({month}, '1', 'B', 0, 5)
        """))
      expect breaks("journal_comes_with_its_closing", tx => tx.execute("""
        insert into posting values ({month}, 1, '1', 'A', 5), ({month}, 1, '1', 'B', -5)
        """))
    }
  })
}

test "the database itself keeps the text that a closed month's postings had" {
  with_july_closed(team => with db.Pool = db.new_pool(), Db = test_db.of_scene() {
    july = team.accountant.get("/months/2026-07/postings")
    expect july.text_at("items.0.vendor") == "Acme"
    expect july.text_at("items.0.description") == "Chairs"
    for text in ["first", "second"] {
      db.transaction(tx => {
        tx.execute("update purchase_order set vendor = {text}")
        tx.execute("update line set description = {text}")
      })

      expect team.accountant.get("/months/2026-07/postings").body == july.body
    }

    expect breaks(
      "former_vendor_is_final",
      tx => tx.execute("update former_vendor set vendor = 'other'"),
    )
    expect breaks("former_vendor_is_kept", tx => tx.execute("delete from former_vendor"))
    expect breaks(
      "former_description_is_final",
      tx => tx.execute("update former_description set description = 'other'"),
    )
    expect breaks("former_description_is_kept", tx => tx.execute("delete from former_description"))
  })
}

// A closing to be saved by hand. It starts as the server's draft, and a test then spoils it.
data Closing { figures: List<LineFigure>, totals: Totals, next_month: Text }

data Listed is json.Json { items: List<LineFigure> }

fn draft_closing(team: Team) -> Closing {
  totals = json.decode<Totals>(team.accountant.get("/draft").body)
  Closing {
    figures: json.decode<Listed>(team.accountant.get("/draft/figures").body).items,
    totals,
    next_month: "{totals.month.plus_months(1) else panic("there's a next month")}",
  }
}

// Returns the closing with other figures, and with the totals that go with them.
fn Closing.with_figures(self, take figures: List<LineFigure>) -> Closing {
  var totals = Totals { month: @totals.month }
  for line in figures { totals.add(line.figure.value) }
  Closing { figures, totals, next_month: @next_month }
}

fn Closing.changing(self, line_id: Int, change: fn(edit Figure)) -> Closing {
  var figures = @figures
  for edit line in figures {
    if line.line_id == line_id { change(edit line.figure.value) }
  }

  @with_figures(figures)
}

fn Closing.save_figures(self, edit tx: Tx) {
  for i, line in @figures {
    f = line.figure.value
    tx.execute("""
      insert into figure values ({@totals.month}, {line.line_id}, {line.owner_id},
        {f.opening_accrual}, {f.cleared}, {f.accrued}, {f.invoiced}, {f.expense}, {f.unbilled},
        {f.unconfirmed}, {f.is_flagged}, {f.closing.received}, {f.closing.accrual},
        {f.closing.invoiced_to_date}, {i + 1})
      """)
  }

  t = @totals
  tx.execute("""
    insert into posting select month, line_id, '6100', 'OPS', expense
    from figure where month = {t.month} and expense <> 0
    """)
  tx.execute("""
    insert into journal_row
    select {t.month}, account, centre, greatest(amount, 0), greatest(-amount, 0) from (values
      ('6100', 'OPS', {t.expense}::numeric),
      ('ACCRUALS', '', {t.opening_accrual - t.closing_accrual}),
      ('INVOICES', '', {-t.invoiced})) net (account, centre, amount)
    where amount <> 0
    """)
  tx.execute("""
    insert into closed_month values ({t.month}, 1, now(), {t.lines}, {t.opening_accrual}, {t.cleared},
      {t.accrued}, {t.closing_accrual}, {t.invoiced}, {t.expense}, {t.flagged_lines}, {t.unconfirmed},
      (select count(*) from posting where month = {t.month}),
      (select count(*) from journal_row where month = {t.month}))
    """)
}

fn Closing.save(self, edit tx: Tx) {
  @save_figures(edit tx)
  tx.execute("update books set first_open_month = {@next_month}")
}

// Runs a scene in which August is ready to close, with something in each of its totals. Line 1 has
// 6 chairs confirmed and 3 billed, and line 2 is a design that's due and 40% confirmed. Afterward,
// the unspoiled closing has to be accepted.
fn with_august_ready(scene: fn(Closing)) {
  with_july_closed(team => {
    _ = team.bill(TestLine { id: 1, order_id: 1 }, "A-2", "2026-08-10", `"quantity":1,"amount":110`)
    _ = team.confirm(TestLine { id: 2, order_id: 2 }, "2026-08-10", `"percent":40`)
    august = draft_closing(team)
    scene(august)
    august.commit()
  })
}

fn Closing.commit(self) {
  with db.Pool = db.new_pool(), Db = test_db.of_scene() { db.transaction(tx => @save(edit tx)) }
}

fn Closing.breaks(self, rule: Str) -> Bool {
  with db.Pool = db.new_pool(), Db = test_db.of_scene() { breaks(rule, tx => @save(edit tx)) }
}

test "the database itself refuses a closing that doesn't add up" {
  with_august_ready(august => {
    expect august
      .changing(1, figure => {
        figure.invoiced += 1
        figure.expense += 1
      })
      .breaks("figures_follow_the_bills")

    // This forgets July's accrual, and so expenses the same chairs again.
    expect august
      .changing(1, figure => {
        figure.opening_accrual = 0
        figure.cleared = 0
        figure.accrued = 300
        figure.expense = 410
      })
      .breaks("figures_follow_the_bills")
    expect Closing { ..august, totals: Totals { ..august.totals, lines: 3 } }.breaks(
      "closing_fills_its_month"
    )

    expect august.changing(1, figure => figure.expense += 0.01).breaks("figure_adds_up")
    expect august.changing(1, figure => figure.opening_accrual += 0.01).breaks("figure_adds_up")
  })
}

test "the database itself refuses a month's total that isn't the sum of its figures" {
  with_august_ready(august => {
    right = august.totals
    for totals in [
      Totals { month: right.month, lines: right.lines },
      Totals { ..right, opening_accrual: right.opening_accrual + 0.01 },
      Totals { ..right, cleared: right.cleared + 0.01 },
      Totals { ..right, accrued: right.accrued + 0.01 },
      Totals { ..right, closing_accrual: right.closing_accrual + 0.01 },
      Totals { ..right, invoiced: right.invoiced + 0.01 },
      Totals { ..right, expense: right.expense + 0.01 },
      Totals { ..right, flagged_lines: right.flagged_lines + 1 },
      Totals { ..right, unconfirmed: right.unconfirmed + 0.01 },
    ] {
      expect Closing { ..august, totals }.breaks("totals_are_sums_of_figures")
    }
  })
}

// Like `breaks`, for the closing together with the rows that `more` adds.
fn Closing.breaks_with(self, rule: Str, more: fn(edit Tx)) -> Bool {
  breaks(rule, tx => {
    more(edit tx)
    @save(edit tx)
  })
}

test "the database itself refuses a journal that doesn't balance, or doesn't follow the figures" {
  with_august_ready(august => with db.Pool = db.new_pool(), Db = test_db.of_scene() {
    expect august.breaks_with("journal_balances", tx => tx.execute("""
      insert into journal_row values ('2026-08', '2100', '', 0.01, 0)
      """))
    expect august.breaks_with("journal_balances", tx => tx.execute("""
      insert into journal_row values ('2026-08', '2100', '', 0.01, 0), ('2026-08', '1', 'A', 0, 0.01)
      """))
    expect august.breaks_with("journal_nets_the_postings", tx => tx.execute("""
      insert into journal_row values ('2026-08', '1', 'A', 5, 0), ('2026-08', '1', 'B', 0, 5)
      """))
    expect august.breaks_with("postings_follow_the_figures", tx => tx.execute("""
      insert into posting values ('2026-08', 1, '1', 'A', 5), ('2026-08', 2, '1', 'A', -5)
      """))
  })
}

test "the database itself refuses an older build's closing, which would have no journal" {
  with_office(_ => with db.Pool = db.new_pool(), Db = test_db.of_scene() {
    expect breaks("journal_rows_are_counted", tx => {
      tx.execute("insert into closed_month values ('2026-07', 1, now(), 0, 0, 0, 0, 0, 0, 0, 0, 0)")
      tx.execute("update books set first_open_month = '2026-08'")
    })
  })
}

test "the database itself refuses to move the first open month, except past one closing" {
  with_august_ready(august => with db.Pool = db.new_pool(), Db = test_db.of_scene() {
    expect breaks(
      "books_move_by_one_closing",
      tx => tx.execute("update books set first_open_month = '2026-09'"),
    )
    for next_month in ["2026-10", "2027-09", "2026-21"] {
      expect Closing { ..august, next_month }.breaks("closing_is_of_the_open_month")
    }

    expect breaks("closing_fills_its_month", tx => august.save_figures(edit tx))

    // This month is from before the books were opened.
    june = Totals { month: YearMonth { year: 2026, month: 6 } }
    expect breaks(
      "closing_is_of_the_open_month",
      tx => Closing { ..august, figures: [], totals: june }.save_figures(edit tx),
    )
  })
}

fn Closing.without(self, line_id: Int) -> Closing {
  @with_figures(@figures.filter(line => line.line_id != line_id))
}

test "the database itself refuses a closing that leaves out a line, unless it's finished" {
  with_office(team => {
    [released, billed_again, waiting, finished] =
      List.filled_by(4, i => team.add_line(chairs, "PO-{i}")) else panic("there are four")
    _ = team.confirm(released, "2026-07-10", `"quantity":6`)
    _ = team.invoice(
      "A-1",
      [billed_again, finished].map(line => item(line, "2026-07-10", `"quantity":10,"amount":1000`)),
    )
    _ = team.close("2026-07")
    _ = team.accountant.put("/lines/{released.id}/final", "")
    _ = team.bill(billed_again, "A-2", "2026-07-10", `"quantity":0,"amount":25`)
    late = team.add_line(cleaning, "PO-4")

    // These aren't August's, so they neither bring one line back nor finish the other.
    _ = team.bill(finished, "A-3", "2026-09-10", `"quantity":0,"amount":25`)
    _ = team.bill(waiting, "A-4", "2026-09-10", `"quantity":10,"amount":1000,"is_final":true`)

    august = draft_closing(team)
    for line in [released, billed_again, waiting, late] {
      expect august.without(line.id).breaks("only_finished_lines_are_left_out")
    }

    august.without(finished.id).commit()
  })
}

// Books another accrual for the line, and keeps its columns adding up.
fn Figure.accrue(edit self, unbilled: Count, accrual: Amount) {
  @accrued += accrual - @closing.accrual
  @expense += accrual - @closing.accrual
  @unbilled = unbilled
  @closing.accrual = accrual
}

test "the database itself refuses to accrue what's billed, unconfirmed or at another price" {
  with_august_ready(august => {
    for spoiled in [
      august.changing(1, figure => figure.accrue(4, 400)),  // One of these chairs is billed.
      august.changing(1, figure => figure.accrue(0, 0)),
      august.changing(1, figure => figure.closing.invoiced_to_date = 230),
      august.changing(1, figure => {
        figure.invoiced = 10
        figure.opening_accrual = 300
        figure.cleared = 0
      }),
    ] {
      expect spoiled.breaks("figures_follow_the_bills")
    }

    for spoiled in [
      august.changing(1, figure => figure.accrue(3, 300.01)),
      august.changing(2, figure => {
        figure.closing.received = 50  // Its owner confirmed 40.
        figure.accrue(50, 2_500)
      }),
    ] {
      expect spoiled.breaks("accruals_follow_the_receipts")
    }

    for spoiled in [
      august.changing(1, figure => figure.is_flagged = true),
      august.changing(2, figure => figure.unflag()),
      august.changing(2, figure => figure.unconfirmed = 2_999.99),
      august.changing(2, figure => {
        figure.closing.received = 50
        figure.accrue(50, 2_500)
        figure.unconfirmed = 2_500
      }),
    ] {
      expect spoiled.breaks("unconfirmed_work_is_flagged")
    }
  })
}

fn Figure.unflag(edit self) {
  @is_flagged = false
  @unconfirmed = 0
}

test "the database itself refuses a closing that hides billed work that nobody confirmed" {
  with_office(team => {
    (in_full, in_part) = (team.add_line(design), team.add_line(design, "PO-2"))
    _ = team.invoice("A-1", [
      item(in_full, "2026-07-10", `"percent":100,"amount":5000`),
      item(in_part, "2026-07-10", `"percent":40,"amount":2000,"is_final":true`),
    ])
    _ = team.close("2026-07")

    // These aren't August's, so they change neither flag.
    _ = team.confirm(in_full, "2026-09-10", `"percent":100`)
    _ = team.bill(in_part, "A-2", "2026-09-10", `"percent":60,"amount":3000`)

    august = draft_closing(team)
    for spoiled in [
      august.without(in_full.id),
      august.without(in_part.id),
      august.changing(in_full.id, figure => figure.unflag()),
      august.changing(in_part.id, figure => figure.unflag()),
      august.changing(in_part.id, figure => figure.unconfirmed = 5_000),
    ] {
      expect spoiled.breaks("unconfirmed_work_is_flagged")
    }

    august.commit()
  })
}

test "the database itself refuses to accrue a day too many, or for a line that's final" {
  with_office(team => {
    (service, goods) = (team.add_line(cleaning), team.add_line(chairs, "PO-2"))
    _ = team.confirm(goods, "2026-07-10", `"quantity":6`)
    _ = team.bill(goods, "A-1", "2026-07-10", `"quantity":5,"amount":500,"is_final":true`)
    july = draft_closing(team)
    expect july
      .changing(goods.id, figure => figure.accrue(1, 100))
      .breaks("figures_follow_the_bills")
    expect july
      .changing(service.id, figure => {
        figure.closing.received = 32
        figure.accrue(32, 320)
      })
      .breaks("accruals_follow_the_receipts")
    july.commit()
  })
}

// A rule that refused a right closing would stop the books for good.
test "the database accepts closings at the edges of rounding and of the calendar" {
  with_server(() => {
    team = admin_and_ann()
    _ = admin().post("/books", `{"first_open_month":"0000-12"}`)
    _ = team.add_line(
      cleaning.replace("2026-07-01", "0001-01-01").replace("2026-09-30", "9999-12-31")
    )
    half =
      team.add_line(`{"method":"goods","description":"a","quantity":2,"unit_price":0.005}`, "PO-2")
    _ = team.confirm(half, "0001-01-01", `"quantity":1`)

    // This part's price is a hair under 28671245229.595, so it rounds down.
    huge = team.add_line(
      `{"method":"goods","description":"a","quantity":999999999.999,"unit_price":98.7654}`,
      "PO-3",
    )
    _ = team.confirm(huge, "0001-01-01", `"quantity":290296452.296`)

    expect team.close("0000-12").json_at("closing_accrual") == "0.00"
    expect team.close("0001-01").json_at("closing_accrual") == "28671245229.61"
  })
}

// ## What older builds stored

// What a build that didn't flag billed work stored for a milestone that was billed in full and
// never confirmed, once it had closed January and February.
const unflagged_rows: [Sql] = [
  """
    insert into books values (1, '2026-01');
    insert into purchase_order values (default, 'PO-1', 'Acme', 1);
    insert into line (order_id, description, method, ordered, amount, due_on)
    values (1, 'Design', 'milestone', 100, 5000, '2026-01-31');
    insert into invoice values (default, 'Acme', 'A-1', 'acme', 'a-1', 1);
    insert into invoice_item values (default, 1, 1, '2026-01-31', '2026-01', 5000, 100)
    """,
  """
    with booked as (
      insert into figure values ('2026-01', 1, 1, 0, 0, 0, 5000, 5000, 0, 0, false, 0, 0, 5000, 1)),
    closed as (insert into closed_month values ('2026-01', 1, now(), 1, 0, 0, 0, 0, 5000, 5000, 0, 0))
    update books set first_open_month = '2026-02'
    """,
  """
    with closed as (insert into closed_month values ('2026-02', 1, now(), 0, 0, 0, 0, 0, 0, 0, 0, 0))
    update books set first_open_month = '2026-03'
    """,
]

test "a milestone that an older build left out comes back, and its closed months stay as they were" {
  after_upgrade(before_billed_work_was_flagged, unflagged_rows, () => {
    march = admin().post("/months/2026-03/close", "")
    expect march.json_at("expense") == "0.00" and march.json_at("unconfirmed") == "5000.00"
    expect admin().get("/months/2026-03/figures?is_flagged=true").int_at("items.0.line_id") == 1

    for (month, lines, cost) in [("2026-01", 1, "5000.00"), ("2026-02", 0, "0.00")] {
      totals = json.decode<Totals>(admin().get("/months/{month}").body)
      expect totals.lines == lines and "{totals.expense}" == cost
      expect totals.flagged_lines == 0 and totals.unconfirmed == 0
      expect admin().get("/months/{month}/figures").int_at("items.size") == lines
    }

    expect journal_in(admin().get("/months/2026-01/journal"))
      == "INVOICES credit 5000.00, UNCODED/UNCODED debit 5000.00"
    expect journal_in(admin().get("/months/2026-02/journal")) == ""
    expect json.decode<Listed>(admin().get("/months/2026-01/figures").body).items[0].figure.value
      == Figure {
        opening_accrual: 0,
        cleared: 0,
        accrued: 0,
        invoiced: 5_000,
        expense: 5_000,
        unbilled: 0,
        unconfirmed: 0,
        is_flagged: false,
        closing: Standing { invoiced_to_date: 5_000 },
      }
  })
}

test "an older build's postings keep their text, and its invoice counts once, after a fix" {
  after_upgrade(before_billed_work_was_flagged, unflagged_rows, () => {
    team = admin_and_ann()
    line = TestLine { id: 1, order_id: 1 }
    expect team.fix_vendor(line, "Birch").status() == 200
    expect team.fix_description(line, "Drawings").status() == 200

    january = admin().get("/months/2026-01/postings")
    expect january.text_at("items.0.vendor") == "Acme"
    expect january.text_at("items.0.description") == "Design"
    again = team.bill(line, "A-1", "2026-01-31", `"percent":100,"amount":5000`)
    expect again.text_at("code") == "duplicate_invoice"
  })
}

// What a build without journals stored, once it had closed January with 6 of 10 chairs confirmed.
const uncoded_rows: [Sql] = [
  """
    insert into books values (1, '2026-01');
    insert into purchase_order values (default, 'PO-1', 'Acme', 1);
    insert into line (order_id, description, method, ordered, amount, unit_price)
    values (1, 'Chairs', 'goods', 10, 1000, 100);
    insert into confirmation values (default, 1, 1, '2026-01-31', '2026-01', 6)
    """,
  """
    with booked as (
      insert into figure values ('2026-01', 1, 1, 0, 0, 600, 0, 600, 6, 0, false, 6, 600, 0, 1)),
    closed as (insert into closed_month values ('2026-01', 1, now(), 1, 0, 0, 600, 600, 0, 600, 0, 0))
    update books set first_open_month = '2026-02'
    """,
]

test "a month that an older build closed reads as uncoded, and its accrual is reversed from there" {
  after_upgrade(before_journals, uncoded_rows, () => {
    team = admin_and_ann()
    line = TestLine { id: 1, order_id: 1 }
    expect team.show(line).json_at("coding") == "[]"
    _ = team.recode(line, "6100/OPS 100", is_correction: each(false, true))
    _ = team.bill(line, "A-1", "2026-02-28", `"quantity":6,"amount":600`)
    _ = team.close("2026-02")

    expect admin().get("/months/2026-01/figures").json_at("items.0.closing.accrual") == "600.00"
    expect postings_in(admin().get("/months/2026-01/postings")) == "1 UNCODED/UNCODED 600.00"
    expect postings_in(admin().get("/months/2026-02/postings"))
      == "1 6100/OPS 600.00, 1 UNCODED/UNCODED -600.00"
    expect journal_in(admin().get("/months/2026-01/journal"))
      == "ACCRUALS credit 600.00, UNCODED/UNCODED debit 600.00"
    expect journal_in(admin().get("/months/2026-02/journal"))
      == "6100/OPS debit 600.00, ACCRUALS debit 600.00, INVOICES credit 600.00, "
        + "UNCODED/UNCODED credit 600.00"
  })
}
