import keys
import server/scenarios
import ./office { Team, chairs, coded, journal_in, with_office, yearly_service }

with scenarios, keys.Keys, keys.KeyChecks = office.test_keys()

fn Team.journal(self, month: Str) -> Text { journal_in(@accountant.get("/months/{month}/journal")) }

// Closes the month, and returns its journal.
fn Team.post(self, month: Str) -> Text {
  expect @close(month).status() == 201
  @journal(month)
}

test "a journal accrues to one control account, and takes invoices from the other" {
  with_office("2026-01", team => {
    _ = team.set_control_accounts("2100", "2000")
    line = team.add_line(coded(chairs, "6100/OPS 100"))
    _ = team.confirm(line, "2026-01-31", `"quantity":6`)
    expect team.accountant.get("/months/2026-01/journal").status() == 404
    _ = team.close("2026-01")
    expect team.accountant.get("/months/2026-01/journal").json_at("items")
      == `[{"ledger_account":"2100","cost_centre":"","debit":0.00,"credit":600.00},`
        + `{"ledger_account":"6100","cost_centre":"OPS","debit":600.00,"credit":0.00}]`
    expect team.owner.client.get("/months/2026-01/journal").status() == 403

    _ = team.bill(line, "A-1", "2026-02-28", `"quantity":10,"amount":1040`)
    draft = team.accountant.get("/draft/journal")
    expect team.post("2026-02") == "2000 credit 1040.00, 2100 debit 600.00, 6100/OPS debit 440.00"
    expect team.accountant.get("/months/2026-02/journal").body == draft.body

    sheet = team.accountant.get("/months/2026-02/journal.csv")
    expect sheet.header("content-type") == "text/csv"
    expect sheet.body
      == csv_header
        + "2026-02-28,2000,,0.00,1040.00\r\n"
        + "2026-02-28,2100,,600.00,0.00\r\n"
        + "2026-02-28,6100,OPS,440.00,0.00\r\n"
  })
}

const csv_header: Str = "date,ledger_account,cost_centre,debit,credit\r\n"

test "the CSV has every row of a closed month, or just its header" {
  with_office("2026-01", team => {
    expect team.accountant.get("/months/2026-01/journal.csv").status() == 404
    _ = team.close("2026-01")
    expect team.accountant.get("/months/2026-01/journal.csv").body == csv_header
    expect team.owner.client.get("/months/2026-01/journal.csv").status() == 403

    lines = List.filled_by(60, account => {
      coded(yearly_service, List.filled_by(20, centre => "{account}/{centre} 5").join(", "))
    })

    _ = team.enter_order("PO-1", lines.map(line => line[..]))
    _ = team.close("2026-02")
    sheet = team.accountant.get("/months/2026-02/journal.csv").body
    rows = sheet.lines()
    expect rows.size == 1_202
    for i in 2..rows.size { expect rows[i - 1] < rows[i] }
  })
}

test "a split accrual, its bill and its credit note leave no cent behind" {
  with_office("2026-01", team => {
    work = `{"method":"milestone","description":"Design","amount":100.10,"due_on":"2026-12-31"}`
    line = team.add_line(coded(work, "6200/C 45, 6200/B 45, 6200/A 10"))
    _ = team.confirm(line, "2026-01-31", `"percent":100`)
    expect team.post("2026-01")
      == "6200/A debit 10.01, 6200/B debit 45.04, 6200/C debit 45.05, ACCRUALS credit 100.10"

    _ = team.bill(line, "A-1", "2026-02-28", `"percent":100,"amount":100.05`)
    expect team.post("2026-02")
      == "6200/B credit 0.02, 6200/C credit 0.03, ACCRUALS debit 100.10, INVOICES credit 100.05"

    _ = team.bill(line, "C-1", "2026-03-31", `"percent":-100,"amount":-100.05,"is_final":true`)
    expect team.post("2026-03")
      == "6200/A credit 10.01, 6200/B credit 45.02, 6200/C credit 45.02, INVOICES debit 100.05"
  })
}

test "a recoding moves the accrual, and the invoices too if the last one is a correction" {
  (first, last, moved) =
    each((false, false, "400.00"), (false, true, "610.00"), (true, false, "400.00"))

  with_office("2026-01", team => {
    line = team.add_line(coded(chairs, "6100/OPS 100"))
    _ = team.confirm(line, "2026-01-31", `"quantity":6`)
    _ = team.bill(line, "A-1", "2026-01-31", `"quantity":2,"amount":210`)
    january = "6100/OPS debit 610.00, ACCRUALS credit 400.00, INVOICES credit 210.00"
    expect team.post("2026-01") == january

    for is_correction in [first, last] { _ = team.recode(line, "6100/LAB 100", is_correction) }
    expect team.post("2026-02") == "6100/LAB debit {moved}, 6100/OPS credit {moved}"
    expect team.journal("2026-01") == january
    expect team.post("2026-03") == ""
  })
}

test "an accrual is reversed on the control account that it was posted to" {
  with_office("2026-01", team => {
    line = team.add_line(coded(yearly_service, "6400/HQ 100"))
    expect team.post("2026-01") == "6400/HQ debit 1019.18, ACCRUALS credit 1019.18"
    _ = team.set_control_accounts("2100", "2000")
    expect team.post("2026-02")
      == "2100 credit 1939.73, 6400/HQ debit 920.55, ACCRUALS debit 1019.18"
    _ = team.accountant.put("/lines/{line.id}/final", "")
    expect team.post("2026-03") == "2100 debit 1939.73, 6400/HQ credit 1939.73"
  })
}

test "control accounts that swap are netted, and stay apart from a share on the same account" {
  with_office("2026-01", team => {
    line = team.add_line(coded(chairs, "ACCRUALS/- 50, ACCRUALS-/A 50"))
    _ = team.confirm(line, "2026-01-31", `"quantity":6`)
    _ = team.close("2026-01")
    _ = team.set_control_accounts("INVOICES", "ACCRUALS")
    _ = team.bill(line, "A-1", "2026-02-28", `"quantity":2,"amount":210`)
    expect team.post("2026-02")
      == "ACCRUALS debit 390.00, ACCRUALS/- debit 5.00, ACCRUALS-/A debit 5.00, "
        + "INVOICES credit 400.00"
  })
}

test "two lines that trade places have postings, and no rows" {
  with_office("2026-01", team => {
    first = team.add_line(coded(chairs, "1/A 100"))
    second = team.add_line(coded(chairs, "1/B 100"), "PO-2")
    for line in [first, second] { _ = team.confirm(line, "2026-01-31", `"quantity":6`) }
    _ = team.close("2026-01")
    _ = team.recode(first, "1/B 100")
    _ = team.recode(second, "1/A 100")
    expect team.post("2026-02") == ""
    expect team.accountant.get("/months/2026-02/postings").int_at("items.size") == 4
  })
}

test "a month whose corrections make a row too large says so, and stays open" {
  with_office(team => {
    lines = List.filled_by(10, i => team.add_line(coded(chairs, "1/C{i} 100"), "PO-{i}"))
    for i, line in lines {
      line.store_bill(0, 10_000_000_000_000_000, if i < 5 { "2026-07" } else { "2026-08" })
    }

    for month in ["2026-07", "2026-08"] { _ = team.close(month) }
    for line in lines { _ = team.recode(line, "1/ALL 100", is_correction: true) }
    for reply in [team.accountant.get("/draft/journal"), team.close("2026-09")] {
      expect reply.status() == 409 and reply.text_at("code") == "totals_too_large"
    }

    _ = team.recode(lines[0], "1/ALL 100")
    expect team.post("2026-09").starts_with("1/ALL debit 90000000000000000.00, 1/C1 credit")
  })
}
