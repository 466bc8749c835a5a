import keys
import server/scenarios
import ./office { chairs, coded, postings_in, with_office }

with scenarios, keys.Keys, keys.KeyChecks = office.test_keys()

test "a correction moves a finished line's invoices, and the line stays out of the figures" {
  with_office("2026-01", team => {
    line = team.add_line(chairs)
    _ = team.bill(line, "A-1", "2026-01-31", `"quantity":10,"amount":1000`)
    expect team.accountant.get("/months/2026-01/postings").status() == 404
    for month in ["2026-01", "2026-02"] { _ = team.close(month) }
    _ = team.recode(line, "6100/OPS 60, 6300/LAB 40", is_correction: true)
    expect team.close("2026-03").int_at("lines") == 0
    expect team.accountant.get("/months/2026-03/figures").json_at("items") == "[]"
    _ = team.close("2026-04")

    expect team.accountant.get("/months/2026-01/postings").json_at("items")
      == `[{"ledger_account":"UNCODED","cost_centre":"UNCODED","amount":1000.00,"line_id":1,`
        + `"reference":"PO-1","vendor":"Acme","description":"Chairs"}]`
    for (path, listed) in [
      ("2026-02/postings", ""),
      ("2026-03/postings", "1 6100/OPS 600.00, 1 6300/LAB 400.00, 1 UNCODED/UNCODED -1000.00"),
      ("2026-03/postings?cost_centre=LAB", "1 6300/LAB 400.00"),
      ("2026-03/postings?ledger_account=6100&cost_centre=", "1 6100/OPS 600.00"),
      ("2026-03/postings?ledger_account=6100&cost_centre=LAB", ""),
      ("2026-04/postings", ""),
    ] {
      expect postings_in(team.accountant.get("/months/{path}")) == listed
    }

    expect team.accountant.get("/months/2026-03/postings?cost_centre=lab").status() == 400
    expect team.owner.client.get("/months/2026-03/postings").status() == 403
  })
}

test "a correction takes invoices back from each earlier coding, and leaves a later month's alone" {
  with_office("2026-01", team => {
    line = team.add_line(coded(chairs, "1/A 100"))
    for month in ["01", "02", "03", "04"] {
      _ = team.bill(line, month, "2026-{month}-15", `"quantity":1,"amount":100.01`)
    }

    _ = team.close("2026-01")
    _ = team.recode(line, "1/B 100")
    _ = team.close("2026-02")
    _ = team.recode(line, "1/D 50, 1/C 50", is_correction: true)
    for month in ["2026-03", "2026-04"] { _ = team.close(month) }

    expect postings_in(team.accountant.get("/months/2026-03/postings"))
      == "1 1/A -100.01, 1 1/B -100.01, 1 1/C 150.01, 1 1/D 150.02"
    expect postings_in(team.accountant.get("/months/2026-04/postings"))
      == "1 1/C 50.00, 1 1/D 50.01"
  })
}
