import keys
import server/scenarios
import ./office { chairs, design, with_office }

with scenarios, keys.Keys, keys.KeyChecks = office.test_keys()

test "a final invoice clears the whole estimate, from its own month on" {
  with_office(team => {
    line = team.add_line(chairs)
    _ = team.confirm(line, "2026-07-20", `"quantity":6`)
    _ = team.bill(line, "A-1", "2026-08-02", `"quantity":5,"amount":520,"is_final":true`)
    expect team.show(line).text_at("final_month") == "2026-08"
    expect team.close("2026-07").json_at("expense") == "600.00"
    expect team.show(line).json_at("expense") == "520.00"

    august = team.close("2026-08")
    expect august.json_at("cleared") == "600.00" and august.json_at("expense") == "-80.00"

    // A bill for freight that comes after all is an expense, and doesn't bring the accrual back.
    _ = team.bill(line, "A-2", "2026-08-02", `"quantity":0,"amount":25`)
    expect team.close("2026-09").json_at("expense") == "25.00"
  })
}

test "an accountant releases an accrual that will never be billed, and can take that back" {
  with_office(team => {
    line = team.add_line(design)
    path = "/lines/{line.id}/final"
    _ = team.confirm(line, "2026-07-20", `"percent":10`)
    _ = team.close("2026-07")
    expect team.owner.client.put(path, "").status() == 403
    expect team.accountant.put("/lines/99/final", "").status() == 404
    expect team.accountant.put(path, "").json_at("open_accrual") == "0.00"

    august = team.close("2026-08")
    expect august.json_at("expense") == "-500.00" and august.int_at("flagged_lines") == 0
    expect team.accountant.put(path, "").text_at("final_month") == "2026-08"

    expect team.accountant.delete(path).json_at("is_fully_invoiced") == "false"
    september = team.close("2026-09")
    expect september.json_at("expense") == "500.00" and september.int_at("flagged_lines") == 1
    expect team.accountant.get("/months/2026-08").body == august.body
  })
}
