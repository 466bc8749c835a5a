import keys
import server/scenarios
import ./office { chairs, cleaning, design, with_office }

with scenarios, keys.Keys, keys.KeyChecks = office.test_keys()

test "the draft shows what the closing then books" {
  with_office(team => {
    _ = team.enter_order("PO-1", [chairs, cleaning, design])
    _ = team.close("2026-07")
    (totals, listed) = (team.accountant.get("/draft"), team.accountant.get("/draft/figures"))
    expect totals.text_at("month") == "2026-08" and totals.json_at("expense") == "310.00"
    expect team.accountant.get("/draft/figures?is_flagged=true").int_at("items.size") == 1

    expect team.close("2026-08").body.starts_with(totals.body.trim_suffix("}"))
    expect team.accountant.get("/months/2026-08/figures").body == listed.body
  })
}

test "the draft's pages and the closing reach every line, across batches" {
  set_time_limit(120s)
  with_office(team => {
    _ = team.enter_order("PO-1", [design])
    _ = team.enter_order("PO-2", List.filled(1_000, cleaning))
    _ = team.enter_order("PO-3", [design, design])
    expect team.close("2026-07").int_at("lines") == 1_003

    first = team.accountant.get("/draft/figures?is_flagged=true&limit=2")
    expect first.int_at("items.size") == 2 and first.int_at("items.1.line_id") == 1_002
    rest = team.accountant.get("/draft/figures?is_flagged=true&after={first.text_at("next")}")
    expect rest.int_at("items.size") == 1 and rest.int_at("items.0.line_id") == 1_003
    expect team.accountant.get("/draft").json_at("expense") == "310000.00"
  })
}
