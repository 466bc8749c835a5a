import keys
import server/scenarios
import ./office { Team, chairs, cleaning, design, goods_at_ten, rows_in, with_office }

with scenarios, keys.Keys, keys.KeyChecks = office.test_keys()

test "the draft shows what the closing then books" {
  with_office(team => {
    _ = team.enter_order("PO-1", [chairs, cleaning, design])
    _ = team.close("2026-07")
    (totals, listed) = (team.accountant.get("/draft"), team.accountant.get("/draft/figures"))
    expect totals.text_at("month") == "2026-08" and totals.json_at("expense") == "310.00"
    expect team.accountant.get("/draft/figures?is_flagged=true").int_at("items.size") == 1

    expect team.close("2026-08").body.starts_with(totals.body.trim_suffix("}"))
    expect team.accountant.get("/months/2026-08/figures").body == listed.body
  })
}

// Returns the ids of the lines on each page.
fn Team.lines_by_page(self, path: Str) -> List<Text> {
  @pages(path).map(page => rows_in(page, ["line_id"]).join(" "))
}

test "flagged lines and the others are on the same pages, in the draft and once it's closed" {
  with_office("2026-01", team => {
    (due, not_due) =
      (design.replace("2026-08-15", "2026-01-31"), design.replace("2026-08-15", "2026-02-01"))
    lines: List<Text> = [due, goods_at_ten, due, not_due]
    added = List.filled_by(lines.size, i => team.add_line(lines[i], "PO-{i}"))
    _ = team.confirm(added[2], "2026-01-31", `"percent":100`)

    for path in ["/draft", "/months/2026-01"] {
      if path != "/draft" { expect team.close("2026-01").status() == 201 }
      expect team.lines_by_page("{path}/figures?is_flagged=false&limit=2") == ["2 3", "4"]
      expect team.lines_by_page("{path}/figures?is_flagged=true&limit=2") == ["1"]
    }
  })
}

test "the draft's pages and the closing reach every line, across batches" {
  set_time_limit(120s)
  with_office(team => {
    _ = team.enter_order("PO-1", [design])
    _ = team.enter_order("PO-2", List.filled(1_000, cleaning))
    _ = team.enter_order("PO-3", [design, design])
    expect team.close("2026-07").int_at("lines") == 1_003

    first = team.accountant.get("/draft/figures?is_flagged=true&limit=2")
    expect first.int_at("items.size") == 2 and first.int_at("items.1.line_id") == 1_002
    rest = team.accountant.get("/draft/figures?is_flagged=true&after={first.text_at("next")}")
    expect rest.int_at("items.size") == 1 and rest.int_at("items.0.line_id") == 1_003
    expect team.accountant.get("/draft").json_at("expense") == "310000.00"
  })
}
