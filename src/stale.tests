import keys
import server/scenarios
import ./office { chairs, with_office }

with scenarios, keys.Keys, keys.KeyChecks = office.test_keys()

const path: Str = "/reports/stale-accruals"

test "an accrual is stale after three more closings, until an invoice clears its oldest part" {
  with_office(team => {
    line = team.add_line(chairs)
    _ = team.confirm(line, "2026-07-20", `"quantity":4`)
    _ = team.confirm(line, "2026-09-20", `"quantity":10`)
    for month in ["2026-07", "2026-08", "2026-09"] { _ = team.close(month) }
    expect team.accountant.get(path).int_at("items.size") == 0

    _ = team.close("2026-10")
    report = team.accountant.get(path)
    expect report.text_at("items.0.since") == "2026-07"
    expect report.json_at("items.0.stale") == "400.00"
    expect report.json_at("items.0.open_accrual") == "1000.00"
    expect team.owner.client.get(path).status() == 403

    _ = team.bill(line, "A-1", "2026-07-20", `"quantity":3,"amount":999`)
    expect team.accountant.get(path).json_at("items.0.stale") == "100.00"
    _ = team.bill(line, "A-2", "2026-07-20", `"quantity":1,"amount":100`)
    expect team.accountant.get(path).int_at("items.size") == 0
    expect team.accountant.get("{path}?months=1").text_at("items.0.since") == "2026-09"

    _ = team.accountant.put("/lines/{line.id}/final", "")
    expect team.accountant.get("{path}?months=0").int_at("items.size") == 0
  })
}

test "an accrual that was taken back and booked again starts a new age" {
  with_office(team => {
    line = team.add_line(chairs)
    for (month, quantity) in [("2026-07", 5), ("2026-08", 0), ("2026-09", 5), ("2026-10", 5)] {
      _ = team.confirm(line, "{month}-20", "\"quantity\":{quantity}")
      _ = team.close(month)
    }

    expect team.accountant.get(path).int_at("items.size") == 0
    expect team.accountant.get("{path}?months=1").text_at("items.0.since") == "2026-09"
  })
}

test "what a credit note brings back isn't as old as the part that was never billed" {
  with_office(team => {
    line = team.add_line(chairs)
    _ = team.confirm(line, "2026-07-20", `"quantity":10`)
    _ = team.bill(line, "A-1", "2026-07-20", `"quantity":6,"amount":600`)
    for month in ["2026-07", "2026-08", "2026-09"] { _ = team.close(month) }
    _ = team.bill(line, "C-1", "2026-07-20", `"quantity":-6,"amount":-600`)
    _ = team.close("2026-10")

    report = team.accountant.get(path)
    expect report.json_at("items.0.open_accrual") == "1000.00"
    expect report.json_at("items.0.stale") == "400.00"
  })
}
