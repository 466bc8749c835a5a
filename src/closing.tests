import keys
import time
import server/scenarios { move_clock }
import ./office {
  Team, admin, admin_and_ann, chairs, cleaning, design, rows_in, with_office, with_server,
}

with scenarios, keys.Keys, keys.KeyChecks = office.test_keys()

test "a closing accrues each line by its own method, and flags unconfirmed milestone work" {
  with_office(team => {
    (goods, _, milestone) =
      (team.add_line(chairs), team.add_line(cleaning, "PO-2"), team.add_line(design, "PO-3"))
    _ = team.confirm(goods, "2026-07-20", `"quantity":6`)
    _ = team.confirm(goods, "2026-08-01", `"quantity":10`)
    july = team.close("2026-07")
    expect july.json_at("expense") == "910.00" and july.int_at("flagged_lines") == 0

    august = team.close("2026-08")
    expect august.json_at("accrued") == "710.00" and august.json_at("unconfirmed") == "5000.00"
    flagged = team.accountant.get("/months/2026-08/figures?is_flagged=true")
    expect flagged.int_at("items.size") == 1 and flagged.int_at("items.0.line_id") == milestone.id
    expect flagged.json_at("items.0.closing.accrual") == "0.00"

    _ = team.confirm(milestone, "2026-09-10", `"percent":40`)
    september = team.close("2026-09")
    expect september.json_at("accrued") == "2300.00"
      and september.json_at("unconfirmed") == "3000.00"
    expect september.json_at("closing_accrual") == "3920.00"
    expect team.accountant.get("/months").json_at("items.2") == september.body
  })
}

const due_in_january: Str =
  `{"method":"milestone","description":"Design","amount":5000,"due_on":"2026-01-31"}`

// Closes the month, and returns a row for each of its lines.
fn Team.close_and_list(self, month: Str) -> List<Text> {
  expect @close(month).status() == 201
  fields = ["line_id", "expense", "closing.accrual", "is_flagged", "unconfirmed"]
  rows_in(@accountant.get("/months/{month}/figures"), fields)
}

test "a milestone that's billed in full is flagged until its owner confirms it" {
  with_office("2026-01", team => {
    line = team.add_line(due_in_january)
    _ = team.bill(line, "A-1", "2026-01-31", `"percent":100,"amount":5000`)
    expect team.close_and_list("2026-01") == ["1 5000.00 0.00 true 5000.00"]

    _ = team.confirm(line, "2026-02-28", `"percent":60`)
    expect team.accountant.get("/draft/figures?is_flagged=true").int_at("items.size") == 1
    expect team.close_and_list("2026-02") == ["1 0.00 0.00 true 2000.00"]

    _ = team.confirm(line, "2026-03-31", `"percent":100`)
    expect team.close_and_list("2026-03").is_empty()
  })
}

test "a final mark excuses only the work that was never billed" {
  with_office("2026-01", team => {
    (billed, canceled) = (team.add_line(due_in_january), team.add_line(due_in_january, "PO-2"))
    _ = team.confirm(billed, "2026-01-31", `"percent":20`)
    _ = team.bill(billed, "A-1", "2026-01-31", `"percent":40,"amount":2000,"is_final":true`)
    _ = team.accountant.put("/lines/{canceled.id}/final", "")
    expect team.close_and_list("2026-01") == ["1 2000.00 0.00 true 1000.00"]
    expect team.close_and_list("2026-02") == ["1 0.00 0.00 true 1000.00"]
  })
}

test "a milestone that's billed before it's due comes back when it is, for its price at most" {
  with_office("2025-11", team => {
    line = team.add_line(due_in_january)
    _ = team.bill(line, "A-1", "2025-11-30", `"percent":120,"amount":6000,"is_final":true`)
    expect team.close_and_list("2025-11") == ["1 6000.00 0.00 false 0.00"]
    expect team.close_and_list("2025-12").is_empty()
    expect team.close_and_list("2026-01") == ["1 0.00 0.00 true 5000.00"]
  })
}

test "late documents land in the first open month, and the closed one stays as it was" {
  with_office(team => {
    line = team.add_line(chairs)
    _ = team.confirm(line, "2026-07-20", `"quantity":6`)
    july = team.close("2026-07").body
    july_figures = team.accountant.get("/months/2026-07/figures").body

    expect team.confirm(line, "2026-07-30", `"quantity":8`).text_at("month") == "2026-08"
    late = team.bill(line, "A-1", "2026-07-20", `"quantity":4,"amount":440`)
    expect late.text_at("items.0.month") == "2026-08"
    expect team.show(line).json_at("open_accrual") == "200.00"
    _ = team.add_line(cleaning, "PO-2")

    august = team.close("2026-08")
    expect august.json_at("cleared") == "400.00" and august.json_at("accrued") == "820.00"
    expect august.json_at("expense") == "860.00"
    expect team.accountant.get("/months/2026-07").body == july
    expect team.accountant.get("/months/2026-07/figures").body == july_figures
  })
}

test "a fully invoiced line's expense equals its invoices, and it then leaves the closings" {
  with_office(team => {
    line = team.add_line(cleaning)
    _ = team.bill(line, "A-1", "2026-08-31", `"days":62,"amount":600.01`)
    expect team.close("2026-07").json_at("expense") == "310.00"
    expect team.close("2026-08").json_at("expense") == "290.01"
    expect team.close("2026-09").json_at("expense") == "300.00"

    _ = team.bill(line, "A-2", "2026-09-30", `"days":30,"amount":280`)
    expect team.show(line).json_at("expense") == "880.01"
    expect team.close("2026-10").json_at("expense") == "-20.00"
    expect team.close("2026-11").int_at("lines") == 0

    _ = team.bill(line, "C-1", "2026-09-30", `"days":0,"amount":-30`)
    expect team.close("2026-12").json_at("expense") == "-30.00"
    expect team.owner.client.get("/lines/{line.id}/figures").int_at("items.size") == 5
  })
}

test "months close once, in order, and only after they've ended" {
  with_office(team => {
    expect team.owner.client.post("/months/2026-07/close", "").status() == 403
    expect team.close("2026-08").text_at("code") == "earlier_month_open"
    expect team.accountant.get("/months/2026-07").status() == 404
    for month in [
      "2026-07", "2026-08", "2026-09", "2026-10", "2026-11", "2026-12", "2027-01", "2027-02",
    ] {
      expect team.close(month).status() == 201
      expect team.close(month).text_at("code") == "already_closed"
    }

    expect team.close("2027-03").text_at("code") == "month_not_ended"
  })
}

test "a month ends, and the next one's dates are accepted, at midnight in UTC+14" {
  with_server(() => {
    team = admin_and_ann()
    _ = admin().post("/books", `{"first_open_month":"2027-03"}`)
    line = team.add_line(chairs)
    midnight = time.parse("2027-03-31T10:00:00Z") else panic("that's a time")

    move_clock(midnight - 1m - Clock.now())
    expect team.close("2027-03").text_at("code") == "month_not_ended"
    expect team.confirm(line, "2027-04-01", `"quantity":1`).status() == 400

    move_clock(1m)
    expect team.confirm(line, "2027-04-01", `"quantity":1`).text_at("month") == "2027-04"
    expect team.close("2027-03").json_at("expense") == "0.00"
  })
}

test "a month that's too large to add up says so, and stays open" {
  with_office(team => {
    for i in 0..10 {
      team.add_line(chairs, "PO-{i}").store_bill(0, 10_000_000_000_000_000)
    }

    for reply in [team.accountant.get("/draft"), team.close("2026-07")] {
      expect reply.status() == 409 and reply.text_at("code") == "totals_too_large"
    }

    expect team.accountant.get("/draft/figures").int_at("items.size") == 10
    expect team.accountant.get("/books").text_at("first_open_month") == "2026-07"
  })
}
