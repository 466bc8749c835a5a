import keys
import server/scenarios
import ./model
import ./office { Team, TestLine, chairs, goods_at_ten, rows_in, with_office, yearly_service }

with scenarios, keys.Keys, keys.KeyChecks = office.test_keys()

const path: Str = "/reports/stale-accruals"

test "an accrual is stale after three more closings, until an invoice clears its oldest part" {
  with_office(team => {
    line = team.add_line(chairs)
    _ = team.confirm(line, "2026-07-20", `"quantity":4`)
    _ = team.confirm(line, "2026-09-20", `"quantity":10`)
    for month in ["2026-07", "2026-08", "2026-09"] { _ = team.close(month) }
    expect team.accountant.get(path).int_at("items.size") == 0

    _ = team.close("2026-10")
    report = team.accountant.get(path)
    expect report.text_at("items.0.since") == "2026-07"
    expect report.json_at("items.0.stale") == "400.00"
    expect report.json_at("items.0.open_accrual") == "1000.00"
    expect team.owner.client.get(path).status() == 403

    _ = team.bill(line, "A-1", "2026-07-20", `"quantity":3,"amount":999`)
    expect team.accountant.get(path).json_at("items.0.stale") == "100.00"
    _ = team.bill(line, "A-2", "2026-07-20", `"quantity":1,"amount":100`)
    expect team.accountant.get(path).int_at("items.size") == 0
    expect team.accountant.get("{path}?months=1").text_at("items.0.since") == "2026-09"

    _ = team.accountant.put("/lines/{line.id}/final", "")
    expect team.accountant.get("{path}?months=0").int_at("items.size") == 0
  })
}

test "an accrual that was taken back and booked again starts a new age" {
  with_office(team => {
    line = team.add_line(chairs)
    for (month, quantity) in [("2026-07", 5), ("2026-08", 0), ("2026-09", 5), ("2026-10", 5)] {
      _ = team.confirm(line, "{month}-20", "\"quantity\":{quantity}")
      _ = team.close(month)
    }

    expect team.accountant.get(path).int_at("items.size") == 0
    expect team.accountant.get("{path}?months=1").text_at("items.0.since") == "2026-09"
  })
}

test "what a credit note brings back isn't as old as the part that was never billed" {
  with_office(team => {
    line = team.add_line(chairs)
    _ = team.confirm(line, "2026-07-20", `"quantity":10`)
    _ = team.bill(line, "A-1", "2026-07-20", `"quantity":6,"amount":600`)
    for month in ["2026-07", "2026-08", "2026-09"] { _ = team.close(month) }
    _ = team.bill(line, "C-1", "2026-07-20", `"quantity":-6,"amount":-600`)
    _ = team.close("2026-10")

    report = team.accountant.get(path)
    expect report.json_at("items.0.open_accrual") == "1000.00"
    expect report.json_at("items.0.stale") == "400.00"
  })
}

// Returns the report with a row for each line, which has its `since`, `open_accrual` and `stale`.
fn Team.stale_rows(self, months: Int = 3) -> List<Text> {
  rows_in(@accountant.get("{path}?months={months}"), ["since", "open_accrual", "stale"])
}

test "the report's pages skip a line that's been billed, and it looks back up to 1,200 months" {
  with_office("2026-01", team => {
    lines = List.filled_by(4, i => team.add_line(goods_at_ten, "PO-{i}"))
    for i, line in lines {
      _ = team.confirm(line, "2026-01-31", "\"quantity\":{10 * i + 10}")
    }

    for month in 1..=4 { _ = team.close("2026-0{month}") }
    _ = team.bill(lines[1], "A-1", "2026-01-31", `"quantity":20,"amount":200`)

    expect team.pages("{path}?limit=2").map(page => rows_in(page, ["line_id", "stale"]).join(", "))
      == ["1 100.00, 3 300.00", "4 400.00"]
    for months in [4, 1_200] { expect team.stale_rows(months).is_empty() }
    for months in [-1, 1_201] {
      expect team.accountant.get("{path}?months={months}").status() == 400
    }
  })
}

const january = 12 * 2026

fn Team.bill_whole_month(self, line: TestLine, month: Int) {
  (name, days) = (model.month_text(month), model.days_in(month))
  expect @bill(line, name, "{name}-{days}", "\"days\":{days},\"amount\":1000").status() == 201
}

test "a month's bill that never came goes stale, though the later ones did come" {
  with_office("2026-01", team => {
    line = team.add_line(yearly_service)
    for month in january..january + 6 {
      if month > january { team.bill_whole_month(line, month) }
      _ = team.close(model.month_text(month))
    }

    expect team.stale_rows() == ["2026-01 1019.18 1019.18"]
    team.bill_whole_month(line, january)
    expect team.stale_rows().is_empty()
  })
}

test "a service that's always billed just after the closing doesn't go stale" {
  with_office("2026-01", team => {
    line = team.add_line(yearly_service)
    for month in january..january + 6 {
      _ = team.close(model.month_text(month))
      if month < january + 5 { team.bill_whole_month(line, month) }
    }

    expect team.stale_rows().is_empty()
    expect team.stale_rows(months: 0) == ["2026-06 986.30 986.30"]
  })
}

test "a bill that's dated just after its delivery's month doesn't age a later delivery" {
  with_office("2026-01", team => {
    line = team.add_line(`{"method":"goods","description":"a","quantity":100,"unit_price":10}`)
    _ = team.confirm(line, "2026-01-31", `"quantity":10`)
    _ = team.close("2026-01")
    _ = team.bill(line, "A-1", "2026-02-02", `"quantity":10,"amount":100`)
    _ = team.close("2026-02")
    _ = team.confirm(line, "2026-03-31", `"quantity":25`)
    for month in ["2026-03", "2026-04"] { _ = team.close(month) }

    expect team.stale_rows().is_empty()
    expect team.stale_rows(months: 1) == ["2026-03 150.00 150.00"]
  })
}

test "a later bill doesn't hide a missing one, before or after its own month closes" {
  with_office("2026-01", team => {
    line = team.add_line(yearly_service)
    for month in ["2026-01", "2026-02"] { _ = team.close(month) }
    for month in [january + 1, january + 2] { team.bill_whole_month(line, month) }
    expect team.stale_rows(months: 0) == ["2026-01 1019.18 1019.18"]

    _ = team.close("2026-03")
    expect team.stale_rows(months: 2) == ["2026-01 1019.18 1019.18"]
  })
}

test "an open month's documents count only toward whether the line is fully invoiced" {
  with_office(team => {
    line = team.add_line(chairs)
    _ = team.confirm(line, "2026-07-20", `"quantity":6`)
    _ = team.close("2026-07")
    _ = team.bill(line, "A-1", "2026-07-20", `"quantity":2,"amount":200`)
    _ = team.bill(line, "C-1", "2026-08-20", `"quantity":-2,"amount":-200`)
    expect team.stale_rows(months: 0) == ["2026-07 400.00 400.00"]

    _ = team.bill(line, "A-2", "2026-08-20", `"quantity":10,"amount":1000`)
    expect team.stale_rows(months: 0).is_empty()

    // The closed months' bills now come to less than nothing.
    _ = team.bill(line, "C-2", "2026-07-20", `"quantity":-5,"amount":-500`)
    expect team.stale_rows(months: 0) == ["2026-07 600.00 600.00"]
  })
}

test "a missing bill goes stale, though each later month is billed before the last one closes" {
  with_office("2026-01", team => {
    line = team.add_line(yearly_service.replace("12000", "3650"))
    for month in january..january + 7 {
      (next, days) = (model.month_text(month + 1), model.days_in(month + 1))
      _ = team.bill(line, next, "{next}-{days}", "\"days\":{days},\"amount\":{10 * days}")
      _ = team.close(model.month_text(month))
      expect team.stale_rows() == if month < january + 3 { [] } else { ["2026-01 310.00 310.00"] }
      if month == january + 5 { expect team.show(line).json_at("open_accrual") == "0.00" }
    }

    _ = team.bill(line, "2026-01", "2026-01-31", `"days":31,"amount":310`)
    expect team.stale_rows().is_empty()
  })
}

test "a quantity waits even while it's worth under a cent, but not while its line is left out" {
  with_office(team => {
    pins = `{"method":"goods","description":"Pins","quantity":10000,"unit_price":0.001}`
    (kept, left_out) = (team.add_line(pins), team.add_line(pins, "PO-2"))
    for line in [kept, left_out] { _ = team.confirm(line, "2026-07-20", `"quantity":4`) }
    _ = team.close("2026-07")
    _ = team.accountant.put("/lines/{left_out.id}/final", "")
    expect team.close("2026-08").int_at("lines") == 1

    _ = team.accountant.delete("/lines/{left_out.id}/final")
    for line in [kept, left_out] { _ = team.confirm(line, "2026-09-20", `"quantity":10000`) }
    _ = team.close("2026-09")
    expect team.stale_rows(months: 0) == ["2026-07 10.00 10.00", "2026-09 10.00 10.00"]
  })
}

type Crates = Int where 0 <= it <= 3

// There are only five, so some bills never come. Below zero, a bill comes that many months early.
type Closings = Int where -2 <= it <= 6

// What really came in a month, and how many closings its bill missed.
data Truth { crates: Crates, billed_after: Closings }

// This starts from what happened, and knows nothing of how the report works it out. A crate and a
// day of the service each cost 10.
test "the report has just the deliveries whose own bills are overdue" (truths: [Truth; 5]) {
  set_time_limit(120s)
  with_office("2026-01", team => {
    goods = team.add_line(`{"method":"goods","description":"a","quantity":15,"unit_price":10}`)
    service = team.add_line(yearly_service.replace("12000", "3650"), "PO-2")
    crates = truths.map(truth => Int(truth.crates))
    days = List.filled_by(truths.size, i => model.days_in(january + i))
    for closed in 0..=truths.size {
      for i, truth in truths {
        if max(i + truth.billed_after, 0) == closed {
          team.bill_both(goods, service, january + i, truth.crates)
        }
      }

      missing = List.filled_by(closed, i => i).filter(i => i + truths[i].billed_after > closed)
      for months in [0, 1, 3] {
        expect team.stale_rows(months)
          == [crates, days].filter_map(sizes => overdue_row(sizes, missing, closed - months))
      }

      if closed == truths.size { break }
      month = model.month_text(january + closed)
      _ = team.confirm(goods, "{month}-20", "\"quantity\":{crates[..closed + 1].sum()}")
      expect team.close(month).status() == 201
    }
  })
}

fn Team.bill_both(self, goods: TestLine, service: TestLine, month: Int, crates: Int) {
  day = "{model.month_text(month)}-20"
  expect @bill(goods, day, day, "\"quantity\":{crates},\"amount\":7").status() == 201
  @bill_whole_month(service, month)
}

// Returns a line's row, given what came in each month, the months whose bills are missing, and the
// first month that's too recent to be stale.
fn overdue_row(sizes: [Int], missing: [Int], first_recent: Int) -> Text? {
  overdue = missing.filter(i => i < first_recent and sizes[i] > 0)
  since = model.month_text(january + try overdue.first())
  "{since} {10 * missing.sum(i => sizes[i])}.00 {10 * overdue.sum(i => sizes[i])}.00"
}
