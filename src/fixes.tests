// Tests of fixing an order's vendor and a line's description.
import json
import keys
import tasks
import server/scenarios { Reply }
import ./office { Team, TestLine, admin, chairs, coded, is_duplicate, rows_in, with_office }

with scenarios, keys.Keys, keys.KeyChecks = office.test_keys()

const desks = TestLine { id: 1, order_id: 1 }
const misspelled = TestLine { id: 2, order_id: 2 }

// Returns a line of 10 goods at 100.
fn goods_called(description: Str) -> Text {
  coded(chairs.replace("Chairs", description), "6100/OPS 100")
}

fn with_two_orders(scene: fn(Team)) {
  with_office("2026-01", team => {
    expect team.add_line(goods_called("Desks"), "PO-1", "Acme Ltd") == desks
    expect team.add_line(goods_called("Chiars"), "PO-2", "Acme Ldt") == misspelled
    scene(team)
  })
}

fn Team.both_orders(self) -> List<Text> { [1, 2].map(id => @accountant.get("/orders/{id}").body) }

test "a description is kept as it's given, even on a finished line, and nothing else changes" {
  with_two_orders(team => {
    _ = team.bill_each("B-1", [misspelled], 10)
    for month in ["2026-01", "2026-02"] { _ = team.close(month) }
    (orders, line) = (team.both_orders(), team.show(misspelled).body)
    for text in ["Chiars", " CHAIRS\t", "it's \"e\u{301}\"", "𝄞".repeat(200), "Chiars"] {
      reply = team.fix_description(misspelled, text)
      expect reply.status() == 200 and reply.body == line.replace(`"Chiars"`, json.quote(text))
      expect team.both_orders() == orders.map(order => order.replace(`"Chiars"`, json.quote(text)))
    }

    expect Team { ..team, accountant: admin() }.fix_description(desks, "Tables").status() == 200
  })
}

test "a description that's refused changes nothing" {
  with_two_orders(team => {
    orders = team.both_orders()
    for text in ["", " ", "x".repeat(201), "a\u{0}b"] {
      expect team.fix_description(misspelled, text).status() == 400
    }

    for body in [
      `{}`,
      `{"description":null}`,
      `{"description":7}`,
      `{"description":"a","amount":1}`,
    ] {
      expect team.accountant.put("/lines/2/description", body).status() == 400
    }

    expect team.fix_description(TestLine { id: 99, order_id: 2 }, "Chairs").status() == 404
    expect team.owner.client.put("/lines/2/description", `{"description":"Chairs"}`).status() == 403
    expect team.both_orders() == orders
  })
}

test "a vendor is kept as it's given, even on a finished order, and nothing else changes" {
  with_two_orders(team => {
    _ = team.bill_each("B-1", [misspelled], 10)
    for month in ["2026-01", "2026-02"] { _ = team.close(month) }
    orders = team.both_orders()
    for text in ["Acme Ldt", " ACME\t", "it's \"e\u{301}\"", "𝄞".repeat(100), "Acme Ldt"] {
      reply = team.fix_vendor(misspelled, text)
      expect reply.status() == 200
      expect reply.body == orders[1].replace(`"Acme Ldt"`, json.quote(text))
      expect team.both_orders() == [orders[0], reply.body]
    }

    expect Team { ..team, accountant: admin() }.fix_vendor(desks, "Birch").status() == 200
  })
}

test "a vendor that's refused changes nothing" {
  with_two_orders(team => {
    orders = team.both_orders()
    for text in ["", " ", "x".repeat(101), "a\u{0}b"] {
      expect team.fix_vendor(misspelled, text).status() == 400
    }

    for body in [`{}`, `{"vendor":null}`, `{"vendor":7}`, `{"vendor":"a","reference":"PO-9"}`] {
      expect team.accountant.put("/orders/2/vendor", body).status() == 400
    }

    expect team.fix_vendor(TestLine { id: 2, order_id: 99 }, "Acme Ltd").status() == 404
    expect team.owner.client.put("/orders/2/vendor", `{"vendor":"Acme Ltd"}`).status() == 403
    expect team.both_orders() == orders
  })
}

// ## Invoices

test "one invoice can cover both orders once the vendor is fixed" {
  with_two_orders(team => {
    expect team.bill_each("A-1", [desks, misspelled], 2).status() == 400
    expect team.fix_vendor(misspelled, "Acme Ltd").text_at("vendor") == "Acme Ltd"
    expect team.accountant.get("/orders").text_at("items.1.vendor") == "Acme Ltd"
    expect team.owner.client.get("/orders/2").text_at("vendor") == "Acme Ltd"
    expect team.bill_each("A-1", [desks, misspelled], 2).status() == 201
    expect team.accountant.get("/draft").json_at("invoiced") == "400.00"
  })
}

test "other orders with the old name keep it" {
  with_two_orders(team => {
    for _ in 0..2 {
      expect team.fix_vendor(misspelled, "Acme Ltd").status() == 200
    }

    expect team.fix_vendor(desks, "Birch").status() == 200
    expect team.accountant.get("/orders/2").text_at("vendor") == "Acme Ltd"
    expect team.bill_each("A-1", [desks, misspelled], 2).status() == 400
  })
}

test "an invoice keeps its vendor and still counts, and a later one is in the new name" {
  with_two_orders(team => {
    invoice = team.bill_each("B-1", [misspelled], 10)
    _ = team.fix_vendor(misspelled, "Birch")
    expect invoice.text_at("vendor") == "Acme Ldt"
    expect team.accountant.get("/invoices/{invoice.int_at("id")}").body == invoice.body
    expect team.bill_each("B-2", [misspelled], -2).text_at("vendor") == "Birch"
    line = team.show(misspelled)
    expect line.json_at("billed") == "8.000" and line.json_at("invoiced") == "800.00"
  })
}

test "an order can't be billed with a number that its new vendor has used" {
  with_two_orders(team => {
    _ = team.bill_each("A-7", [desks], 2)
    expect team.fix_vendor(misspelled, "ACME LTD").text_at("vendor") == "ACME LTD"
    expect is_duplicate(team.bill_each("A-7", [misspelled], 3))
    expect team.bill_each("A-8", [misspelled], 3).status() == 201
  })
}

test "an invoice isn't counted again after its order's vendor is fixed, in either name" {
  with_two_orders(team => {
    left_behind = team.add_line(goods_called("Lamps"), "PO-3", "Acme Ldt")
    _ = team.bill_each("B-1", [misspelled], 2)
    for vendor in ["Birch", "Acme Ldt", " ACME LTD", "Acme Ltd", "Acme Ltd"] {
      _ = team.fix_vendor(misspelled, vendor)
      expect is_duplicate(team.bill_each(" b-1", [misspelled], 2))
    }

    for line in [desks, left_behind] { expect is_duplicate(team.bill_each("B-1", [line], 2)) }
    expect team.accountant.get("/draft").json_at("invoiced") == "200.00"
  })
}

test "a vendor that was set by mistake has its own numbers back once that's undone" {
  with_two_orders(team => {
    _ = team.bill_each("1", [misspelled], 2)
    for vendor in ["Acme Ltd", "Birch"] { _ = team.fix_vendor(misspelled, vendor) }
    expect team.bill_each("1", [desks], 2).status() == 201
  })
}

test "a vendor can be fixed even if both names have an invoice of one number" {
  with_two_orders(team => {
    for line in [desks, misspelled] { expect team.bill_each("A-1", [line], 2).status() == 201 }
    expect team.fix_vendor(misspelled, "Acme Ltd").status() == 200
    for line in [desks, misspelled] { expect is_duplicate(team.bill_each("A-1", [line], 2)) }
    expect team.accountant.get("/draft").json_at("invoiced") == "400.00"
  })
}

// ## Drafts, reports and closed months

// Returns a list's items in the form "PO-1 Acme Chairs, PO-2 Birch Desks".
fn labels_in(page: Reply) -> Text {
  rows_in(page, ["reference", "vendor", "description"]).join(", ")
}

test "the line and the draft show the new text at once" {
  with_two_orders(team => {
    _ = team.confirm(misspelled, "2026-01-31", `"quantity":6`)
    _ = team.fix_vendor(misspelled, "Acme Ltd")
    for text in ["Seats", "Chairs"] { _ = team.fix_description(misspelled, text) }
    line = team.owner.client.get("/lines/2")
    expect line.text_at("description") == "Chairs" and line.json_at("confirmed") == "6.000"

    draft = team.accountant.get("/draft/postings")
    expect office.postings_in(draft) == "2 6100/OPS 600.00"
    expect labels_in(draft) == "PO-2 Acme Ltd Chairs"
  })
}

test "the stale report shows the new text, and the accrual keeps its age" {
  with_two_orders(team => {
    _ = team.confirm(misspelled, "2026-01-31", `"quantity":6`)
    for month in 1..=4 { _ = team.close("2026-0{month}") }
    _ = team.fix_vendor(misspelled, "Acme Ltd")
    _ = team.fix_description(misspelled, "Chairs")

    stale = team.accountant.get("/reports/stale-accruals")
    expect labels_in(stale) == "PO-2 Acme Ltd Chairs" and stale.int_at("items.0.line_id") == 2
    expect stale.text_at("items.0.since") == "2026-01"
      and stale.json_at("items.0.stale") == "600.00"
    expect team.accountant.get("/draft").json_at("expense") == "0.00"
    expect team.accountant.get("/draft/journal").json_at("items") == "[]"
  })
}

test "each closed month's postings keep the text that they were closed with" {
  with_two_orders(team => {
    // Each month has its fixes, and then the text that it closes with.
    months: List<(List<Text>, Text)> = [
      ([], "Acme Ldt Chiars"),
      (["A", "B"], "B B"),
      ([], "B B"),
      (["C", "B"], "B B"),
      (["B", "D"], "D D"),
    ]
    for i, (fixes, _) in months {
      for text in fixes {
        _ = team.fix_vendor(misspelled, text)
        _ = team.fix_description(misspelled, text)
      }

      _ = team.bill_each("N-{i}", [desks], 1)
      _ = team.bill_each("N-{i}", [misspelled], 1)
      _ = team.close("2026-0{i + 1}")
    }

    _ = team.fix_vendor(desks, "Birch")
    _ = team.fix_description(desks, "Tables")
    for i, (_, label) in months {
      expect labels_in(team.accountant.get("/months/2026-0{i + 1}/postings"))
        == "PO-1 Acme Ltd Desks, PO-2 {label}"
    }
  })
}

// ## Several people at once

test "fixes that race a closing are in its postings or not, for good" {
  set_time_limit(120s)
  with_two_orders(team => {
    _ = team.confirm(misspelled, "2026-01-31", `"quantity":6`)
    replies = simulate(only: [], () => tasks.map_index(3, i => match i {
      0 => {
        _ = team.close("2026-01")
        team.accountant.get("/months/2026-01/postings")
      }
      1 => team.fix_vendor(misspelled, "Birch")
      else => team.fix_description(misspelled, "Chairs")
    }))

    // A fix that came after the closing shows its accrual.
    is_late = [replies[1].json_at("lines.0.open_accrual"), replies[2].json_at("open_accrual")].map(
      accrual => accrual == "600.00"
    )
    vendor = if is_late[0] { "Acme Ldt" } else { "Birch" }
    description = if is_late[1] { "Chiars" } else { "Chairs" }
    expect labels_in(replies[0]) == "PO-2 {vendor} {description}"
    expect team.accountant.get("/months/2026-01/postings").body == replies[0].body
  })
}

test "an invoice that's sent twice while its vendor is being fixed counts once" {
  set_time_limit(120s)
  with_two_orders(team => {
    replies = simulate(only: [], () => tasks.map_index(3, i => match i {
      1 => team.fix_vendor(misspelled, "Birch")
      else => team.bill_each("B-1", [misspelled], 2)
    }))

    expect replies.map(reply => reply.status()).sorted() == [200, 201, 409]
    expect is_duplicate(team.bill_each("B-1", [misspelled], 2))
    expect team.show(misspelled).json_at("invoiced") == "200.00"
  })
}
