// Tests of fixing an order's vendor and a line's description.
import json
import keys
import server/scenarios { Reply }
import ./office { Team, TestLine, admin, chairs, coded, with_office }

with scenarios, keys.Keys, keys.KeyChecks = office.test_keys()

const desks = TestLine { id: 1, order_id: 1 }
const misspelled = TestLine { id: 2, order_id: 2 }

// Enters an order for 10 goods at 100.
fn Team.order_from(self, vendor: Str, reference: Str, description: Str) -> TestLine {
  line = coded(chairs.replace("Chairs", description), "6100/OPS 100")
  order = @accountant.post(
    "/orders",
    """
      \{"reference":"{reference}","vendor":"{vendor}","owner_id":{@owner.id},"lines":[{line}]}
      """,
  )
  TestLine { id: order.int_at("lines.0.id"), order_id: order.int_at("id") }
}

fn with_two_orders(scene: fn(Team)) {
  with_office("2026-01", team => {
    expect team.order_from("Acme Ltd", "PO-1", "Desks") == desks
    expect team.order_from("Acme Ldt", "PO-2", "Chiars") == misspelled
    scene(team)
  })
}

// Bills that quantity on each of the lines, at the order's price.
fn Team.bill_each(self, number: Str, lines: [TestLine], quantity: Int) -> Reply {
  fields = "\"quantity\":{quantity},\"amount\":{100 * quantity}"
  @invoice(number, lines.map(line => office.item(line, "2026-01-31", fields)))
}

fn Team.both_orders(self) -> List<Text> { [1, 2].map(id => @accountant.get("/orders/{id}").body) }

test "a description is kept as it's given, even on a finished line, and nothing else changes" {
  with_two_orders(team => {
    _ = team.bill_each("B-1", [misspelled], 10)
    for month in ["2026-01", "2026-02"] { _ = team.close(month) }
    (orders, line) = (team.both_orders(), team.show(misspelled).body)
    for text in ["Chiars", " CHAIRS\t", " ", "it's \"e\u{301}\"", "𝄞".repeat(200), "Chiars"] {
      reply = team.fix_description(misspelled, text)
      expect reply.status() == 200 and reply.body == line.replace(`"Chiars"`, json.quote(text))
      expect team.both_orders() == orders.map(order => order.replace(`"Chiars"`, json.quote(text)))
    }

    expect Team { ..team, accountant: admin() }.fix_description(desks, "Tables").status() == 200
  })
}

test "a description that's refused changes nothing" {
  with_two_orders(team => {
    orders = team.both_orders()
    for text in ["", "x".repeat(201), "a\u{0}b"] {
      expect team.fix_description(misspelled, text).status() == 400
    }

    for body in [
      `{}`,
      `{"description":null}`,
      `{"description":7}`,
      `{"description":"a","amount":1}`,
    ] {
      expect team.accountant.put("/lines/2/description", body).status() == 400
    }

    expect team.fix_description(TestLine { id: 99, order_id: 2 }, "Chairs").status() == 404
    expect team.owner.client.put("/lines/2/description", `{"description":"Chairs"}`).status() == 403
    expect team.both_orders() == orders
  })
}

test "a vendor is kept as it's given, even on a finished order, and nothing else changes" {
  with_two_orders(team => {
    _ = team.bill_each("B-1", [misspelled], 10)
    for month in ["2026-01", "2026-02"] { _ = team.close(month) }
    orders = team.both_orders()
    for text in ["Acme Ldt", " ACME\t", " ", "it's \"e\u{301}\"", "𝄞".repeat(100), "Acme Ldt"] {
      reply = team.fix_vendor(misspelled, text)
      expect reply.status() == 200
      expect reply.body == orders[1].replace(`"Acme Ldt"`, json.quote(text))
      expect team.both_orders() == [orders[0], reply.body]
    }

    expect Team { ..team, accountant: admin() }.fix_vendor(desks, "Birch").status() == 200
  })
}

test "a vendor that's refused changes nothing" {
  with_two_orders(team => {
    orders = team.both_orders()
    for text in ["", "x".repeat(101), "a\u{0}b"] {
      expect team.fix_vendor(misspelled, text).status() == 400
    }

    for body in [`{}`, `{"vendor":null}`, `{"vendor":7}`, `{"vendor":"a","reference":"PO-9"}`] {
      expect team.accountant.put("/orders/2/vendor", body).status() == 400
    }

    expect team.fix_vendor(TestLine { id: 2, order_id: 99 }, "Acme Ltd").status() == 404
    expect team.owner.client.put("/orders/2/vendor", `{"vendor":"Acme Ltd"}`).status() == 403
    expect team.both_orders() == orders
  })
}

// ## Invoices

test "one invoice can cover both orders once the vendor is fixed" {
  with_two_orders(team => {
    expect team.bill_each("A-1", [desks, misspelled], 2).status() == 400
    expect team.fix_vendor(misspelled, "Acme Ltd").text_at("vendor") == "Acme Ltd"
    expect team.accountant.get("/orders").text_at("items.1.vendor") == "Acme Ltd"
    expect team.owner.client.get("/orders/2").text_at("vendor") == "Acme Ltd"
    expect team.bill_each("A-1", [desks, misspelled], 2).status() == 201
    expect team.accountant.get("/draft").json_at("invoiced") == "400.00"
  })
}

test "other orders with the old name keep it" {
  with_two_orders(team => {
    for _ in 0..2 {
      expect team.fix_vendor(misspelled, "Acme Ltd").status() == 200
    }

    expect team.fix_vendor(desks, "Birch").status() == 200
    expect team.accountant.get("/orders/2").text_at("vendor") == "Acme Ltd"
    expect team.bill_each("A-1", [desks, misspelled], 2).status() == 400
  })
}

test "an invoice keeps its vendor and still counts, and a later one is in the new name" {
  with_two_orders(team => {
    invoice = team.bill_each("B-1", [misspelled], 10)
    _ = team.fix_vendor(misspelled, "Birch")
    expect invoice.text_at("vendor") == "Acme Ldt"
    expect team.accountant.get("/invoices/{invoice.int_at("id")}").body == invoice.body
    expect team.bill_each("B-2", [misspelled], -2).text_at("vendor") == "Birch"
    line = team.show(misspelled)
    expect line.json_at("billed") == "8.000" and line.json_at("invoiced") == "800.00"
  })
}

fn is_duplicate(reply: Reply) -> Bool {
  reply.status() == 409 and reply.text_at("code") == "duplicate_invoice"
}

test "an order can't be billed with a number that its new vendor has used" {
  with_two_orders(team => {
    _ = team.bill_each("A-7", [desks], 2)
    expect team.fix_vendor(misspelled, "ACME LTD").text_at("vendor") == "ACME LTD"
    expect is_duplicate(team.bill_each("A-7", [misspelled], 3))
    expect team.bill_each("A-8", [misspelled], 3).status() == 201
  })
}

test "an invoice isn't counted again after its order's vendor is fixed, in either name" {
  with_two_orders(team => {
    left_behind = team.order_from("Acme Ldt", "PO-3", "Lamps")
    _ = team.bill_each("B-1", [misspelled], 2)
    for vendor in ["Birch", "Acme Ldt", " ACME LTD", "Acme Ltd", "Acme Ltd"] {
      _ = team.fix_vendor(misspelled, vendor)
      expect is_duplicate(team.bill_each(" b-1", [misspelled], 2))
    }

    for line in [desks, left_behind] { expect is_duplicate(team.bill_each("B-1", [line], 2)) }
    expect team.accountant.get("/draft").json_at("invoiced") == "200.00"
  })
}

test "a vendor that was set by mistake has its own numbers back once that's undone" {
  with_two_orders(team => {
    _ = team.bill_each("1", [misspelled], 2)
    for vendor in ["Acme Ltd", "Birch"] { _ = team.fix_vendor(misspelled, vendor) }
    expect team.bill_each("1", [desks], 2).status() == 201
  })
}

test "a vendor can be fixed even if both names have an invoice of one number" {
  with_two_orders(team => {
    for line in [desks, misspelled] { expect team.bill_each("A-1", [line], 2).status() == 201 }
    expect team.fix_vendor(misspelled, "Acme Ltd").status() == 200
    for line in [desks, misspelled] { expect is_duplicate(team.bill_each("A-1", [line], 2)) }
    expect team.accountant.get("/draft").json_at("invoiced") == "400.00"
  })
}
