// Tests of fixing an order's vendor and a line's description.
import json
import keys
import server/scenarios { Reply }
import ./office { Team, TestLine, admin, chairs, coded, with_office }

with scenarios, keys.Keys, keys.KeyChecks = office.test_keys()

const desks = TestLine { id: 1, order_id: 1 }
const misspelled = TestLine { id: 2, order_id: 2 }

// Enters an order for 10 goods at 100.
fn Team.order_from(self, vendor: Str, reference: Str, description: Str) -> TestLine {
  line = coded(chairs.replace("Chairs", description), "6100/OPS 100")
  order = @accountant.post(
    "/orders",
    """
      \{"reference":"{reference}","vendor":"{vendor}","owner_id":{@owner.id},"lines":[{line}]}
      """,
  )
  TestLine { id: order.int_at("lines.0.id"), order_id: order.int_at("id") }
}

fn with_two_orders(scene: fn(Team)) {
  with_office("2026-01", team => {
    expect team.order_from("Acme Ltd", "PO-1", "Desks") == desks
    expect team.order_from("Acme Ldt", "PO-2", "Chiars") == misspelled
    scene(team)
  })
}

// Bills that quantity on each of the lines, at the order's price.
fn Team.bill_each(self, number: Str, lines: [TestLine], quantity: Int) -> Reply {
  fields = "\"quantity\":{quantity},\"amount\":{100 * quantity}"
  @invoice(number, lines.map(line => office.item(line, "2026-01-31", fields)))
}

fn Team.both_orders(self) -> List<Text> { [1, 2].map(id => @accountant.get("/orders/{id}").body) }

test "a description is kept as it's given, even on a finished line, and nothing else changes" {
  with_two_orders(team => {
    _ = team.bill_each("B-1", [misspelled], 10)
    for month in ["2026-01", "2026-02"] { _ = team.close(month) }
    (orders, line) = (team.both_orders(), team.show(misspelled).body)
    for text in ["Chiars", " CHAIRS\t", " ", "it's \"e\u{301}\"", "𝄞".repeat(200), "Chiars"] {
      reply = team.fix_description(misspelled, text)
      expect reply.status() == 200 and reply.body == line.replace(`"Chiars"`, json.quote(text))
      expect team.both_orders() == orders.map(order => order.replace(`"Chiars"`, json.quote(text)))
    }

    expect Team { ..team, accountant: admin() }.fix_description(desks, "Tables").status() == 200
  })
}

test "a description that's refused changes nothing" {
  with_two_orders(team => {
    orders = team.both_orders()
    for text in ["", "x".repeat(201), "a\u{0}b"] {
      expect team.fix_description(misspelled, text).status() == 400
    }

    for body in [
      `{}`,
      `{"description":null}`,
      `{"description":7}`,
      `{"description":"a","amount":1}`,
    ] {
      expect team.accountant.put("/lines/2/description", body).status() == 400
    }

    expect team.fix_description(TestLine { id: 99, order_id: 2 }, "Chairs").status() == 404
    expect team.owner.client.put("/lines/2/description", `{"description":"Chairs"}`).status() == 403
    expect team.both_orders() == orders
  })
}
