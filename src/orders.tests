import keys
import server/scenarios
import ./office { add_person, chairs, cleaning, design, with_office }

with scenarios, keys.Keys, keys.KeyChecks = office.test_keys()

test "an order has lines for goods, services and milestones" {
  with_office(team => {
    order = team.enter_order("PO-1", [chairs, cleaning, design])
    expect order.status() == 201
    expect order.json_at("lines.0.amount") == "1000.00"
    expect order.json_at("lines.1.ordered") == "92.000"
    expect order.text_at("lines.2.due_on") == "2026-08-15"
    expect team.owner.client.get("/orders/{order.int_at("id")}").body == order.body
    expect team.enter_order("PO-1", [chairs]).text_at("code") == "duplicate_order"
  })
}

test "a reference is unique just as it's spelled" {
  with_office(team => {
    references = ["PO-1", "po-1", "PO-1 ", "PO-1"]
    expect references.map(reference => team.enter_order(reference, [chairs]).status())
      == [201, 201, 201, 409]
  })
}

test "an order with a bad line or an unknown owner isn't saved" {
  with_office(team => {
    for line in [
      chairs.replace(`"quantity":10`, `"quantity":0`),
      chairs.replace("100", "-100"),
      cleaning.replace("2026-09-30", "2026-06-30"),
      cleaning.replace("920", "920.001"),
      design.replace("2026", "0000"),
    ] {
      expect team.enter_order("PO-1", [chairs, line]).status() == 400
    }

    expect team.enter_order("PO-1", []).status() == 400
    expect team.enter_order("PO-1", [chairs], owner_id: 99).text_at("field") == "owner_id"
    expect team.accountant.get("/orders").int_at("items.size") == 0
  })
}

test "an owner sees an order only while it's theirs" {
  with_office(team => {
    (line, ann, bo) = (team.add_line(chairs), team.owner.client, add_person("bo", :owner))
    _ = team.close("2026-07")
    paths = ["/orders/{line.order_id}", "/lines/{line.id}", "/lines/{line.id}/figures"]
    expect paths.all(path => ann.get(path).status() == 200 and bo.client.get(path).status() == 404)
    expect bo.client.get("/orders").int_at("items.size") == 0

    (owner_path, to_bo) = ("/orders/{line.order_id}/owner", "\{\"owner_id\":{bo.id}}")
    expect ann.put(owner_path, to_bo).status() == 403
    expect team.accountant.put(owner_path, to_bo).int_at("owner_id") == bo.id
    expect paths.all(path => ann.get(path).status() == 404 and bo.client.get(path).status() == 200)
  })
}
