import keys
import server/scenarios
import ./office { Team, TestLine, chairs, cleaning, coded, design, with_office }

with scenarios, keys.Keys, keys.KeyChecks = office.test_keys()

test "a line shows its coding in the order that it was given, to its owner too" {
  with_office(team => {
    order = team.enter_order("PO-1", [
      coded(chairs, "6200/C 60.125, 6100/A-1 39.875"),
      coded(cleaning, "6400/HQ 100"),
      coded(design, many_shares(20, "5")),
      chairs,
    ])
    expect order.json_at("lines.0.coding")
      == `[{"ledger_account":"6200","cost_centre":"C","percent":60.125},`
        + `{"ledger_account":"6100","cost_centre":"A-1","percent":39.875}]`
    expect order.text_at("lines.1.coding.0.cost_centre") == "HQ"
    expect order.int_at("lines.2.coding.size") == 20
    expect order.json_at("lines.3.coding") == "[]"
    expect team.owner.client.get("/orders/1").body == order.body
    expect team.owner.client.get("/lines/1").body == order.json_at("lines.0")
  })
}

fn many_shares(count: Size, percent: Str) -> Text {
  List.filled_by(count, i => "6100/C{i} {percent}").join(", ")
}

fn bad_codings() -> List<Text> {
  [
    "6100/OPS 60, 6100/LAB 39.999",
    "6100/OPS 60, 6100/LAB 40.001",
    "6100/OPS 60.0005, 6100/LAB 39.9995",
    "6100/OPS 100, 6100/LAB 0",
    "6100/OPS 110, 6100/LAB -10",
    "6100/OPS 50, 6100/OPS 50",
    "6100/ops 100",
    "6100/ 100",
    "/OPS 100",
    "61.0/OPS 100",
    "É/OPS 100",
    "{"6".repeat(21)}/OPS 100",
    "",
    "{many_shares(20, "4")}, 6200/OPS 20",
  ]
}

test "an order with a bad coding isn't saved" {
  with_office(team => {
    for shares in bad_codings() {
      expect team.enter_order("PO-1", [chairs, coded(chairs, shares)]).status() == 400
    }

    expect team.accountant.get("/orders").int_at("items.size") == 0
  })
}

test "an accountant recodes a line, which then shows its last coding" {
  with_office(team => {
    (line, other) = (team.add_line(chairs), team.add_line(coded(chairs, "6400/HQ 100"), "PO-2"))
    for month in ["2026-07", "2026-08"] {
      for centre in ["OPS", month] {
        reply = team.recode(line, "6100/{centre} 100")
        expect reply.status() == 200 and reply.text_at("coding.0.cost_centre") == centre
        expect team.show(line).body == reply.body
      }

      _ = team.close(month)
    }

    expect Team { ..team, accountant: team.owner.client }.recode(line, "1/A 100").status() == 403
    expect team.recode(TestLine { id: 99, order_id: 1 }, "1/A 100").status() == 404
    expect team.show(line).text_at("coding.0.cost_centre") == "2026-08"
    expect team.show(other).text_at("coding.0.cost_centre") == "HQ"
  })
}

test "a bad recoding changes nothing" {
  with_office(team => {
    line = team.add_line(coded(chairs, "6400/HQ 100"))
    before = team.show(line).body
    for shares in bad_codings() { expect team.recode(line, shares).status() == 400 }
    for body in [`{"is_correction":true}`, `{"coding":null}`] {
      expect team.accountant.put("/lines/{line.id}/coding", body).status() == 400
    }

    expect team.show(line).body == before
  })
}
