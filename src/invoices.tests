import keys
import server/scenarios
import ./office { TestLine, chairs, cleaning, design, item, with_office }

with scenarios, keys.Keys, keys.KeyChecks = office.test_keys()

test "an invoice can span a vendor's orders, and each item lands in its own month" {
  with_office(team => {
    (goods, service) = (team.add_line(chairs), team.add_line(cleaning, "PO-2"))
    invoice = team.invoice("A-1", [
      item(goods, "2026-08-03", `"quantity":10,"amount":1040`),
      item(service, "2026-07-31", `"days":31,"amount":300`),
    ])
    expect invoice.text_at("items.0.month") == "2026-08"
    expect invoice.text_at("items.1.month") == "2026-07"
    expect team.accountant.get("/invoices/{invoice.int_at("id")}").body == invoice.body
    expect team.accountant.get("/lines/{goods.id}/invoices").text_at("items.0.number") == "A-1"

    expect team.show(goods).json_at("invoiced") == "1040.00"
    expect team.show(goods).json_at("is_fully_invoiced") == "true"
    expect team.show(service).json_at("is_fully_invoiced") == "false"
  })
}

test "a vendor's invoice is entered once, whichever order it's put on" {
  with_office(team => {
    (goods, milestone) = (team.add_line(chairs), team.add_line(design, "PO-2"))
    expect team.bill(goods, "A-1", "2026-07-10", `"quantity":1,"amount":100`).status() == 201
    again = team.bill(milestone, each("A-1", " a-1 "), "2026-07-10", `"percent":1,"amount":100`)
    expect again.text_at("code") == "duplicate_invoice"

    bolts = team.add_line(chairs, "PO-3", "Bolt")
    items = [goods, bolts].map(line => item(line, "2026-07-10", `"quantity":1,"amount":100`))
    expect team.invoice("A-2", items).status() == 400
    expect team.invoice("A-1", items[1..]).status() == 201
  })
}

test "an invoice with one bad item isn't saved" {
  with_office(team => {
    line = team.add_line(chairs)
    good = item(line, "2026-07-10", `"quantity":1,"amount":100`)
    for bad in [
      item(TestLine { ..line, id: 99 }, "2026-07-10", `"quantity":1,"amount":100`),
      item(line, "2062-07-10", `"quantity":1,"amount":100`),
      item(line, "2026-07-10", `"days":1,"amount":100`),
      item(line, "2026-07-10", `"amount":100`),
    ] {
      expect team.invoice("A-1", [good, bad]).status() == 400
    }

    expect team.show(line).json_at("invoiced") == "0.00"
    expect team.invoice("A-1", [good]).status() == 201
  })
}

test "a credit note takes back no more than had been billed by its month" {
  with_office(team => {
    line = team.add_line(chairs)
    expect team.bill(line, "A-1", "2026-08-10", `"quantity":10,"amount":1000`).status() == 201
    expect team.bill(line, "C-1", "2026-08-10", `"quantity":-11,"amount":-1000`).status() == 409
    expect team.bill(line, "C-1", "2026-08-10", `"quantity":0,"amount":-1000.01`).status() == 409
    expect team.bill(line, "C-1", "2026-07-10", `"quantity":-1,"amount":-100`).status() == 409

    expect team.bill(line, "C-1", "2026-09-10", `"quantity":-6,"amount":-600`).status() == 201
    expect team.bill(line, "C-2", "2026-08-10", `"quantity":-6,"amount":-600`).status() == 409
    expect team.show(line).json_at("billed") == "4.000"
    expect team.show(line).json_at("is_fully_invoiced") == "false"
  })
}

test "an invoice is refused if it would make its line too large to show or close" {
  with_office(team => {
    line = team.add_line(chairs)
    line.store_bill(0, 10_000_000_000_000_000)
    expect team.bill(line, "A-1", "2026-07-10", `"quantity":0,"amount":0.01`).status() == 409
    expect team.show(line).status() == 200 and team.close("2026-07").status() == 201
  })
}

type Step = Int where -2 <= it <= 3
type MonthNumber = Int where 7 <= it <= 9
data NearLimit { month: MonthNumber, units: Step, cents: Step }

test "near a line's limits, just the invoices that fit are accepted, and every month closes" (
  bills: [NearLimit; 4],
) {
  set_time_limit(120s)
  with_office(team => {
    line = team.add_line(chairs)
    line.store_bill(99_999_999_999_998, 9_999_999_999_999_999.98)
    var accepted = List<NearLimit>()
    for i, bill in bills {
      tried = accepted + [bill]
      fits = [7, 8, 9].all(month => {
        to_date = tried.filter(each => each.month <= month)
        to_date.sum(each => each.units) <= 2 and to_date.sum(each => each.cents) <= 2
      })

      fields = "\"quantity\":{bill.units},\"amount\":{Money.units(bill.cents)}"
      expect team.bill(line, "A-{i}", "2026-0{bill.month}-10", fields).status()
        == if fits { 201 } else { 409 }
      if fits { accepted = tried }
    }

    expect team.show(line).status() == 200
    for month in 7..=9 { expect team.close("2026-0{month}").status() == 201 }
  })
}
