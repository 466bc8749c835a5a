import keys
import server/scenarios { Reply }
import ./accrual { Quantity }
import ./office {
  Team, TestLine, add_person, chairs, cleaning, design, goods_at_ten, rows_in, with_office,
}

with scenarios, keys.Keys, keys.KeyChecks = office.test_keys()

const path: Str = "/reports/owner-estimates"

fn owner_month(estimated: Money, billed_at_order_price: Money) -> OwnerMonth {
  month = YearMonth { year: 2026, month: 7 }
  OwnerMonth { owner_id: 1, name: "ann", month, estimated, invoiced: 50, billed_at_order_price }
}

expect not owner_month(100, 105).is_too_low() and owner_month(100, 105.01).is_too_low()
expect not owner_month(0, 0).is_too_low() and owner_month(0, 0.01).is_too_low()
expect is_regularly_low(3, 6) and not is_regularly_low(3, 7) and not is_regularly_low(2, 2)

// ## An owner, and the line of goods at 10 that they confirm

data Owner { team: Team, name: Text, line: TestLine }

fn Team.add_owner(self, name: Str, ordered: Int = 200) -> Owner {
  team = Team { ..self, owner: add_person(name, :owner) }
  Owner { team, name, line: team.add_line(goods_at_ten.replace("200", "{ordered}"), name) }
}

// Gives them another order for 200, which they confirm and are billed for from now on.
fn Owner.order_again(edit self, day: Str) { @line = @team.add_line(goods_at_ten, "{@name} {day}") }

fn Owner.confirm(self, quantity: Int, day: Str = "2026-01-31") {
  expect @team.confirm(@line, day, "\"quantity\":{quantity}").status() == 201
}

// What the vendor charges for each of the goods.
table Price  | each: Int {
  dear       | 11
  discounted | 7
  cheap      | 3
  free       | 0
  agreed     | 10
}

// Enters a bill, or a credit note.
fn Owner.try_bill(self, quantity: Int, day: Str, price: Price = :agreed) -> Reply {
  count = @team.accountant.get("/lines/{@line.id}/invoices").int_at("items.size")
  fields = "\"quantity\":{quantity},\"amount\":{price.each * quantity}"
  @team.bill(@line, "{@line.id}-{count}", day, fields)
}

fn Owner.bill(self, quantities: [Int], day: Str = "2026-01-31", price: Price = :agreed) {
  for quantity in quantities { expect @try_bill(quantity, day, price).status() == 201 }
}

const month_fields: [Str] = ["estimated", "invoiced", "billed_at_order_price", "is_too_low"]

// Returns a row for each of their months in the report, and so none if they aren't in it.
fn Owner.rows(self, fields: [Str] = month_fields) -> List<Text> {
  report = @team.accountant.get(path)
  place = rows_in(report, ["name"], "owners").find(@name) else return []
  rows_in(report, fields, "owners.{place}.months")
}

// Returns each month that they're judged on, and whether it's too low.
fn Owner.verdicts(self) -> Map<Text, Bool> {
  Map.of(@rows(["month", "is_too_low"]), row => (copy row[..7], row.ends_with("true")))
}

// ## Examples

test "an owner who's low month after month is named, and one who's right isn't" {
  with_office(team => {
    bo = Team { ..team, owner: add_person("bo", :owner) }
    (anns, bos) = (team.add_line(chairs), bo.add_line(design, "PO-2"))
    for i, month in ["2026-07", "2026-08", "2026-09"] {
      _ = team.confirm(anns, "{month}-20", "\"quantity\":{2 * i + 2}")
      _ = bo.confirm(bos, "{month}-20", "\"percent\":{20 * i + 10}")
      _ = team.close(month)
      _ = team.bill(anns, "A-{i}", "{month}-20", `"quantity":1,"amount":100`)
      _ = team.bill(anns, "B-{i}", "{month}-20", `"quantity":1,"amount":100`)
      _ = team.bill(bos, "C-{i}", "{month}-20", `"percent":20,"amount":1000`)
    }

    report = team.accountant.get(path)
    expect report.text_at("owners.0.name") == "bo"
    expect report.json_at("owners.0.is_regularly_low") == "true"
    expect report.json_at("owners.0.months.2")
      == `{"month":"2026-09","estimated":500.00,"invoiced":1000.00,`
        + `"billed_at_order_price":1000.00,"is_too_low":true}`
    expect report.int_at("owners.1.months.size") == 3
    expect report.int_at("owners.1.months_too_low") == 0
    expect team.accountant.get("{path}?months=2").json_at("owners.0.is_regularly_low") == "false"
    expect team.owner.client.get(path).status() == 403
  })
}

test "one miss counts once, against whoever owned the order then" {
  with_office(team => {
    line = team.add_line(chairs)
    for month in ["2026-07", "2026-08", "2026-09"] { _ = team.close(month) }
    bo = add_person("bo", :owner)
    _ = team.accountant.put("/orders/{line.order_id}/owner", "\{\"owner_id\":{bo.id}}")
    _ = team.bill(line, "A-1", "2026-07-20", `"quantity":10,"amount":1000`)

    report = team.accountant.get(path)
    expect report.int_at("owners.size") == 1 and report.text_at("owners.0.name") == "ann"
    expect report.int_at("owners.0.months_too_low") == 1
    expect report.json_at("owners.0.months.0.estimated") == "0.00"
  })
}

test "an owner isn't blamed for bills out of order, a later delivery, a service or a late order" {
  with_office(team => {
    (goods, service) = (team.add_line(chairs), team.add_line(cleaning, "PO-2"))
    _ = team.confirm(goods, "2026-07-20", `"quantity":3`)
    _ = team.confirm(goods, "2026-08-20", `"quantity":5`)
    for month in ["2026-07", "2026-08"] { _ = team.close(month) }

    _ = team.bill(goods, "A-3", "2026-09-20", `"quantity":5,"amount":900`)
    _ = team.bill(goods, "A-2", "2026-08-20", `"quantity":2,"amount":200`)
    _ = team.bill(goods, "A-1", "2026-07-20", `"quantity":3,"amount":300`)
    _ = team.bill(service, "B-1", "2026-07-31", `"days":31,"amount":900`)
    _ = team.bill(team.add_line(design, "PO-3"), "C-1", "2026-07-20", `"percent":100,"amount":5000`)

    report = team.accountant.get(path)
    expect report.int_at("owners.0.months.size") == 2
    expect report.json_at("owners.0.months.0.estimated") == "300.00"
    expect report.json_at("owners.0.months.1.estimated") == "200.00"
    expect report.int_at("owners.0.months_too_low") == 0
  })
}

test "an owner isn't blamed for freight, or for a price that a credit note took back" {
  with_office(team => {
    line = team.add_line(chairs)
    _ = team.confirm(line, "2026-07-20", `"quantity":3`)
    _ = team.close("2026-07")
    _ = team.bill(line, "A-1", "2026-07-20", `"quantity":3,"amount":400`)
    _ = team.bill(line, "A-2", "2026-07-20", `"quantity":0,"amount":25`)
    _ = team.bill(line, "C-1", "2026-07-20", `"quantity":0,"amount":-100`)
    expect team.accountant.get(path).json_at("owners.0.months.0")
      == `{"month":"2026-07","estimated":300.00,"invoiced":300.00,`
        + `"billed_at_order_price":300.00,"is_too_low":false}`
  })
}

test "an owner isn't blamed for an accrual that an accountant's final mark released" {
  with_office(team => {
    line = team.add_line(chairs)
    _ = team.confirm(line, "2026-07-20", `"quantity":6`)
    _ = team.bill(line, "A-1", "2026-07-20", `"quantity":4,"amount":400,"is_final":true`)
    _ = team.close("2026-07")
    _ = team.bill(line, "A-2", "2026-07-20", `"quantity":2,"amount":200`)
    expect team.accountant.get(path).json_at("owners.0.months.0")
      == `{"month":"2026-07","estimated":600.00,"invoiced":600.00,`
        + `"billed_at_order_price":600.00,"is_too_low":false}`
  })
}

test "an owner isn't blamed for an accrual that an earlier, mistaken bill hid" {
  with_office(team => {
    line = team.add_line(chairs)
    _ = team.bill(line, "A-1", "2026-07-20", `"quantity":4,"amount":400`)
    _ = team.confirm(line, "2026-08-20", `"quantity":4`)
    for month in ["2026-07", "2026-08"] { _ = team.close(month) }
    _ = team.bill(line, "C-1", "2026-07-20", `"quantity":-4,"amount":-400`)
    _ = team.bill(line, "A-2", "2026-08-20", `"quantity":4,"amount":400`)
    expect team.accountant.get(path).json_at("owners.0.months.0")
      == `{"month":"2026-08","estimated":400.00,"invoiced":400.00,`
        + `"billed_at_order_price":400.00,"is_too_low":false}`
  })
}

test "a higher price doesn't make an owner low, and a discount doesn't hide one who is" {
  with_office("2026-01", team => {
    (bob, cy) = (team.add_owner("Bob", ordered: 600), team.add_owner("Cy", ordered: 600))
    for i, day in ["2026-01-31", "2026-02-28", "2026-03-31"] {
      bob.confirm(100 * i + 100, day)
      cy.confirm(100 * i + 70, day)
      _ = team.close(day[..7])
      bob.bill([100], day, :dear)
      cy.bill([100], day, :discounted)
    }

    report = team.accountant.get(path)
    expect report.text_at("owners.0.name") == "Cy" and report.text_at("owners.1.name") == "Bob"
    expect report.json_at("owners.0.is_regularly_low") == "true"
    expect report.json_at("owners.1.is_regularly_low") == "false"
    expect cy.rows() == List.filled(3, "700.00 700.00 1000.00 true")
    expect bob.rows() == List.filled(3, "1000.00 1100.00 1000.00 false")
  })
}

test "an owner isn't blamed for more than was ordered, which they can't confirm" {
  with_office("2026-01", team => {
    ann = team.add_owner("Ann", ordered: 100)
    ann.confirm(100)
    _ = team.close("2026-01")
    ann.bill([120])

    expect team.accountant.get(path).int_at("owners.0.months_too_low") == 0
    expect ann.rows() == ["1000.00 1200.00 1000.00 false"]
  })
}

// This is the one exception to rule 9 in NOTES.md.
test "a rebate that keeps a final line in a closing has that month's late bills judged" {
  has_rebate = each(false, true)
  with_office(team => {
    ann = team.add_owner("Ann")
    _ = team.bill(ann.line, "A-1", "2026-07-20", `"quantity":4,"amount":40,"is_final":true`)
    _ = team.close("2026-07")
    if has_rebate {
      _ = team.bill(ann.line, "C-1", "2026-07-20", `"quantity":0,"amount":-10`)
    }

    _ = team.close("2026-08")
    ann.bill([2], "2026-08-20")
    expect ann.verdicts().get("2026-08") == if has_rebate { some(true) } else { none }
  })
}

test "a mistaken bill that's credited after the closing neither blames an owner nor hides one" {
  with_office("2026-01", team => {
    var ann = team.add_owner("Ann"), bob = team.add_owner("Bob")
    for day in ["2026-01-31", "2026-02-28", "2026-03-31"] {
      ann.order_again(day)
      bob.order_again(day)
      ann.confirm(100, day)
      bob.confirm(70, day)
      for owner in [ann, bob] { owner.bill([100], day) }
      _ = team.close(day[..7])
      ann.bill([-100, 102], day)
      bob.bill([-100, 100], day)
    }

    expect ann.rows() == List.filled(3, "1000.00 1020.00 1020.00 false")
    expect bob.rows() == List.filled(3, "700.00 1000.00 1000.00 true")
    report = team.accountant.get(path)
    expect report.text_at("owners.0.name") == "Bob"
    expect [0, 1].map(i => report.json_at("owners.{i}.is_regularly_low")) == ["true", "false"]
  })
}

test "a credit note cancels the latest bills before it, and what's billed again is late" {
  with_office("2026-01", team => {
    (cy, di) = (team.add_owner("Cy"), team.add_owner("Di"))
    di.confirm(50)
    for owner in [cy, di] { owner.bill([100]) }
    _ = team.close("2026-01")
    cy.bill([50, -50])
    di.bill([-30, 30])

    expect cy.rows().is_empty()
    expect di.rows() == ["700.00 1000.00 1000.00 true"]
  })
}

test "a miss is measured against the whole month's deliveries" {
  with_office("2026-01", team => {
    (ann, bob, cy) = (team.add_owner("Ann"), team.add_owner("Bob"), team.add_owner("Cy"))
    for owner in [ann, bob] {
      owner.confirm(100)
      owner.bill([100])
    }

    cy.bill([60])
    _ = team.close("2026-01")
    ann.bill([5])
    bob.bill([6])
    cy.bill([40])

    expect ann.rows() == ["1000.00 1050.00 1050.00 false"]
    expect bob.rows() == ["1000.00 1060.00 1060.00 true"]
    expect cy.rows() == ["600.00 1000.00 1000.00 true"]
  })
}

test "a credit note cancels only the bills before it, and only those of its own month" {
  with_office("2026-01", team => {
    (ann, bob) = (team.add_owner("Ann"), team.add_owner("Bob"))
    for owner in [ann, bob] { owner.confirm(20) }
    ann.bill([100])
    bob.bill([20])
    _ = team.close("2026-01")
    ann.bill([102, -100])
    bob.bill([-10, 30], "2026-02-28")
    _ = team.close("2026-02")
    bob.bill([20], "2026-02-28")

    expect ann.rows() == ["1000.00 1020.00 1020.00 false"]
    expect bob.rows() == ["300.00 400.00 400.00 true"]
  })
}

test "an invoice's items are entered in the order that they're given" {
  with_office("2026-01", team => {
    (ann, bob) = (team.add_owner("Ann"), team.add_owner("Bob"))
    for owner in [ann, bob] {
      owner.confirm(70)
      owner.bill([100])
    }

    _ = team.close("2026-01")
    for (owner, quantities) in [(ann, [-100, 100]), (bob, [100, -100])] {
      items = quantities.map(quantity => {
        office.item(owner.line, "2026-01-31", "\"quantity\":{quantity},\"amount\":{10 * quantity}")
      })

      expect team.invoice(owner.name, items).status() == 201
    }

    expect ann.rows() == ["700.00 1000.00 1000.00 true"]
    expect bob.rows().is_empty()
  })
}

test "the report looks at the latest closed months, from 1 to 120 of them" {
  with_office("2026-01", team => {
    ann = team.add_owner("Ann")
    ann.confirm(20)
    for month in 1..=4 { _ = team.close("2026-0{month}") }
    ann.bill([20])

    expect team.accountant.get("{path}?months=3").json_at("owners") == "[]"
    for months in [4, 120] {
      report = team.accountant.get("{path}?months={months}")
      expect rows_in(report, month_fields, "owners.0.months") == ["200.00 200.00 200.00 false"]
      expect report.text_at("owners.0.months.0.month") == "2026-01"
    }

    for months in [0, 121] {
      expect team.accountant.get("{path}?months={months}").status() == 400
    }
  })
}

test "those who are regularly low come first, then those with more low months, then by account" {
  // What each confirms in their months, from January on. Each month's bill is for 100.
  histories: List<(Text, List<Int>)> = [
    ("Ann", [100, 100, 100, 100, 100, 100, 100]),
    ("Bob", [50, 50, 50, 100, 100, 100, 100]),
    ("Cy", [50, 50, 50]),
    ("Di", [50]),
    ("Ed", [50]),
  ]
  with_office("2026-01", team => {
    var owners = histories.map(((name, _)) => team.add_owner(name))
    for month in 0..7 {
      day = "{YearMonth { year: 2026, month: month + 1 }.last_day()}"
      active = List.filled_by(owners.size, i => i).filter(i => month < histories[i].1.size)
      for i in active {
        if month > 0 { owners[i].order_again(day) }
        owners[i].confirm(histories[i].1[month], day)
      }

      _ = team.close(day[..7])
      for i in active { owners[i].bill([100], day) }
    }

    report = team.accountant.get(path)
    expect rows_in(report, ["name", "months_too_low", "is_regularly_low"], "owners")
      == ["Cy 3 true", "Bob 3 false", "Di 1 false", "Ed 1 false", "Ann 0 false"]
  })
}

// ## Drawn cases

type Few = Int where 0 <= it <= 3
type Closings = Int where 1 <= it <= 3
type Mishap = nothing | early_final_mark | mistaken_bill(credited_after: Closings)

// What really came in a month, how many goods its owner's total missed, and how it was billed.
data Truth { delivered: Few, missed: Few, billed_after: Closings, price: Price, mishap: Mishap }

// This starts from what happened, and knows nothing of how the report works it out.
test "an owner is low in just the months when they confirmed too few" (truths: [Truth; 3]) {
  set_time_limit(120s)
  months: List<Text> = ["2026-07", "2026-08", "2026-09", "2026-10", "2026-11"]
  with_office(team => {
    ann = team.add_owner("Ann", ordered: 50)
    ann.bill([3], "2026-06-20")
    var total = 3
    for now, month in months {
      if truths.get(now) is some(truth) {
        total += truth.delivered
        ann.confirm(total - truth.missed, "{month}-20")
        _ = match truth.mishap {
          :nothing => team.accountant.delete("/lines/{ann.line.id}/final")
          :early_final_mark => team.accountant.put("/lines/{ann.line.id}/final", "")
          :mistaken_bill(_) => ann.try_bill(2, "{month}-20")
        }
      }

      expect team.close(month).status() == 201
      for then, truth in truths {
        if then + truth.billed_after == now + 1 {
          ann.bill([truth.delivered], "{months[then]}-20", truth.price)
        }

        if truth.mishap is :mistaken_bill(after) and then + after == now + 1 {
          ann.bill([-2], "{months[then]}-20")
        }
      }
    }

    judged = ann.verdicts()
    for i, truth in truths {
      if judged.get(months[i]) is some(is_too_low) {
        expect is_too_low == (truth.missed > 0)
      } else {
        expect truth.delivered == 0 or truth.mishap != :nothing
      }
    }
  })
}

type SoFar = Int where 0 <= it <= 12
type Billed = Int where -3 <= it <= 6
type Mistaken = Int where 1 <= it <= 9
type MonthsAgo = Int where 0 <= it <= 1

// A mistaken bill is credited after that many closings, and then the real document comes.
data Episode {
  confirmed: SoFar,
  mistaken: Mistaken,
  mistaken_ago: MonthsAgo,
  closings: MonthsAgo,
  billed: Billed,
  billed_ago: MonthsAgo,
}

// Ann and Bob have the same history, except that only Bob's vendor makes mistakes.
test "a bill that's credited in full before the next one changes nothing in the report" (
  episodes: [Episode; 5],
) {
  set_time_limit(120s)
  with_office("2026-01", team => {
    (ann, bob) = (team.add_owner("Ann"), team.add_owner("Bob"))
    _ = team.close("2026-01")
    var open = 2
    for episode in episodes {
      for owner in [ann, bob] { owner.confirm(episode.confirmed, "2026-0{open}-20") }
      mistaken_day = "2026-0{open - episode.mistaken_ago}-20"
      bob.bill([episode.mistaken], mistaken_day)
      for _ in 0..episode.closings {
        expect team.close("2026-0{open}").status() == 201
        open += 1
      }

      bob.bill([-episode.mistaken], mistaken_day)
      day = "2026-0{open - episode.billed_ago}-20"
      expect bob.try_bill(episode.billed, day).status()
        == ann.try_bill(episode.billed, day).status()
      expect bob.rows() == ann.rows()
    }
  })
}

type Confirmed = Int where 1 <= it <= 180
type Missed = Int where 1 <= it <= 20
type Percent = Int where 0 <= it <= 100

test "how much of what an owner confirmed was billed in time changes nothing in the report" (
  confirmed: Confirmed,
  missed: Missed,
  part: Percent,
) {
  set_time_limit(120s)
  with_office("2026-01", team => {
    owners = [0, confirmed * part / 100, confirmed].map(in_time => {
      owner = team.add_owner("owner {team.accountant.get("/orders").int_at("items.size")}")
      owner.confirm(confirmed)
      owner.bill([in_time])
      (owner, in_time)
    })

    _ = team.close("2026-01")
    came = confirmed + missed
    for (owner, in_time) in owners {
      owner.bill([came - in_time])
      expect owner.rows()
        == ["{10 * confirmed}.00 {10 * came}.00 {10 * came}.00 {20 * missed > confirmed}"]
    }
  })
}

type OrderSize = Int where 1 <= it <= 9
data Delivery { goods: Few, missed: Few, price: Price }

test "an owner is low only for goods that they could have confirmed, whatever those cost" (
  ordered: OrderSize,
  deliveries: [Delivery; 3],
) {
  set_time_limit(120s)
  with_office(team => {
    ann = team.add_owner("Ann", ordered)
    var came = 0, low_months = List<Text>()
    for i, delivery in deliveries {
      month = "2026-0{7 + i}"
      wanted = min(delivery.goods, max(ordered - came, 0))
      came += delivery.goods
      confirmed = max(min(came, ordered) - delivery.missed, 0)
      ann.confirm(confirmed, "{month}-20")
      _ = team.close(month)
      ann.bill([delivery.goods], "{month}-20", delivery.price)
      if wanted > 0 and delivery.missed > 0 { low_months.push(month) }
    }

    judged = ann.verdicts()
    expect judged.keys().filter(month => judged[month]) == low_months
  })
}

// ## Rounding

// Has the owner confirm a part of a line, and bills it late. Returns what July accrued for it, and
// what the report says of that.
fn Team.accrued_and_reported(self, quantity: Str, unit_price: Str, part: Str) -> (Text, Text) {
  line = @add_line("""
    \{"method":"goods","description":"a","quantity":{quantity},"unit_price":{unit_price}}
    """)
  _ = @confirm(line, "2026-07-20", "\"quantity\":{part}")
  accrued = @close("2026-07").json_at("accrued")
  _ = @bill(line, "A-1", "2026-07-20", "\"quantity\":{part},\"amount\":1")
  report = @accountant.get(path)
  estimated = report.json_at("owners.0.months.0.estimated")
  expect report.json_at("owners.0.months.0.billed_at_order_price") == estimated
  (accrued, estimated)
}

test "an estimate that's a hair under half a cent is rounded down, as its accrual was" {
  with_office(team => {
    expect team.accrued_and_reported("999999999.999", "98.7654", "290296452.296")
      == ("28671245229.59", "28671245229.59")
  })
}

type Thousandths = Int where 1_000 <= it <= 999_999
type TenThousandths = Int where 100_000 <= it <= 999_999
type UnitPrice = Decimal(4)

// Returns the part of `whole` whose share of `cents` is as close under a half as any can be. This
// is Euclid's algorithm, in which `cents * part` always leaves `rest` when it's divided by `whole`.
fn part_just_under_a_half(whole: Int, cents: Int) -> Int {
  var (rest, part) = (whole, 0), (next_rest, next_part) = (cents % whole, 1)
  while next_rest > 0 {
    times = rest / next_rest
    (rest, part, next_rest, next_part) =
      (next_rest, next_part, rest - times * next_rest, part - times * next_part)
  }

  steps = whole / rest
  steps - Int(i128(part.floor_mod(steps)) * i128(steps / 2 + 1) % i128(steps))
}

test "a right estimate is reported as it was accrued, however close its rounding" (
  short: Thousandths,
  price: TenThousandths,
) {
  set_time_limit(120s)
  whole = 1_000_000_000_000 - short
  part = part_just_under_a_half(whole, (whole * price + 50_000) / 100_000)
  with_office(team => {
    (accrued, reported) = team.accrued_and_reported(
      "{Quantity.units(whole)}",
      "{UnitPrice.units(price)}",
      "{Quantity.units(part)}",
    )
    expect reported == accrued
  })
}
