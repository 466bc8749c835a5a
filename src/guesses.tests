import keys
import server/scenarios { Reply, set_peer }
import ./accrual { Quantity }
import ./office { Team, TestLine, add_person, chairs, cleaning, design, rows_in, with_office }

with scenarios, keys.Keys, keys.KeyChecks = office.test_keys()

const path: Str = "/reports/owner-estimates"

fn guess(estimated: Money, billed_at_order_price: Money) -> Guess {
  month = YearMonth { year: 2026, month: 7 }
  Guess { owner_id: 1, name: "ann", month, estimated, invoiced: 50, billed_at_order_price }
}

expect not guess(100, 105).is_too_low() and guess(100, 105.01).is_too_low()
expect not guess(0, 0).is_too_low() and guess(0, 0.01).is_too_low()
expect is_regularly_low(3, 6) and not is_regularly_low(3, 7) and not is_regularly_low(2, 2)

test "an owner who's low month after month is named, and one who's right isn't" {
  with_office(team => {
    bo = Team { ..team, owner: add_person("bo", :owner) }
    (anns, bos) = (team.add_line(chairs), bo.add_line(design, "PO-2"))
    for i, month in ["2026-07", "2026-08", "2026-09"] {
      _ = team.confirm(anns, "{month}-20", "\"quantity\":{2 * i + 2}")
      _ = bo.confirm(bos, "{month}-20", "\"percent\":{20 * i + 10}")
      _ = team.close(month)
      _ = team.bill(anns, "A-{i}", "{month}-20", `"quantity":1,"amount":100`)
      _ = team.bill(anns, "B-{i}", "{month}-20", `"quantity":1,"amount":100`)
      _ = team.bill(bos, "C-{i}", "{month}-20", `"percent":20,"amount":1000`)
    }

    report = team.accountant.get(path)
    expect report.text_at("owners.0.name") == "bo"
    expect report.json_at("owners.0.is_regularly_low") == "true"
    expect report.json_at("owners.0.months.2")
      == `{"month":"2026-09","estimated":500.00,"invoiced":1000.00,`
        + `"billed_at_order_price":1000.00,"is_too_low":true}`
    expect report.int_at("owners.1.months.size") == 3
    expect report.int_at("owners.1.months_too_low") == 0
    expect team.accountant.get("{path}?months=2").json_at("owners.0.is_regularly_low") == "false"
    expect team.owner.client.get(path).status() == 403
  })
}

test "one miss counts once, against whoever owned the order then" {
  with_office(team => {
    line = team.add_line(chairs)
    for month in ["2026-07", "2026-08", "2026-09"] { _ = team.close(month) }
    bo = add_person("bo", :owner)
    _ = team.accountant.put("/orders/{line.order_id}/owner", "\{\"owner_id\":{bo.id}}")
    _ = team.bill(line, "A-1", "2026-07-20", `"quantity":10,"amount":1000`)

    report = team.accountant.get(path)
    expect report.int_at("owners.size") == 1 and report.text_at("owners.0.name") == "ann"
    expect report.int_at("owners.0.months_too_low") == 1
    expect report.json_at("owners.0.months.0.estimated") == "0.00"
  })
}

test "an owner isn't blamed for bills out of order, a later delivery, a service or a late order" {
  with_office(team => {
    (goods, service) = (team.add_line(chairs), team.add_line(cleaning, "PO-2"))
    _ = team.confirm(goods, "2026-07-20", `"quantity":3`)
    _ = team.confirm(goods, "2026-08-20", `"quantity":5`)
    for month in ["2026-07", "2026-08"] { _ = team.close(month) }

    _ = team.bill(goods, "A-3", "2026-09-20", `"quantity":5,"amount":900`)
    _ = team.bill(goods, "A-2", "2026-08-20", `"quantity":2,"amount":200`)
    _ = team.bill(goods, "A-1", "2026-07-20", `"quantity":3,"amount":300`)
    _ = team.bill(service, "B-1", "2026-07-31", `"days":31,"amount":900`)
    _ = team.bill(team.add_line(design, "PO-3"), "C-1", "2026-07-20", `"percent":100,"amount":5000`)

    report = team.accountant.get(path)
    expect report.int_at("owners.0.months.size") == 2
    expect report.json_at("owners.0.months.0.estimated") == "300.00"
    expect report.json_at("owners.0.months.1.estimated") == "200.00"
    expect report.int_at("owners.0.months_too_low") == 0
  })
}

test "an owner isn't blamed for freight, or for a price that a credit note took back" {
  with_office(team => {
    line = team.add_line(chairs)
    _ = team.confirm(line, "2026-07-20", `"quantity":3`)
    _ = team.close("2026-07")
    _ = team.bill(line, "A-1", "2026-07-20", `"quantity":3,"amount":400`)
    _ = team.bill(line, "A-2", "2026-07-20", `"quantity":0,"amount":25`)
    _ = team.bill(line, "C-1", "2026-07-20", `"quantity":0,"amount":-100`)
    expect team.accountant.get(path).json_at("owners.0.months.0")
      == `{"month":"2026-07","estimated":300.00,"invoiced":300.00,`
        + `"billed_at_order_price":300.00,"is_too_low":false}`
  })
}

test "an owner isn't blamed for an accrual that an accountant's final mark released" {
  with_office(team => {
    line = team.add_line(chairs)
    _ = team.confirm(line, "2026-07-20", `"quantity":6`)
    _ = team.bill(line, "A-1", "2026-07-20", `"quantity":4,"amount":400,"is_final":true`)
    _ = team.close("2026-07")
    _ = team.bill(line, "A-2", "2026-07-20", `"quantity":2,"amount":200`)
    expect team.accountant.get(path).json_at("owners.0.months.0")
      == `{"month":"2026-07","estimated":600.00,"invoiced":600.00,`
        + `"billed_at_order_price":600.00,"is_too_low":false}`
  })
}

test "an owner isn't blamed for an accrual that an earlier, mistaken bill hid" {
  with_office(team => {
    line = team.add_line(chairs)
    _ = team.bill(line, "A-1", "2026-07-20", `"quantity":4,"amount":400`)
    _ = team.confirm(line, "2026-08-20", `"quantity":4`)
    for month in ["2026-07", "2026-08"] { _ = team.close(month) }
    _ = team.bill(line, "C-1", "2026-07-20", `"quantity":-4,"amount":-400`)
    _ = team.bill(line, "A-2", "2026-08-20", `"quantity":4,"amount":400`)
    expect team.accountant.get(path).json_at("owners.0.months.0")
      == `{"month":"2026-08","estimated":400.00,"invoiced":400.00,`
        + `"billed_at_order_price":400.00,"is_too_low":false}`
  })
}

// Returns each of an owner's months, as its `estimated`, `invoiced`, `billed_at_order_price` and
// `is_too_low`.
fn month_rows(report: Reply, place: Int) -> List<Text> {
  fields = ["estimated", "invoiced", "billed_at_order_price", "is_too_low"]
  rows_in(report, fields, "owners.{place}.months")
}

test "a higher price doesn't make an owner low, and a discount doesn't hide one who is" {
  with_office("2026-01", team => {
    goods = `{"method":"goods","description":"a","quantity":600,"unit_price":10}`
    bob = Team { ..team, owner: add_person("Bob", :owner) }
    cy = Team { ..team, owner: add_person("Cy", :owner) }
    (bobs, cys) = (bob.add_line(goods), cy.add_line(goods, "PO-2"))
    for i, day in ["2026-01-31", "2026-02-28", "2026-03-31"] {
      _ = bob.confirm(bobs, day, "\"quantity\":{100 * i + 100}")
      _ = cy.confirm(cys, day, "\"quantity\":{100 * i + 70}")
      _ = team.close(day[..7])
      _ = team.bill(bobs, "A-{i}", day, `"quantity":100,"amount":1100`)
      _ = team.bill(cys, "B-{i}", day, `"quantity":100,"amount":700`)
    }

    report = team.accountant.get(path)
    expect report.text_at("owners.0.name") == "Cy" and report.text_at("owners.1.name") == "Bob"
    expect report.json_at("owners.0.is_regularly_low") == "true"
    expect report.json_at("owners.1.is_regularly_low") == "false"
    expect month_rows(report, 0) == List.filled(3, "700.00 700.00 1000.00 true")
    expect month_rows(report, 1) == List.filled(3, "1000.00 1100.00 1000.00 false")
  })
}

test "an owner isn't blamed for more than was ordered, which they can't confirm" {
  with_office("2026-01", team => {
    line = team.add_line(chairs)
    _ = team.confirm(line, "2026-01-31", `"quantity":10`)
    _ = team.close("2026-01")
    _ = team.bill(line, "A-1", "2026-01-31", `"quantity":12,"amount":1200`)

    report = team.accountant.get(path)
    expect report.int_at("owners.0.months_too_low") == 0
    expect month_rows(report, 0) == ["1000.00 1200.00 1000.00 false"]
  })
}

// This is the one exception to rule 9 in NOTES.md.
test "a rebate that keeps a final line in a closing has that month's late bills judged" {
  has_rebate = each(false, true)
  with_office(team => {
    line = team.add_line(chairs)
    _ = team.bill(line, "A-1", "2026-07-20", `"quantity":4,"amount":400,"is_final":true`)
    _ = team.close("2026-07")
    if has_rebate {
      _ = team.bill(line, "C-1", "2026-07-20", `"quantity":0,"amount":-10`)
    }

    _ = team.close("2026-08")
    _ = team.bill(line, "A-2", "2026-08-20", `"quantity":2,"amount":200`)
    expect team.verdicts().get("2026-08") == if has_rebate { some(true) } else { none }
  })
}

// An owner, and their order for 200 goods at 10.
data Account { team: Team, name: Text, line: TestLine }

const goods_at_ten: Str = `{"method":"goods","description":"a","quantity":200,"unit_price":10}`

fn Team.open_account(self, name: Str) -> Account {
  team = Team { ..self, owner: add_person(name, :owner) }
  Account { team, name, line: team.add_line(goods_at_ten, name) }
}

fn Account.confirm(self, quantity: Int, day: Str = "2026-01-31") {
  expect @team.confirm(@line, day, "\"quantity\":{quantity}").status() == 201
}

// Enters a bill at the order's price, or a credit note.
fn Account.try_bill(self, quantity: Int, day: Str) -> Reply {
  count = @team.accountant.get("/lines/{@line.id}/invoices").int_at("items.size")
  @team.bill(@line, "{@line.id}-{count}", day, "\"quantity\":{quantity},\"amount\":{10 * quantity}")
}

fn Account.bill(self, quantities: [Int], day: Str = "2026-01-31") {
  for quantity in quantities { expect @try_bill(quantity, day).status() == 201 }
}

// Returns the owner's months, as `month_rows` does, or none of them if they aren't in the report.
fn Account.rows(self) -> List<Text> {
  report = @team.accountant.get(path)
  for place in 0..report.int_at("owners.size") {
    if report.text_at("owners.{place}.name") == @name { return month_rows(report, place) }
  }

  []
}

test "a mistaken bill that's credited after the closing neither blames an owner nor hides one" {
  with_office("2026-01", team => {
    var ann = team.open_account("Ann"), bob = team.open_account("Bob")
    for day in ["2026-01-31", "2026-02-28", "2026-03-31"] {
      ann.line = ann.team.add_line(goods_at_ten, "A {day}")
      bob.line = bob.team.add_line(goods_at_ten, "B {day}")
      ann.confirm(100, day)
      bob.confirm(70, day)
      for account in [ann, bob] { account.bill([100], day) }
      _ = team.close(day[..7])
      ann.bill([-100, 102], day)
      bob.bill([-100, 100], day)
    }

    expect ann.rows() == List.filled(3, "1000.00 1020.00 1020.00 false")
    expect bob.rows() == List.filled(3, "700.00 1000.00 1000.00 true")
    report = team.accountant.get(path)
    expect report.text_at("owners.0.name") == "Bob"
    expect [0, 1].map(i => report.json_at("owners.{i}.is_regularly_low")) == ["true", "false"]
  })
}

test "a credit note cancels the latest bills before it, and what's billed again is late" {
  with_office("2026-01", team => {
    (cy, di) = (team.open_account("Cy"), team.open_account("Di"))
    di.confirm(50)
    for account in [cy, di] { account.bill([100]) }
    _ = team.close("2026-01")
    cy.bill([50, -50])
    di.bill([-30, 30])

    expect cy.rows().is_empty()
    expect di.rows() == ["700.00 1000.00 1000.00 true"]
  })
}

test "a miss is measured against the whole month's deliveries" {
  with_office("2026-01", team => {
    (ann, bob, cy) = (team.open_account("Ann"), team.open_account("Bob"), team.open_account("Cy"))
    for account in [ann, bob] {
      account.confirm(100)
      account.bill([100])
    }

    cy.bill([60])
    _ = team.close("2026-01")
    ann.bill([5])
    bob.bill([6])
    cy.bill([40])

    expect ann.rows() == ["1000.00 1050.00 1050.00 false"]
    expect bob.rows() == ["1000.00 1060.00 1060.00 true"]
    expect cy.rows() == ["600.00 1000.00 1000.00 true"]
  })
}

test "a credit note cancels only the bills before it, and only those of its own month" {
  with_office("2026-01", team => {
    (ann, bob) = (team.open_account("Ann"), team.open_account("Bob"))
    for account in [ann, bob] { account.confirm(20) }
    ann.bill([100])
    bob.bill([20])
    _ = team.close("2026-01")
    ann.bill([102, -100])
    bob.bill([-10, 30], "2026-02-28")
    _ = team.close("2026-02")
    bob.bill([20], "2026-02-28")

    expect ann.rows() == ["1000.00 1020.00 1020.00 false"]
    expect bob.rows() == ["300.00 400.00 400.00 true"]
  })
}

type Chairs = Int where 0 <= it <= 3
type Closings = Int where 1 <= it <= 3
type Mishap = nothing | early_final_mark | mistaken_bill(credited_after: Closings)

// What the vendor charges for a chair that was ordered at 100.
table Price | each: Int {
  dear      | 110
  cheap     | 30
  free      | 0
  agreed    | 100
}

// What really came in a month, how many chairs its owner's total missed, and how it was billed.
data Truth {
  delivered: Chairs,
  missed: Chairs,
  billed_after: Closings,
  price: Price,
  mishap: Mishap,
}

// This starts from what happened, and knows nothing of how the report works it out.
test "an owner is low in just the months when they confirmed too few" (truths: [Truth; 3]) {
  set_time_limit(120s)
  months: List<Text> = ["2026-07", "2026-08", "2026-09", "2026-10", "2026-11"]
  with_office(team => {
    line = team.add_line(chairs.replace(`"quantity":10`, `"quantity":50`))
    _ = team.bill(line, "A-0", "2026-06-20", `"quantity":3,"amount":300`)
    var total = 3
    for now, month in months {
      if truths.get(now) is some(truth) {
        total += truth.delivered
        _ = team.confirm(line, "{month}-20", "\"quantity\":{total - truth.missed}")
        _ = match truth.mishap {
          :nothing => team.accountant.delete("/lines/{line.id}/final")
          :early_final_mark => team.accountant.put("/lines/{line.id}/final", "")
          :mistaken_bill(_) => team.bill_chairs(line, "M", month, 2)
        }
      }

      expect team.close(month).status() == 201
      for then, truth in truths {
        if then + truth.billed_after == now + 1 {
          _ = team.bill_chairs(line, "A", months[then], truth.delivered, truth.price)
        }

        if truth.mishap is :mistaken_bill(after) and then + after == now + 1 {
          _ = team.bill_chairs(line, "C", months[then], -2)
        }
      }
    }

    judged = team.verdicts()
    for i, truth in truths {
      if judged.get(months[i]) is some(is_too_low) {
        expect is_too_low == (truth.missed > 0)
      } else {
        expect truth.delivered == 0 or truth.mishap != :nothing
      }
    }
  })
}

type Guessed = Int where 0 <= it <= 12
type Billed = Int where -3 <= it <= 6
type Mistaken = Int where 1 <= it <= 9
type MonthsAgo = Int where 0 <= it <= 1

// A mistaken bill is credited after that many closings, and then the real document comes.
data Episode {
  confirmed: Guessed,
  mistaken: Mistaken,
  mistaken_ago: MonthsAgo,
  closings: MonthsAgo,
  billed: Billed,
  billed_ago: MonthsAgo,
}

// Ann and Bob have the same history, except that only Bob's vendor makes mistakes.
test "a bill that's credited in full before the next one changes nothing in the report" (
  episodes: [Episode; 5],
) {
  set_time_limit(120s)
  with_office("2026-01", team => {
    (ann, bob) = (team.open_account("Ann"), team.open_account("Bob"))
    _ = team.close("2026-01")
    var open = 2
    for episode in episodes {
      for account in [ann, bob] { account.confirm(episode.confirmed, "2026-0{open}-20") }
      mistaken_day = "2026-0{open - episode.mistaken_ago}-20"
      bob.bill([episode.mistaken], mistaken_day)
      for _ in 0..episode.closings {
        expect team.close("2026-0{open}").status() == 201
        open += 1
      }

      bob.bill([-episode.mistaken], mistaken_day)
      day = "2026-0{open - episode.billed_ago}-20"
      expect bob.try_bill(episode.billed, day).status()
        == ann.try_bill(episode.billed, day).status()
      expect bob.rows() == ann.rows()
    }
  })
}

type Confirmed = Int where 1 <= it <= 180
type Missed = Int where 1 <= it <= 20
type Percent = Int where 0 <= it <= 100

test "how much of what an owner confirmed was billed in time changes nothing in the report" (
  confirmed: Confirmed,
  missed: Missed,
  part: Percent,
) {
  set_time_limit(120s)
  with_office("2026-01", team => {
    owners = [0, confirmed * part / 100, confirmed].map(in_time => {
      account = team.open_account("owner {team.accountant.get("/orders").int_at("items.size")}")
      account.confirm(confirmed)
      account.bill([in_time])
      (account, in_time)
    })

    _ = team.close("2026-01")
    came = confirmed + missed
    for (account, in_time) in owners {
      account.bill([came - in_time])
      expect account.rows()
        == ["{10 * confirmed}.00 {10 * came}.00 {10 * came}.00 {20 * missed > confirmed}"]
    }
  })
}

type OrderedChairs = Int where 1 <= it <= 9
data Delivery { chairs: Chairs, missed: Chairs, price: Price }

test "an owner is low only for chairs that they could have confirmed, whatever those cost" (
  ordered: OrderedChairs,
  deliveries: [Delivery; 3],
) {
  set_time_limit(120s)
  with_office(team => {
    line = team.add_line(chairs.replace(`"quantity":10`, "\"quantity\":{ordered}"))
    var came = 0, low_months = List<Text>()
    for i, delivery in deliveries {
      month = "2026-0{7 + i}"
      wanted = min(delivery.chairs, max(ordered - came, 0))
      came += delivery.chairs
      confirmed = max(min(came, ordered) - delivery.missed, 0)
      expect team.confirm(line, "{month}-20", "\"quantity\":{confirmed}").status() == 201
      _ = team.close(month)
      _ = team.bill_chairs(line, "A", month, delivery.chairs, delivery.price)
      if wanted > 0 and delivery.missed > 0 { low_months.push(month) }
    }

    judged = team.verdicts()
    expect judged.keys().filter(month => judged[month]) == low_months
  })
}

fn Team.bill_chairs(
  self,
  line: TestLine,
  series: Str,
  month: Str,
  count: Int,
  price: Price = :agreed,
) -> Reply {
  fields = "\"quantity\":{count},\"amount\":{price.each * count}"
  @bill(line, "{series}-{month}", "{month}-20", fields)
}

// Returns each month that the report judges, and whether it's too low.
fn Team.verdicts(self) -> Map<Text, Bool> {
  report = json.parse(@accountant.get(path).body)
  var judged = Map<Text, Bool>()
  for owner in report.at("owners").items() {
    for each in owner.at("months").items() {
      judged[each.at("month").text()] = each.at("is_too_low").bool()
    }
  }

  judged
}

// Has the owner confirm a part of a line, and bills it late. Returns what July accrued for it, and
// what the report says of that.
fn Team.accrued_and_reported(self, quantity: Str, unit_price: Str, part: Str) -> (Text, Text) {
  line = @add_line("""
    \{"method":"goods","description":"a","quantity":{quantity},"unit_price":{unit_price}}
    """)
  _ = @confirm(line, "2026-07-20", "\"quantity\":{part}")
  accrued = @close("2026-07").json_at("accrued")
  _ = @bill(line, "A-1", "2026-07-20", "\"quantity\":{part},\"amount\":1")
  report = @accountant.get(path)
  estimated = report.json_at("owners.0.months.0.estimated")
  expect report.json_at("owners.0.months.0.billed_at_order_price") == estimated
  (accrued, estimated)
}

test "an estimate that's a hair under half a cent is rounded down, as its accrual was" {
  with_office(team => {
    expect team.accrued_and_reported("999999999.999", "98.7654", "290296452.296")
      == ("28671245229.59", "28671245229.59")
  })
}

type Thousandths = Int where 1_000 <= it <= 999_999
type TenThousandths = Int where 100_000 <= it <= 999_999
type UnitPrice = Decimal(4)

// Returns the part of `whole` whose share of `cents` is as close under a half as any can be. This
// is Euclid's algorithm, in which `cents * part` always leaves `rest` when it's divided by `whole`.
fn part_just_under_a_half(whole: Int, cents: Int) -> Int {
  var (rest, part) = (whole, 0), (next_rest, next_part) = (cents % whole, 1)
  while next_rest > 0 {
    times = rest / next_rest
    (rest, part, next_rest, next_part) =
      (next_rest, next_part, rest - times * next_rest, part - times * next_part)
  }

  steps = whole / rest
  steps - Int(i128(part.floor_mod(steps)) * i128(steps / 2 + 1) % i128(steps))
}

test "a right estimate is reported as it was accrued, however close its rounding" (
  short: Thousandths,
  price: TenThousandths,
) {
  set_time_limit(120s)
  whole = 1_000_000_000_000 - short
  part = part_just_under_a_half(whole, (whole * price + 50_000) / 100_000)
  with_office(team => {
    (accrued, reported) = team.accrued_and_reported(
      "{Quantity.units(whole)}",
      "{UnitPrice.units(price)}",
      "{Quantity.units(part)}",
    )
    expect reported == accrued
  })
}

test "the report is given the time that a year of many lines takes" {
  with_office(team => {
    set_peer("sql", :slow(12s))
    expect team.accountant.with_timeout(10m).get(path).status() == 200
  })
}
