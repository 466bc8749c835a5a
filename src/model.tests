// Runs generated documents and closings through the server and through a plain model, which counts
// in whole cents and calls none of the server's code. Months are numbered from 0, for July 2026.
import keys
import server/scenarios
import ./office { Team, TestLine, with_office }

with scenarios, keys.Keys, keys.KeyChecks = office.test_keys()

// The prices don't divide evenly, so that rounding matters. A step is a unit of generated progress.
table Kind  | measure: Str | ordered: Int | step: Int | cents: Int {
  goods     | "quantity"   | 4            | 1         | 1_333
  service   | "days"       | 60           | 15        | 10_001
  milestone | "percent"    | 100          | 25        | 99_999
}

const order: [Str] = [
  `{"method":"goods","description":"a","quantity":4,"unit_price":3.3333}`,
  `{"method":"service","description":"b","amount":100.01,"starts_on":"2026-07-20","ends_on":"2026-09-17"}`,
  `{"method":"milestone","description":"c","amount":999.99,"due_on":"2026-08-31"}`,
]

const months: [Str] = ["2026-07", "2026-08", "2026-09", "2026-10", "2026-11", "2026-12"]

type Month = Int where 0 <= it <= 3
type Steps = Int where 0 <= it <= 4
type SignedSteps = Int where -2 <= it <= 4
type Cents = Int where -20_000 <= it <= 90_000

type Action =
  | confirm(Kind, Month, Steps)
  | bill(Kind, Month, SignedSteps, Cents)
  | finish(Kind)
  | reopen(Kind)

// What's entered before one closing.
type Round = List<Action> where it.size <= 5

data Confirmation { dated: Int, landed: Int, quantity: Int }
data Bill { landed: Int, quantity: Int, cents: Int }

data ModelLine {
  kind: Kind,
  confirmations: List<Confirmation> = [],
  bills: List<Bill> = [],
  final_from: Int? = none,
  expensed: Int = 0,
}

fn ModelLine.billed(self, month: Int) -> Int {
  @bills.filter(bill => bill.landed <= month).sum(bill => bill.quantity)
}

fn ModelLine.invoiced(self, month: Int) -> Int {
  @bills.filter(bill => bill.landed <= month).sum(bill => bill.cents)
}

fn ModelLine.received(self, month: Int) -> Int {
  if @kind == :service { return [12, 43].get(month) else 60 }
  known = @confirmations.filter(each => each.landed <= month).sorted_by(each => each.dated)
  known.last()?.quantity else 0
}

fn ModelLine.is_fully_invoiced(self, month: Int) -> Bool {
  @billed(month) >= @kind.ordered or (@final_from is some(from) and from <= month)
}

fn ModelLine.accrual(self, month: Int) -> Int {
  if @is_fully_invoiced(month) { return 0 }
  unbilled = max(@received(month) - @billed(month), 0)
  (2 * @kind.cents * unbilled + @kind.ordered) / (2 * @kind.ordered)
}

fn money(cents: Int) -> Text {
  "{if cents < 0 { "-" } else { "" }}{cents.abs() / 100}.{(cents.abs() % 100).zero_pad(2)}"
}

data World { team: Team, order_id: Int, lines: List<ModelLine>, open: Int = 0, bills: Int = 0 }

fn World.line(self, kind: Kind) -> TestLine { TestLine { id: Int(kind) + 1, order_id: @order_id } }

fn World.act(edit self, action: Action) {
  match action {
    :confirm(kind, dated, steps) => {
      quantity = steps * kind.step
      reply = @team.confirm(@line(kind), "{months[dated]}-15", "\"{kind.measure}\":{quantity}")
      expect reply.status() == if kind == :service { 400 } else { 201 }
      @lines[Int(kind)].confirmations.push(Confirmation {
        dated,
        landed: max(dated, @open),
        quantity,
      })
    }
    :bill(kind, dated, steps, cents) => {
      @bills += 1
      fields = "\"{kind.measure}\":{steps * kind.step},\"amount\":{money(cents)}"
      reply = @team.bill(@line(kind), "N-{@bills}", "{months[dated]}-15", fields)

      edit line = @lines[Int(kind)]
      line.bills.push(Bill { landed: max(dated, @open), quantity: steps * kind.step, cents })
      credits_too_much =
        line.bills.any(bill => line.billed(bill.landed) < 0 or line.invoiced(bill.landed) < 0)
      expect reply.status() == if credits_too_much { 409 } else { 201 }
      if credits_too_much { _ = line.bills.pop() }
    }
    :finish(kind) => {
      expect @team.accountant.put("/lines/{@line(kind).id}/final", "").status() == 200
      edit line = @lines[Int(kind)]
      last_bill = line.bills.map(bill => bill.landed).max() else 0
      if line.final_from is none { line.final_from = max(last_bill, @open) }
    }
    :reopen(kind) => {
      expect @team.accountant.delete("/lines/{@line(kind).id}/final").status() == 200
      @lines[Int(kind)].final_from = none
    }
  }
}

// Returns the month's figures, as the server first showed them.
fn World.close(edit self) -> Text {
  month = @open
  var expense = 0, accrual = 0
  for edit line in @lines {
    to_date = line.invoiced(month) + line.accrual(month)
    expense += to_date - line.expensed
    accrual += line.accrual(month)
    line.expensed = to_date
  }

  milestone = @lines[Int(Kind.milestone)]
  is_flagged =
    month >= 1 and milestone.received(month) < 100 and not milestone.is_fully_invoiced(month)

  closed = @team.close(months[month])
  expect closed.json_at("expense") == money(expense)
  expect closed.json_at("closing_accrual") == money(accrual)
  expect closed.int_at("flagged_lines") == if is_flagged { 1 } else { 0 }
  @open += 1
  @team.accountant.get("/months/{months[month]}/figures").body
}

// Adds up what the server booked for a line in all of its closed months.
fn World.booked_cents(self, kind: Kind) -> Int {
  listed = @team.accountant.get("/lines/{@line(kind).id}/figures")
  List
    .filled_by(listed.int_at("items.size"), i => listed.json_at("items.{i}.expense"))
    .sum(text => text.replace(".", "").to_int() else panic("that's an amount"))
}

test "the books agree with a plain model" (rounds: [Round; 4]) {
  set_time_limit(120s)
  with_office(team => {
    order_id = team.enter_order("PO-1", order).int_at("id")
    var world = World { team, order_id, lines: Kind.all.map(kind => ModelLine { kind }) }
    var closed = List<Text>()
    for round in rounds {
      for action in round { world.act(action) }
      closed.push(world.close())
    }

    // Whatever happened, billing the rest of each line brings its expense to its invoices.
    for kind in Kind.all { world.act(:bill(kind, 0, 4, 777)) }
    _ = world.close()
    for line in world.lines { expect world.booked_cents(line.kind) == line.invoiced(4) }

    for month, first_shown in closed {
      expect team.accountant.get("/months/{months[month]}/figures").body == first_shown
    }
  })
}
