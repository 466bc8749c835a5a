// Runs generated orders, documents and closings through the server and through model.tests.
import json { Json }
import keys
import random
import server/scenarios { Reply }
import ./ledger_model { Journal, Ledger, Share }
import ./model {
  Bill, Confirmation, Day, Figure, Line, LineView, Money, Quantity, Totals, month_text,
}
import ./office { Person, Team, TestLine, add_person, one_of, with_server }

with scenarios, keys.Keys, keys.KeyChecks = office.test_keys()

// ## What's generated

// The books open in one of these months, so a history has a new year, and often a 29th of February.
table Start | month: Int {
  autumn    | 12 * 2023 + 9
  december  | 12 * 2023 + 11
  common    | 12 * 2024 + 10
}

// A date is given from the first open month, so most documents are late and a few are early.
table Timing | months_ago: Int {
  last_month | 1
  this_month | 0
  two_months | 2
  next_month | -1
  long_ago   | 4
}

type PartOfMonth = middle | first | last
data When { timing: Timing, part: PartOfMonth }

type UnitPrice = Decimal(4)

// These don't divide evenly, so that rounding matters.
table Price | unit_price: UnitPrice | cents: Int {
  thirds    | 3.3333                | 10_001
  large     | 1_234.5678            | 99_999
  tiny      | 0.005                 | 3
}

table Lot | size: Quantity {
  one     | 1
  eighth  | 0.125
  crate   | 2.5
}

type Lots = Int where 1 <= it <= 7
type Days = Int where 1 <= it <= 130
type Terms = goods(Price, Lots, Lot) | milestone(Price, When) | service(Price, When, Days)

// A bill's amount is this percent of the order's price for its quantity, plus these cents.
table Markup | percent: Int | cents: Int {
  high       | 130          | 0
  exact      | 100          | 0
  just_over  | 105          | 1
  low        | 80           | 0
  freight    | 100          | 2_500
  rebate     | 100          | -100
}

type Owner = ann | bo
type Pick = Int where it >= 0  // Which line, going round those that there are.
type Sixths = Int where 0 <= it <= 6
type SignedSixths = Int where -3 <= it <= 6
data Item { line: Pick, when: When, sixths: SignedSixths, markup: Markup, ending: Ending }

type Ending = more | more_still | more_again | is_final  // Most items aren't final.
type Items = List<Item> where 1 <= it.size <= 3
type OrderLines = List<Terms> where 1 <= it.size <= 3

// These overlap, tie and leave cents over, and some use a control account's code.
table Coding | shares: Str {
  thirds     | "6100/OPS 33.333, 6100/LAB 33.334, 61/OPS 33.333"
  tied       | "6200/C 45, 6100/OPS 45, 6200/A 10"
  whole      | "6100/LAB 100"
  halves     | "UNCODED/UNCODED 50, ACCRUALS/- 50"
  lopsided   | "61-0/A 0.001, 6200/A 14.285, 6200/C 57.143, 2100/OPS 28.571"
}

table Control | accruals: Str | invoices: Str {
  numbered    | "2100"        | "2000"
  swapped     | "INVOICES"    | "ACCRUALS"
  starting    | "ACCRUALS"    | "INVOICES"
}

// Every order starts as Acme's.
table Vendor | spelling: Str | company: Str {
  shouted    | " ACME"       | "Acme"
  birch      | "Birch"       | "Birch"
  acme       | "Acme"        | "Acme"
}

type Action =
  | confirm(Pick, When, Sixths)
  | bill(Item)
  | invoice(Items)
  | order(Owner, OrderLines)
  | hand_over(Pick, Owner)
  | finish(Pick)
  | reopen(Pick)
  | recode(Pick, Coding, Bool)
  | set_control(Control)
  | fix_vendor(Pick, Vendor)
  | fix_description(Pick)

// What's entered before one closing.
type Round = List<Action> where it.size <= 9

// ## Taking each step in both

// The model's lines have no text, so nothing that it books can depend on these.
data Naming { vendor: Vendor = :acme, description: Text = "x" }
data Label is Json { line_id: Int, vendor: Text, description: Text }

data EnteredItem { order_id: Int, number: Text, body: Text }

data World {
  team: Team,
  owners: List<Person>,
  open: Int,
  lines: List<Line> = [],
  figures: List<Figure> = [],
  ledger: Ledger = Ledger {},
  journals: List<Journal> = [],
  documents: Int = 0,
  namings: Map<Int, Naming> = Map(),  // By the line's id.
  labels: List<List<Label>> = [],     // Those of each closed month's postings.
  entered: List<EnteredItem> = [],
}

fn World.naming(self, line_id: Int) -> Naming { @namings.get(line_id) else Naming {} }

fn World.day(self, when: When) -> Day {
  month = @open - when.timing.months_ago
  Day {
    month,
    day: match when.part {
      :first => 1
      :middle => 15
      :last => model.days_in(month)
    },
  }
}

fn Line.test_line(self) -> TestLine { TestLine { id: @id, order_id: @order_id } }

// Returns that many sixths of the line, rounded away from zero.
fn Line.part(self, sixths: Int) -> Int { sixths.sign() * (@units * sixths.abs()).ceil_div(6) }

fn Line.measure(self, units: Int) -> Text {
  name = match @kind {
    :goods => "quantity"
    :service(_) => "days"
    :milestone(_) => "percent"
  }

  "\"{name}\":{@unit * units}"
}

// Returns the model's line, still without its ids, and the fields that ask the server for it.
fn World.new_line(self, terms: Terms) -> (Line, Text) {
  blank = Line { id: 0, order_id: 0, owner_id: 0, kind: :goods, units: 1, unit: 1, cents: 0 }
  match terms {
    :goods(price, units, lot) => {
      cents = (price.unit_price.units * lot.size.units * units + 50_000) / 100_000
      (
        Line { ..blank, units, unit: lot.size, cents },
        "\"method\":\"goods\",\"quantity\":{lot.size * units},\"unit_price\":{price.unit_price}",
      )
    }
    :milestone(price, when) => (
      Line { ..blank, kind: :milestone(@day(when)), units: 8, unit: 12.5, cents: price.cents },
      """
        "method":"milestone","amount":{Money.units(price.cents)},"due_on":"{@day(when).text()}"
        """,
    )
    :service(price, when, days) => {
      var term: List<Day> = [@day(when)]
      for i in 1..days { term.push(term[i - 1].next()) }
      fields = """
        "method":"service","amount":{Money.units(price.cents)},
        "starts_on":"{term[0].text()}","ends_on":"{term[days - 1].text()}"
        """
      (Line { ..blank, kind: :service(term), units: days, cents: price.cents }, fields)
    }
  }
}

fn World.order(edit self, owner: Owner, terms: [Terms]) {
  @documents += 1
  owner_id = @owners[Int(owner)].id
  new = terms.map(each => @new_line(each))
  var bodies = new.map(((_, fields)) => "\{\"description\":\"x\",{fields}}")

  // An order's last line comes with a coding.
  coding = Coding.all[@documents % Coding.all.size]
  bodies[new.size - 1] = office.coded(bodies[new.size - 1], coding.shares)
  reply = @team.enter_order("PO-{@documents}", bodies.map(body => body[..]), owner_id)
  for i, (line, _) in new {
    @lines.push(Line {
      ..line,
      id: reply.int_at("lines.{i}.id"),
      order_id: reply.int_at("id"),
      owner_id,
    })
  }

  @ledger.codings[reply.int_at("lines.{new.size - 1}.id")] = coding.for_model()
}

fn Coding.for_model(self) -> List<Share> { json.decode<List<Share>>(office.coding_json(@shares)) }

// Both owners try, and only the order's own is heard.
fn World.confirm(edit self, pick: Int, as_of: Day, sixths: Int) {
  edit line = @lines[pick % @lines.size]
  units = line.part(sixths)
  for owner in @owners {
    reply = Team { ..@team, owner }.confirm(line.test_line(), as_of.text(), line.measure(units))
    expect reply.status()
      == if line.kind is :service(_) { 400 } else if owner.id == line.owner_id { 201 } else { 404 }
  }

  line.confirmations.push(Confirmation { as_of, landed: max(as_of.month, @open), units })
}

// An invoice is accepted or refused whole, and is never accepted twice.
fn World.invoice(edit self, items: [Item]) {
  @documents += 1
  var lines = copy @lines, bodies = List<Text>()
  for item in items {
    edit line = lines[item.line % lines.size]
    (day, units) = (@day(item.when), line.part(item.sixths))
    cents = units.sign() * line.price(units.abs()) * item.markup.percent / 100 + item.markup.cents
    line.bills.push(Bill { delivered: day.month, landed: max(day.month, @open), units, cents })
    fields = """
      {line.measure(units)},"amount":{Money.units(cents)},"is_final":{item.ending == :is_final}
      """
    bodies.push(office.item(line.test_line(), day.text(), fields))
  }

  for item in items {
    if item.ending == :is_final { lines[item.line % lines.size].mark_final(@open) }
  }

  billed = items.map(item => lines[item.line % lines.size].test_line())
  if billed.any(line => @naming(line.id).vendor.company != @naming(billed[0].id).vendor.company) {
    expect @team.invoice("N-{@documents}", bodies).status() == 400
    return
  }

  is_refused = lines.any(line => line.is_credited_too_much())
  expect @team.invoice("N-{@documents}", bodies).status() == if is_refused { 409 } else { 201 }
  if is_refused { return }
  expect @team.invoice("n-{@documents}", bodies).text_at("code") == "duplicate_invoice"
  @lines = lines
  for i, line in billed {
    @entered.push(EnteredItem {
      order_id: line.order_id,
      number: "N-{@documents}",
      body: bodies[i],
    })
  }
}

// Whatever an order's vendor is now called, nothing that billed it is accepted again.
fn World.fix_vendor(edit self, fixed: TestLine, vendor: Vendor) {
  expect @team.fix_vendor(fixed, vendor.spelling).text_at("vendor") == vendor.spelling
  for line in @lines {
    if line.order_id == fixed.order_id {
      @namings.get_or_insert(line.id, Naming {}).vendor = vendor
    }
  }

  for item in @entered.filter(item => item.order_id == fixed.order_id) {
    expect @team.invoice(item.number, [item.body]).text_at("code") == "duplicate_invoice"
  }
}

fn World.act(edit self, action: Action) {
  match action {
    :confirm(pick, when, sixths) => @confirm(pick, @day(when), sixths)
    :bill(item) => @invoice([item])
    :invoice(items) => @invoice(items)
    :order(owner, terms) => @order(owner, terms)
    :hand_over(pick, owner) => {
      (order_id, owner_id) = (@lines[pick % @lines.size].order_id, @owners[Int(owner)].id)
      reply = @team.accountant.put("/orders/{order_id}/owner", "\{\"owner_id\":{owner_id}}")
      expect reply.status() == 200
      for edit line in @lines {
        if line.order_id == order_id { line.owner_id = owner_id }
      }
    }
    :finish(pick) => {
      edit line = @lines[pick % @lines.size]
      expect @team.accountant.put("/lines/{line.id}/final", "").status() == 200
      line.mark_final(@open)
    }
    :reopen(pick) => {
      edit line = @lines[pick % @lines.size]
      expect @team.accountant.delete("/lines/{line.id}/final").status() == 200
      line.final_from = none
    }
    :recode(pick, coding, is_correction) => {
      line = @lines[pick % @lines.size].test_line()
      reply = @team.recode(line, coding.shares, is_correction)
      expect field<List<Share>>(reply, "coding") == coding.for_model()
      @ledger.codings[line.id] = coding.for_model()
      @ledger.is_corrected[line.id] = is_correction
    }
    :set_control(control) => {
      expect @team.set_control_accounts(control.accruals, control.invoices).status() == 200
      @ledger.accrual_account = control.accruals
      @ledger.invoice_account = control.invoices
    }
    :fix_vendor(pick, vendor) => @fix_vendor(@lines[pick % @lines.size].test_line(), vendor)
    :fix_description(pick) => {
      @documents += 1
      (line, description) = (@lines[pick % @lines.size].test_line(), "x{@documents}")
      expect @team.fix_description(line, description).status() == 200
      @namings.get_or_insert(line.id, Naming {}).description = description
    }
  }
}

fn field<T: Json + Owned>(reply: Reply, name: Str) -> T { json.decode<T>(reply.json_at(name)) }

// `path` is the draft's, or a closed month's.
fn World.journal_at(self, path: Str) -> Journal {
  Journal {
    rows: field<List<ledger_model.Row>>(@team.accountant.get("{path}/journal"), "items"),
    postings: field<List<ledger_model.Posting>>(@team.accountant.get("{path}/postings"), "items"),
  }
}

fn World.labels_at(self, path: Str) -> List<Label> {
  field<List<Label>>(@team.accountant.get("{path}/postings"), "items")
}

fn World.label(self, line_id: Int) -> Label {
  naming = @naming(line_id)
  Label { line_id, vendor: naming.vendor.spelling, description: naming.description }
}

fn World.close(edit self) {
  var figures = List<Figure>()
  for edit line in @lines {
    if line.close(@open) is some(figure) { figures.push(figure) }
  }

  journal = @ledger.close(figures)
  expect @journal_at("/draft") == journal
  labels = journal.postings.map(posting => @label(posting.line_id))
  expect @labels_at("/draft") == labels
  @journals.push(journal)
  @labels.push(labels)

  expect field<List<Figure>>(@team.accountant.get("/draft/figures"), "items") == figures
  expect json.decode<Totals>(@team.accountant.get("/draft").body) == model.totals(@open, figures)
  expect json.decode<Totals>(@team.close(month_text(@open)).body) == model.totals(@open, figures)
  @figures.append(figures)
  @open += 1
}

fn World.compare_lines(self) {
  for order_id, lines in @lines.group_by(line => line.order_id) {
    shown = field<List<LineView>>(@team.accountant.get("/orders/{order_id}"), "lines")
    expect shown == lines.map(line => line.view())
  }
}

fn World.compare_stale_accruals(self) {
  for months in [0, 1, 3] {
    shown = @team.accountant.get("/reports/stale-accruals?months={months}")
    expect field<List<model.StaleAccrual>>(shown, "items")
      == @lines.filter_map(line => line.stale(months))
  }
}

fn World.compare_owner_estimates(self) {
  for months in [2, 12] {
    shown = @team.accountant.get("/reports/owner-estimates?months={months}")
    worst_first = @owners
      .filter_map(owner => model.owner_estimates(@lines, owner.id, @open - months, @open))
      .sorted_by(owner => (not owner.is_regularly_low, -owner.months_too_low))
    expect field<List<model.OwnerEstimates>>(shown, "owners") == worst_first
  }
}

// Each closed month still has the figures and the journal that it was closed with, and only a
// line's present owner can read that line's.
fn World.compare_closed_months(self, first: Int) {
  totals = field<List<Totals>>(@team.accountant.get("/months"), "items")
  expect totals.size == @open - first
  for month in first..@open {
    figures = @figures.filter(figure => figure.month == month_text(month))
    shown = @team.accountant.get("/months/{month_text(month)}/figures")
    expect field<List<Figure>>(shown, "items") == figures
    expect totals[month - first] == model.totals(month, figures)
    expect @journal_at("/months/{month_text(month)}") == @journals[month - first]
    expect @labels_at("/months/{month_text(month)}") == @labels[month - first]
  }

  for line in @lines {
    for owner in @owners {
      shown = owner.client.get("/lines/{line.id}/figures")
      if owner.id == line.owner_id {
        expect field<List<Figure>>(shown, "items")
          == @figures.filter(each => each.line_id == line.id)
      } else {
        expect shown.status() == 404
      }
    }
  }
}

// Whatever happened, billing all of each line brings its expense to its invoices.
fn World.settle(edit self) {
  for pick in 0..@lines.size {
    if @naming(@lines[pick].id).vendor == :birch { @act(:fix_vendor(pick, :acme)) }
  }

  when = When { timing: :last_month, part: :last }
  @invoice(List.filled_by(@lines.size, line => Item {
    line,
    when,
    sixths: 6,
    markup: :high,
    ending: :more,
  }))

  for _ in 0..2 { @close() }
  for line in @lines {
    booked = field<List<Figure>>(@team.accountant.get("/lines/{line.id}/figures"), "items")
    expect booked.sum(figure => figure.expense) == Money.units(line.invoiced(model.ever))
  }
}

// With every accrual gone, correcting all the lines to one pair leaves nothing on any other.
fn World.gather(edit self, first: Int) {
  for line in 0..@lines.size { @act(:recode(line, :whole, true)) }
  @close()

  var balances = Map<Text, Money>()
  for month in first..@open {
    for row in @journal_at("/months/{month_text(month)}").rows {
      place = if row.cost_centre == "" {
        "control"
      } else {
        "{row.ledger_account}/{row.cost_centre}"
      }

      balances.get_or_insert(place, 0) += row.debit - row.credit
    }
  }

  invoiced = Money.units(@lines.sum(line => line.invoiced(model.ever)))
  balances.get_or_insert("6100/LAB", 0) -= invoiced
  balances.get_or_insert("control", 0) += invoiced
  expect balances.all((_, balance) => balance == 0)
}

fn play(start: Start, anns: [Terms], bos: [Terms], rounds: [Round]) {
  with_server(() => {
    owners: List<Person> = [add_person("ann", :owner), add_person("bo", :owner)]
    team = Team { accountant: add_person("cy", :accountant).client, owner: owners[0] }
    _ = team.accountant.post("/books", "\{\"first_open_month\":\"{month_text(start.month)}\"}")

    var world = World { team, owners, open: start.month }
    world.order(:ann, anns)
    world.order(:bo, bos)
    for round in rounds {
      for action in round { world.act(action) }
      world.compare_lines()
      world.compare_stale_accruals()
      world.close()
    }

    world.compare_owner_estimates()
    world.settle()
    world.compare_owner_estimates()
    world.gather(start.month)
    world.compare_closed_months(start.month)
  })
}

test "the books agree with a plain model" (
  start: Start,
  anns: OrderLines,
  bos: OrderLines,
  rounds: [Round; 6],
) {
  set_time_limit(120s)
  play(start, anns, bos, rounds)
}

// Mostly small deliveries, bills and credit notes, which keep a line open for many months.
fn busy_action(edit rng: random.Rng) -> Action {
  line = rng.below(3)
  when = When {
    timing: one_of(edit rng, [
      Timing.last_month,
      :last_month,
      :this_month,
      :this_month,
      :two_months,
    ]),
    part: one_of(edit rng, PartOfMonth.all),
  }

  item = Item {
    line,
    when,
    sixths: one_of(edit rng, [1, 1, 1, 2, 0, -1, -1]),
    markup: one_of(edit rng, Markup.all),
    ending: :more,
  }

  match rng.below(20) {
    0 => :hand_over(line, one_of(edit rng, Owner.all))
    1..=7 => :confirm(line, when, one_of(edit rng, [2, 3, 4, 5, 6, 6]))
    else => :bill(item)
  }
}

fn busy_round(edit rng: random.Rng) -> Round {
  var round = List.filled_by(6, _ => busy_action(edit rng))
  for _ in 0..rng.below(3) {
    round.push(match rng.below(5) {
      0 => :set_control(one_of(edit rng, Control.all))
      else => :recode(rng.below(3), one_of(edit rng, Coding.all), rng.below(2) == 0)
    })
  }

  round.push(match rng.below(2) {
    0 => :fix_vendor(rng.below(3), one_of(edit rng, Vendor.all))
    else => :fix_description(rng.below(3))
  })

  round
}

// The histories above seldom pile many documents on one line, which the reports need.
test "the books agree with a plain model when a few lines are busy" (seed: Int, start: Start) {
  set_time_limit(120s)
  var rng = random.new(seed)
  when = When { timing: :this_month, part: :middle }
  play(
    start,
    [:goods(one_of(edit rng, Price.all), 6, :crate), :milestone(:large, when)],
    [one_of(edit rng, [Terms.goods(:large, 7, :one), :service(:thirds, when, 100)])],
    List.filled_by(7, _ => busy_round(edit rng)),
  )
}
