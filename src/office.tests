// Helpers for the scenes, which run the real server beside an empty database, on a simulated
// network and clock. The clock starts on 2027-03-01.
import json { Json }
import keys { FakeKeys }
import random
import sql
import server/db { Schema }
import server/scenarios { Reply, TestClient, as_user }
import server/test_db
import ./access { Role }
import ./accrual { Money, Quantity }
import ./database
import ./main as server

const admin_token: Str = "the admin's token for tests"

// The test database accepts any client, so its password is empty.
pub fn test_keys() -> FakeKeys {
  FakeKeys.with_keys([("DATABASE_URL", "".bytes), ("ADMIN_TOKEN", admin_token.bytes)])
}

pub fn with_server(scene: fn()) { test_db.run(server.main, database.Migrations.steps, scene) }

pub fn with_token(name: Str, token: Str) -> TestClient {
  as_user(name).with_header("authorization", "Bearer {token}")
}

pub fn admin() -> TestClient { with_token("admin", admin_token) }

pub data Person { id: Int, client: TestClient }

pub fn add_person(name: Str, role: Role) -> Person {
  body = json.object().text("name", name).text("role", role.name).finish()
  id = admin().post("/accounts", body).int_at("id")
  token = admin().post("/accounts/{id}/token", "").text_at("token")
  Person { id, client: with_token(name, token) }
}

pub data Team { accountant: TestClient, owner: Person }

// Runs a scene whose books are open.
pub fn with_office(first_open: Str = "2026-07", scene: fn(Team)) {
  with_server(() => {
    team = Team {
      accountant: add_person("cy", :accountant).client,
      owner: add_person("ann", :owner),
    }

    expect team.accountant.post("/books", "\{\"first_open_month\":\"{first_open}\"}").status()
      == 201
    scene(team)
  })
}

// A team whose accountant is the first admin, for a scene that doesn't begin with `with_office`.
pub fn admin_and_ann() -> Team {
  Team { accountant: admin(), owner: add_person("ann", :owner) }
}

// Runs a scene in which today's server starts on a database where an older build has run `steps`,
// such as `database.before_journals`, and stored `rows`.
pub fn after_upgrade(steps: [db.Step], rows: [Sql], scene: fn()) {
  test_db.run(server.main, steps, inserts: rows, scene)
}

// Ten chairs for 1,000, 92 days of cleaning for 920, and a design for 5,000.
pub const chairs: Str = `{"method":"goods","description":"Chairs","quantity":10,"unit_price":100}`
pub const cleaning: Str = """
  \{"method":"service","description":"Cleaning","amount":920,
    "starts_on":"2026-07-01","ends_on":"2026-09-30"}
  """

pub const design: Str =
  `{"method":"milestone","description":"Design","amount":5000,"due_on":"2026-08-15"}`

pub const goods_at_ten: Str = `{"method":"goods","description":"a","quantity":200,"unit_price":10}`

pub const yearly_service: Str = """
  \{"method":"service","description":"Rent","amount":12000,
    "starts_on":"2026-01-01","ends_on":"2026-12-31"}
  """

// Returns the JSON for shares that are written like "6100/OPS 60, 6300/LAB 40".
pub fn coding_json(shares: Str) -> Text {
  objects = shares.split(',').filter_map(share => {
    (pair, percent) = share.trim().cut(' ')
    (account, centre) = pair.cut('/')
    "\{\"ledger_account\":\"{account}\",\"cost_centre\":\"{try centre}\",\"percent\":{try percent}}"
  })

  "[{objects.join(",")}]"
}

pub fn coded(line: Str, shares: Str) -> Text {
  "{line.trim_suffix("}")},\"coding\":{coding_json(shares)}}"
}

pub fn Team.enter_order(
  self,
  reference: Str,
  lines: [Str],
  owner_id: Int? = none,
  vendor: Str = "Acme",
) -> Reply {
  @accountant.post(
    "/orders",
    """
      \{"reference":{json.quote(reference)},"vendor":{json.quote(vendor)},
        "owner_id":{owner_id else @owner.id},"lines":[{lines.join(",")}]}
      """,
  )
}

pub data TestLine { id: Int, order_id: Int }

// Enters an order that has just this line.
pub fn Team.add_line(self, line: Str, reference: Str = "PO-1", vendor: Str = "Acme") -> TestLine {
  order = @enter_order(reference, [line], vendor: vendor)
  expect order.text_at("vendor") == vendor
  TestLine { id: order.int_at("lines.0.id"), order_id: order.int_at("id") }
}

pub fn Team.show(self, line: TestLine) -> Reply { @accountant.get("/lines/{line.id}") }

pub fn Team.recode(self, line: TestLine, shares: Str, is_correction: Bool = false) -> Reply {
  more = if is_correction { `,"is_correction":true` } else { "" }
  @accountant.put("/lines/{line.id}/coding", "\{\"coding\":{coding_json(shares)}{more}}")
}

pub fn Team.fix_vendor(self, line: TestLine, vendor: Str) -> Reply {
  @accountant.put("/orders/{line.order_id}/vendor", json.object().text("vendor", vendor).finish())
}

pub fn Team.fix_description(self, line: TestLine, description: Str) -> Reply {
  body = json.object().text("description", description).finish()
  @accountant.put("/lines/{line.id}/description", body)
}

pub fn Team.set_control_accounts(self, accruals: Str, invoices: Str) -> Reply {
  body = json.object().text("accrual_account", accruals).text("invoice_account", invoices).finish()
  @accountant.put("/books/ledger", body)
}

// `measure` is a field of the body, such as `"percent":40`.
pub fn Team.confirm(self, line: TestLine, as_of: Str, measure: Str) -> Reply {
  @owner.client.post("/lines/{line.id}/confirmations", "\{\"as_of\":\"{as_of}\",{measure}}")
}

// `fields` has the item's amount and measure, such as `"quantity":2,"amount":200`.
pub fn item(line: TestLine, delivered_on: Str, fields: Str) -> Text {
  "\{\"line_id\":{line.id},\"delivered_on\":\"{delivered_on}\",{fields}}"
}

pub fn Team.invoice(self, number: Str, items: [Text]) -> Reply {
  @accountant.post("/invoices", "\{\"number\":{json.quote(number)},\"items\":[{items.join(",")}]}")
}

// Enters an invoice that has one item.
pub fn Team.bill(self, line: TestLine, number: Str, delivered_on: Str, fields: Str) -> Reply {
  @invoice(number, [item(line, delivered_on, fields)])
}

// Enters one invoice for that many of January's chairs on each of the lines, at the order's price.
pub fn Team.bill_each(self, number: Str, lines: [TestLine], quantity: Int) -> Reply {
  fields = "\"quantity\":{quantity},\"amount\":{100 * quantity}"
  @invoice(number, lines.map(line => item(line, "2026-01-31", fields)))
}

pub fn is_duplicate(reply: Reply) -> Bool {
  reply.status() == 409 and reply.text_at("code") == "duplicate_invoice"
}

// Stores one item in place of the 100,000 largest ones that it would take to bill this much.
pub fn TestLine.store_bill(self, billed: Quantity, amount: Money, month: Str = "2026-07") {
  number = "stored {@id}"
  with db.Pool = db.new_pool(), db.Db = test_db.of_scene() {
    db.transaction(tx => tx.execute("""
      with added as (insert into invoice values (default, '', '', '', {number}, 1) returning id)
      insert into invoice_item (invoice_id, line_id, delivered_on, month, amount, billed)
      select id, {@id}, ({month} || '-10')::date, {month}, {amount}, {billed} from added
      """))
  }
}

pub fn Team.close(self, month: Str) -> Reply { @accountant.post("/months/{month}/close", "") }

// ## Reading lists

data AnyPage is Json { next: Text? }

// Returns each page of a list in turn. `path` has a query.
pub fn Team.pages(self, path: Str) -> List<Reply> {
  var pages = List<Reply>(), after = ""
  loop {
    page = @accountant.get("{path}&after={after}")
    pages.push(page)
    after = json.decode<AnyPage>(page.body).next else return pages
  }
}

// A row has these without their quotes, and any other field just as the reply wrote it.
const text_fields: [Str] = [
  "name", "reference", "vendor", "description", "since", "month", "ledger_account", "cost_centre",
]

// Returns a row for each item of a list in the reply, with these fields' values between spaces.
pub fn rows_in(reply: Reply, fields: [Str], list: Str = "items") -> List<Text> {
  cells_in(reply, fields, list).map(cells => cells.join(" "))
}

fn cells_in(reply: Reply, fields: [Str], list: Str = "items") -> List<List<Text>> {
  List.filled_by(reply.int_at("{list}.size"), i => fields.map(field => {
    path = "{list}.{i}.{field}"
    if text_fields.has(field) { reply.text_at(path) } else { reply.json_at(path) }
  }))
}

// Returns a page of postings in the form "1 6100/OPS 600.00, 1 6300/LAB -400.00".
pub fn postings_in(page: Reply) -> Text {
  cells_in(page, ["line_id", "ledger_account", "cost_centre", "amount"])
    .map(cells => "{cells[0]} {cells[1]}/{cells[2]} {cells[3]}")
    .join(", ")
}

// Returns a page of a journal in the form "2100 credit 600.00, 6100/OPS debit 600.00".
pub fn journal_in(page: Reply) -> Text {
  cells_in(page, ["ledger_account", "cost_centre", "debit", "credit"])
    .map(cells => "{cells[0]}/{cells[1]}".trim_suffix("/") + " debit {cells[2]} credit {cells[3]}")
    .map(row => row.replace(" debit 0.00", "").replace(" credit 0.00", ""))
    .join(", ")
}

// ## Drawing cases

pub fn one_of<T: Copy>(edit rng: random.Rng, choices: [T]) -> T { choices[rng.below(choices.size)] }
