// Tests that an invoice counts once, however its vendor and its number are written.
import json
import keys
import random
import sql
import unicode
import server/scenarios
import ./database
import ./office {
  Team, TestLine, admin, admin_and_ann, after_upgrade, chairs, is_duplicate, one_of, with_office,
}

with scenarios, keys.Keys, keys.KeyChecks = office.test_keys()

// Returns false if the invoice is refused as a duplicate.
fn Team.accepts(self, number: Str, line: TestLine) -> Bool {
  reply = @bill_each(number, [line], 1)
  if reply.status() == 201 {
    expect reply.text_at("number") == number
    return true
  }

  expect is_duplicate(reply)
  false
}

test "a vendor is the same whatever its spaces and unseen marks, but not without a space" {
  with_office("2026-01", team => {
    acme = team.add_line(chairs, vendor: "Acme Ltd")
    expect team.accepts("A-1", acme)
    alike = ["Acme\u{a0}Ltd", "Acme\tLtd", "Acme  Ltd", "\u{feff}Acme Ltd", "Acme\u{200b} Ltd"].map(
      vendor => team.add_line(chairs, "for {vendor}", vendor)
    )
    for line in alike { expect not team.accepts("A-1", line) }
    expect team.bill_each("A-2", alike + [acme], 1).status() == 201
    expect team.accepts("A-1", team.add_line(chairs, "PO-2", "AcmeLtd"))
  })
}

test "a Turkish vendor is the same in either case" {
  with_office("2026-01", team => {
    for (first, second) in [("Yılmaz", "YILMAZ"), ("İnci", "inci")] {
      expect team.accepts("A-1", team.add_line(chairs, "for {first}", first))
      expect not team.accepts("A-1", team.add_line(chairs, "for {second}", second))
    }
  })
}

test "a number is the same whatever its spaces, but not without one" {
  with_office("2026-01", team => {
    line = team.add_line(chairs, vendor: "Acme Ltd")
    expect ["INV 7", "INV\u{a0}7", "INV  7", "INV7"].map(number => team.accepts(number, line))
      == [true, false, false, true]
  })
}

test "text that shows nothing is refused, and changes nothing" {
  with_office("2026-01", team => {
    line = team.add_line(chairs, vendor: "Acme Ltd")
    before = ["/orders", "/orders/1"].map(path => team.accountant.get(path).body)
    for blank in ["  ", "\u{a0}", "\u{feff}", "\u{200b}\t\u{3000}\u{feff}"] {
      expect team.bill_each(blank, [line], 1).status() == 400
      expect team.enter_order(blank, [chairs]).status() == 400
      expect team.enter_order("PO-2", [chairs], vendor: blank).status() == 400
      for (terms, name) in [
        (chairs, `"Chairs"`),
        (office.cleaning[..], `"Cleaning"`),
        (office.design, `"Design"`),
      ] {
        expect team.enter_order("PO-2", [terms.replace(name, json.quote(blank))]).status() == 400
      }

      expect team.fix_vendor(line, blank).status() == 400
      expect team.fix_description(line, blank).status() == 400
    }

    expect ["/orders", "/orders/1"].map(path => team.accountant.get(path).body) == before
  })
}

// ## What an older build stored

// That build compared text by `unicode.name_key` alone.
const older_books: Sql = "insert into books values (1, '2026-01')"

// Each order has one line of chairs, with the same id.
fn older_line(id: Int) -> TestLine { TestLine { id, order_id: id } }

fn older_order(id: Int, vendor: Str) -> Sql {
  """
    with added as (
      insert into purchase_order values (default, 'PO-' || {id}::bigint, {vendor}, 1) returning id)
    insert into line (order_id, description, method, ordered, amount, unit_price)
    select id, 'Chairs', 'goods', 10, 1000, 100 from added
    """
}

fn older_invoice(line_id: Int, vendor: Str, number: Str) -> Sql {
  (vendor_key, number_key) = (unicode.name_key(vendor), unicode.name_key(number))
  """
    with added as (
      insert into invoice values (default, {vendor}, {number}, {vendor_key}, {number_key}, 1)
      returning id)
    insert into invoice_item (invoice_id, line_id, delivered_on, month, amount, billed)
    select id, {line_id}, '2026-01-31', '2026-01', 100, 1 from added
    """
}

const older_january: Sql = """
  with booked as (insert into figure values
    ('2026-01', 1, 1, 0, 0, 0, 100, 100, 0, 0, false, 0, 0, 100, 1),
    ('2026-01', 2, 1, 0, 0, 0, 200, 200, 0, 0, false, 0, 0, 200, 2)),
  posted as (insert into posting values
    ('2026-01', 1, 'UNCODED', 'UNCODED', 100), ('2026-01', 2, 'UNCODED', 'UNCODED', 200)),
  netted as (insert into journal_row values
    ('2026-01', 'INVOICES', '', 0, 300), ('2026-01', 'UNCODED', 'UNCODED', 300, 0)),
  closed as (
    insert into closed_month values ('2026-01', 1, now(), 2, 0, 0, 0, 0, 300, 300, 0, 0, 2, 2))
  update books set first_open_month = '2026-02'
  """

test "an older build's invoices all still count, and none is entered again" {
  (plain, pasted) = ("Acme Ltd", "Acme\u{a0}Ltd")
  invoices = [(1, plain, "A-1"), (2, pasted, "A-1"), (2, pasted, "B-1")]
  rows = [older_books, older_order(1, plain), older_order(2, pasted)]
    + invoices.map(((line_id, vendor, number)) => older_invoice(line_id, vendor, number))
    + [older_january]
  after_upgrade(database.before_keys_were_respelled, rows, () => {
    team = admin_and_ann()
    expect admin().get("/months/2026-01").json_at("invoiced") == "300.00"
    expect office.journal_in(admin().get("/months/2026-01/journal"))
      == "INVOICES credit 300.00, UNCODED/UNCODED debit 300.00"
    for i, (line_id, vendor, number) in invoices {
      shown = admin().get("/invoices/{i + 1}")
      expect shown.text_at("vendor") == vendor and shown.text_at("number") == number
      expect shown.int_at("items.0.line_id") == line_id
      for id in 1..=2 { expect not team.accepts(number, older_line(id)) }
    }

    expect team.close("2026-02").json_at("expense") == "0.00"
  })
}

// ## Any spelling

const spaces: List<Char> = List
  .filled_by(0x3001, code => code)
  .filter_map(code => Char.of(u32(code)))
  .filter(c => c.is_space())

// Returns a spelling that reads as `name` does. That's in lower case, with its accents apart.
fn spell(edit rng: random.Rng, name: Str) -> Text {
  var text = ""
  for c in " {name} ".chars {
    match c {
      ' ' => for _ in 0..=rng.below(2) {
        text.push_char(one_of(edit rng, spaces))
        text.add(one_of(edit rng, ["", "", "\u{200b}"]))
      }
      'i' => text.push_char(one_of(edit rng, ['i', 'ı', 'I', 'İ']))
      else => text.push_char(one_of(edit rng, [c, unicode.upper_char(c)]))
    }

    text.add(one_of(edit rng, ["", "", "", "\u{200b}", "\u{feff}"]))
  }

  if rng.below(2) == 0 { text = unicode.nfc(text) }
  if rng.below(2) == 0 { unicode.trim(text) } else { text }
}

// No two of these are the same, though some differ only by a space or an accent.
const vendors: [Str] = ["bi\u{301}ro z\u{307}", "biro z\u{307}", "biro z", "biroz"]
const numbers: [Str] = ["i\u{323} 7", "i 7", "i7"]

data Entered { order: Int, vendor: Text, number: Text }

// Orders are numbered from 1, and each has one line.
data Books { vendors: List<Text> = [], invoices: List<Entered> = [] }

fn Books.has_seen(self, order: Int, number: Str) -> Bool {
  vendor = @vendors[order - 1]
  @invoices.any(invoice => {
    invoice.number == number and (invoice.vendor == vendor or @vendors[invoice.order - 1] == vendor)
  })
}

// Adds an order that an older build billed once. It may have fixed the vendor afterward.
fn Books.add_older_order(edit self, edit rng: random.Rng) -> List<Sql> {
  order = @vendors.size + 1
  (first, last) = (one_of(edit rng, vendors), one_of(edit rng, vendors))
  number = one_of(edit rng, numbers)
  @vendors.push(last)
  @invoices.push(Entered { order, vendor: first, number })

  // The marks keep the older build from refusing this as a repeat of another order's.
  spelled = spell(edit rng, number) + "\u{feff}".repeat(4 * order - 4)
  fixed = spell(edit rng, last)
  var rows: List<Sql> = [
    older_order(order, fixed),
    older_invoice(order, spell(edit rng, first), spelled),
  ]
  (vendor_key, number_key) = (unicode.name_key(fixed), unicode.name_key(spelled))
  rows.push("""
    insert into invoice_alias select {order}, {vendor_key}, {number_key} from invoice
    where id = {order} and vendor_key <> {vendor_key}
    """)
  rows
}

test "an invoice is accepted just if it's new, whatever the spelling or the build" (seed: Int) {
  set_time_limit(120s)
  var rng = random.new(seed), books = Books {}, rows: List<Sql> = [older_books]
  for _ in 0..6 { rows.append(books.add_older_order(edit rng)) }

  after_upgrade(database.before_keys_were_respelled, rows, () => {
    team = admin_and_ann()
    for _ in 0..16 {
      order = 1 + rng.below(books.vendors.size)
      if rng.below(3) == 0 {
        vendor = one_of(edit rng, vendors)
        expect team.fix_vendor(older_line(order), spell(edit rng, vendor)).status() == 200
        books.vendors[order - 1] = vendor
      }

      number = one_of(edit rng, numbers)
      is_new = not books.has_seen(order, number)
      expect team.accepts(spell(edit rng, number), older_line(order)) == is_new
      if is_new {
        books.invoices.push(Entered { order, vendor: books.vendors[order - 1], number })
      }
    }

    expect admin().get("/draft").json_at("invoiced") == "{100 * books.invoices.size}.00"
  })
}
