// Accountants enter invoices, and credit notes, which are invoices with negative numbers.
import error
import format
import json { Json }
import sql { Row }
import time { Date, YearMonth }
import server/db { Page, Tx }
import server/http { Created }
import server/row_ids { Id }
import server/verbs { Verbs }
import ./access { Accountant, Invoices, Turn }
import ./accrual { Money, Quantity }
import ./calendar { Day }
import ./limits { Paging }
import ./lines
import ./spelling { Name }
import ./terms { Measures, MethodName }

pub fn add_routes(edit router: http.Router<Text>) {
  router.change("POST /invoices", enter)
  router.query("GET /invoices/:id", show)
  router.query("GET /lines/:id/invoices", list_for_line)
}

type ItemAmount = Money where -100_000_000_000 <= it <= 100_000_000_000
type ItemQuantity = Quantity where -1_000_000_000 <= it <= 1_000_000_000

// `delivered_on` is the day when the goods came or the billed work ended, which decides the month
// that the cost belongs to. The date that's printed on the invoice doesn't.
data NewItem {
  line_id: Int,
  delivered_on: Day,
  amount: ItemAmount,
  quantity: ItemQuantity? = none,
  days: ItemQuantity? = none,
  percent: ItemQuantity? = none,
  is_final: Bool = false,
}

type NewItems = List<NewItem> where 1 <= it.size <= 1_000
data NewInvoice is Json { number: Name, items: NewItems }

data Item is Json, Row {
  invoice_id: Int,
  line_id: Int,
  delivered_on: Date,
  month: YearMonth,
  amount: Money,
  billed: Quantity,
}

data Invoice is Json, Row { id: Id<Invoices>, vendor: Text, number: Text }
data InvoiceView is Json { invoice: format.Flat<Invoice>, items: List<Item> }

data BilledLine is Row { id: Int, method: MethodName, vendor: Text }

// Rules in the database refuse a credit note for more than was billed, and a total that's too
// large.
fn enter(accountant: Accountant, edit tx: Tx, new: NewInvoice) -> Created<InvoiceView> {
  turn = access.take_turn(edit tx, accountant)
  billed_lines = tx.all<BilledLine>("""
    select line.id, method, vendor
    from {turn.lines()} join {turn.orders()} on purchase_order.id = line.order_id
    where line.id = any({new.items.map(item => item.line_id)})
    order by line.id
    """)
  vendor = only_vendor(billed_lines)
  (vendor_key, number_key) = (spelling.key(vendor), spelling.key(new.number))
  invoice_id = tx.execute_one<Int>("""
    insert into {turn.invoices()} (vendor, number, vendor_key, number_key, entered_by)
    select {vendor}, {new.number}, {vendor_key}, {number_key}, {turn.viewer.id}
    where not exists (
      select 1 from {turn.invoice_aliases()}
      where invoice_alias.vendor_key = {vendor_key} and invoice_alias.number_key = {number_key})
    on conflict (vendor_key, number_key) do nothing returning id
    """)
    else fail error.conflict("That invoice has already been entered.", code: "duplicate_invoice")

  methods = Map.of(billed_lines, line => (line.id, line.method))
  items = new.items.map(item => {
    method = methods.get(item.line_id) else fail unknown_line()
    calendar.refuse_future("delivered_on", item.delivered_on)
    Item {
      invoice_id,
      line_id: item.line_id,
      delivered_on: item.delivered_on,
      month: calendar.landing_month(item.delivered_on, turn.first_open),
      amount: item.amount,
      billed: method.measure(Measures {
        quantity: item.quantity,
        days: item.days,
        percent: item.percent,
      }),
    }
  })

  _ = tx.insert_all(turn.invoice_items(), items)
  lines.mark_final(edit tx, turn, new.items.filter(item => item.is_final).map(item => item.line_id))
  Created(show(accountant, edit tx, invoice_id))
}

// Takes the numbers of an order's invoices for its new vendor too, or each could be entered again
// in that name. The vendor that the order is leaving keeps just those that were entered in its own.
pub fn take_numbers_for(edit tx: Tx, turn: Turn, order_id: Int, vendor: Str) {
  vendor_key = spelling.key(vendor)
  tx.execute("delete from {turn.invoice_aliases()} where order_id = {order_id}")
  tx.execute("""
    insert into {turn.invoice_aliases()} (order_id, vendor_key, number_key)
    select distinct line.order_id, {vendor_key}, invoice.number_key
    from {turn.lines()}
    join {turn.invoice_items()} on invoice_item.line_id = line.id
    join {turn.invoices()} on invoice.id = invoice_item.invoice_id
    where line.order_id = {order_id} and invoice.vendor_key <> {vendor_key}
    """)
}

fn only_vendor(billed_lines: [BilledLine]) -> Text {
  first = billed_lines.first() else fail unknown_line()
  key = spelling.key(first.vendor)
  if billed_lines.any(line => spelling.key(line.vendor) != key) {
    fail error.bad_request("An invoice's lines have to be on one vendor's orders.")
  }

  first.vendor
}

fn unknown_line() -> error.Error {
  error.with_field(error.bad_request("isn't a line"), "line_id")
}

fn show(accountant: Accountant, edit tx: Tx, id: Int) -> InvoiceView {
  items = access.invoice_items(access.as_viewer(accountant))
  InvoiceView {
    invoice: format.Flat(error.found(tx.find<Invoice>(access.invoices(accountant), id))),
    items: tx.all<Item>("select * from {items} where invoice_id = {id} order by id"),
  }
}

data ListedItem is Json, Row { id: Int, number: Text, item: format.Flat<Item> }

fn list_for_line(accountant: Accountant, edit tx: Tx, id: Int, paging: Paging) -> Page<ListedItem> {
  viewer = access.as_viewer(accountant)
  line = lines.find(edit tx, viewer, id)
  rows: sql.Rows<ListedItem> = """
    select invoice_item.*, invoice.number
    from {access.invoice_items(viewer)} join {access.invoices(accountant)} on invoice.id = invoice_id
    where line_id = {line.id}
    """
  tx.page<ListedItem>(rows, "id", paging.page())
}
