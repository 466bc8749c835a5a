// Accountants enter orders, and each order has an owner.
import error
import format
import json { Json }
import sql { Row }
import server/db { Page, Tx }
import server/http { Created }
import server/row_ids { Id }
import server/verbs { Verbs }
import ./access { Accountant, Orders, Turn, Viewer }
import ./codings { LineCoding }
import ./invoices
import ./limits { Paging }
import ./lines { LineView }
import ./spelling { Name }
import ./terms { NewLine, Terms }

pub fn add_routes(edit router: http.Router<Text>) {
  router.change("POST /orders", enter)
  router.read("GET /orders", list)
  router.query("GET /orders/:id", show)
  router.change("PUT /orders/:id/owner", hand_over)
  router.change("PUT /orders/:id/vendor", fix_vendor)
}

type NewLines = List<NewLine> where 1 <= it.size <= 1_000

data NewOrder is Json { reference: Name, vendor: Name, owner_id: Int, lines: NewLines }
data LineToAdd is Row { order_id: Int, terms: Terms }

data Order is Json, Row { id: Id<Orders>, reference: Text, vendor: Text, owner_id: Int }
data OrderView is Json { order: format.Flat<Order>, lines: List<LineView> }

fn enter(accountant: Accountant, edit tx: Tx, new: NewOrder) -> Created<OrderView> {
  turn = access.take_turn(edit tx, accountant)
  check_owner(edit tx, accountant, new.owner_id)
  id = tx.execute_one<Int>("""
    insert into {turn.orders()} (reference, vendor, owner_id)
    values ({new.reference}, {new.vendor}, {new.owner_id})
    on conflict (reference) do nothing returning id
    """)
    else fail error.conflict("An order has that reference.", code: "duplicate_order")

  _ = tx.insert_all(
    turn.lines(),
    new.lines.map(line => LineToAdd { order_id: id, terms: line.terms() }),
  )
  save_codings(edit tx, turn, id, new.lines)
  Created(show(turn.viewer, edit tx, id))
}

// An order's lines get their ids in the order that they were given.
fn save_codings(edit tx: Tx, turn: Turn, order_id: Int, new_lines: [NewLine]) {
  ids = tx.all<Int>("select id from {turn.lines()} where order_id = {order_id} order by id")
  var given = List<LineCoding>()
  for i, line in new_lines {
    coding = line.coding() else continue
    given.push(LineCoding { line_id: ids[i], month: turn.first_open, shares: json.AsText(coding) })
  }

  codings.save(edit tx, turn, given)
}

fn check_owner(edit tx: Tx, accountant: Accountant, id: Int) {
  found = tx.one<Int>("select id from {access.accounts(accountant)} where id = {id}")
  _ = error.check_field("owner_id", found, "isn't an account")
}

fn list(viewer: Viewer, paging: Paging) -> Page<Order> {
  db.page<Order>(access.orders(viewer), "id", paging.page())
}

fn show(viewer: Viewer, edit tx: Tx, id: Int) -> OrderView {
  order = error.found(tx.find<Order>(access.orders(viewer), id))
  positions = lines.of_order(edit tx, viewer, id)
  OrderView { order: format.Flat(order), lines: lines.views(edit tx, viewer, positions) }
}

data NewOwner is Json { owner_id: Int }

// Only an owner can confirm progress, so someone has to take over when one leaves.
fn hand_over(accountant: Accountant, edit tx: Tx, id: Int, new: NewOwner) -> OrderView {
  turn = access.take_turn(edit tx, accountant)
  check_owner(edit tx, accountant, new.owner_id)
  tx.must_change("update {turn.orders()} set owner_id = {new.owner_id} where id = {id}")
  show(turn.viewer, edit tx, id)
}

data NewVendor is Json { vendor: Name }

fn fix_vendor(accountant: Accountant, edit tx: Tx, id: Int, new: NewVendor) -> OrderView {
  turn = access.take_turn(edit tx, accountant)
  tx.must_change("update {turn.orders()} set vendor = {new.vendor} where id = {id}")
  invoices.take_numbers_for(edit tx, turn, id, new.vendor)
  tx.log_after_commit("account {turn.viewer.id} set the vendor of order {id}")
  show(turn.viewer, edit tx, id)
}
