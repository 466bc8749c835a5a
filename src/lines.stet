// Where each line of an order stands.
import error
import format
import json { Json }
import sql { Row }
import server/db { Tx }
import server/http
import server/row_ids { Id }
import server/verbs { Verbs }
import ./access { Lines, Viewer }
import ./terms { Terms }

pub fn add_routes(edit router: http.Router<Text>) { router.query("GET /lines/:id", show) }

pub data Position is Row { id: Int, order_id: Int, terms: Terms }

pub fn positions(viewer: Viewer) -> sql.Rows<Position> { "select * from {access.lines(viewer)}" }

pub fn find(edit tx: Tx, viewer: Viewer, id: Int) -> Position {
  error.found(tx.find<Position>(positions(viewer), id))
}

pub fn of_order(edit tx: Tx, viewer: Viewer, order_id: Int) -> List<Position> {
  tx.all<Position>("select * from {positions(viewer)} line where order_id = {order_id} order by id")
}

pub data LineView is Json { id: Id<Lines>, order_id: Int, terms: format.Flat<Terms> }

pub fn Position.view(self) -> LineView {
  LineView { id: Id<Lines>(@id), order_id: @order_id, terms: format.Flat(@terms) }
}

fn show(viewer: Viewer, edit tx: Tx, id: Int) -> LineView { find(edit tx, viewer, id).view() }
