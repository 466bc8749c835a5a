// An order's owner says how much of a line had been done by some day. Each confirmation is a total
// and not an addition, so one that's sent twice does no harm, and a later one can correct it.
import error
import json { Json }
import sql { Row }
import time { Date, YearMonth }
import server/db { Page, Tx }
import server/http { Created }
import server/row
import server/verbs { Verbs }
import ./access { Viewer }
import ./accrual { Count }
import ./calendar { Day }
import ./limits { Paging }
import ./lines
import ./terms { Measures }

pub fn add_routes(edit router: http.Router<Text>) {
  router.change("POST /lines/:id/confirmations", confirm)
  router.query("GET /lines/:id/confirmations", list)
}

data NewConfirmation is Json { as_of: Day, quantity: Count? = none, percent: Count? = none }

data Confirmation is Json, Row {
  id: Int,
  line_id: Int,
  confirmed_by: Int,
  as_of: Date,
  month: YearMonth,
  confirmed: Count,
}

fn confirm(viewer: Viewer, edit tx: Tx, id: Int, new: NewConfirmation) -> Created<Confirmation> {
  turn = access.take_owners_turn(edit tx, viewer, id)
  line = lines.find(edit tx, viewer, id).terms
  if line.method == :service {
    fail error.conflict("A service accrues by the calendar.", code: "needs_no_confirmation")
  }

  calendar.refuse_future("as_of", new.as_of)
  confirmed = line.method.measure(Measures { quantity: new.quantity, percent: new.percent })
  if confirmed > line.ordered { fail error.bad_request("That's more than was ordered.") }

  month = calendar.landing_month(new.as_of, turn.first_open)
  Created(row.required(tx.execute_one<Confirmation>("""
    insert into {turn.confirmations()} (line_id, confirmed_by, as_of, month, confirmed)
    values ({id}, {viewer.id}, {new.as_of}, {month}, {confirmed})
    returning *
    """)))
}

fn list(viewer: Viewer, edit tx: Tx, id: Int, paging: Paging) -> Page<Confirmation> {
  line = lines.find(edit tx, viewer, id)
  rows = access.confirmations(viewer).where("line_id = {line.id}")
  tx.page<Confirmation>(rows, "id", paging.page())
}
