// An accountant opens the books once, by saying which month is the first to be closed.
import error
import json { Json }
import sql { Row }
import time { YearMonth }
import server/db { Tx }
import server/http { Created, SignedIn }
import server/verbs { Verbs }
import ./access { Accountant }
import ./calendar

pub fn add_routes(edit router: http.Router<Text>) {
  router.change("POST /books", open)
  router.query("GET /books", show)
}

data Books is Json, Row { first_open_month: YearMonth }

fn open(accountant: Accountant, edit tx: Tx, new: Books) -> Created<Books> {
  calendar.refuse_future("first_open_month", new.first_open_month.first_day())
  Created(
    tx.execute_one<Books>("""
      insert into {access.books_to_open(accountant)} (first_open_month)
      values ({new.first_open_month})
      on conflict (id) do nothing returning *
      """)
      else fail error.conflict("The books are already open.", code: "books_already_open")
  )
}

fn show(_: SignedIn<Text>, edit tx: Tx) -> Books {
  Books { first_open_month: access.first_open_month(edit tx) }
}
