// Tests of the whole service: several people at once, failures, and who may reach what.
import keys
import tasks
import server/access_test { Customer }
import server/request_search
import server/scenarios { kill, start }
import server/test_db
import ./office { Team, add_person, admin, chairs, cleaning, design, with_office }

with scenarios, keys.Keys, keys.KeyChecks = office.test_keys()

test "documents that race a closing land on one side of it, and none is lost or doubled" {
  set_time_limit(120s)
  with_office(team => {
    line = team.add_line(chairs)
    replies = simulate(only: [], () => tasks.map_index(5, i => match i {
      0 | 1 => team.close("2026-07")
      2 | 3 => team.bill(line, "A-1", "2026-07-10", `"quantity":2,"amount":230`)
      else => team.confirm(line, "2026-07-10", `"quantity":6`)
    }))

    statuses = replies.map(reply => reply.status())
    expect statuses[..2].sorted() == [201, 409] and statuses[2..4].sorted() == [201, 409]

    is_billed =
      replies[if statuses[2] == 201 { 2 } else { 3 }].text_at("items.0.month") == "2026-07"
    is_confirmed = replies[4].text_at("month") == "2026-07"
    expect team.accountant.get("/months/2026-07").json_at("expense")
      == match (is_billed, is_confirmed) {
        (true, true) => "630.00"
        (true, false) => "230.00"
        (false, true) => "600.00"
        (false, false) => "0.00"
      }

    expect team.close("2026-08").json_at("closing_accrual") == "400.00"
    expect test_db.rows("select sum(expense) from figure") == [[some("630.00")]]
  })
}

test "a retry gets the first answer, and books nothing twice" {
  set_time_limit(120s)
  with_office(team => {
    line = team.add_line(chairs)
    billing = Team { ..team, accountant: team.accountant.with_header("idempotency-key", "bill") }
    closer = Team { ..team, accountant: team.accountant.with_header("idempotency-key", "close") }
    fields = `"quantity":2,"amount":230`
    _ = simulate(only: [:lost_reply], () => billing.bill(line, "A-1", "2026-07-10", fields))
    expect billing.bill(line, "A-1", "2026-07-10", fields).status() == 201
    _ = simulate(only: [:lost_reply], () => closer.close("2026-07"))
    expect closer.close("2026-07").json_at("expense") == "230.00"
    expect team.accountant.get("/books").text_at("first_open_month") == "2026-08"
  })
}

test "a closing is saved whole or not at all, whatever fails" {
  set_time_limit(5m)
  with_office(team => {
    _ = team.enter_order("PO-1", [cleaning, cleaning])
    reply = simulate(() => team.close("2026-07"))
    kill()
    start([])

    saved = test_db.rows("""
      select first_open_month, (select count(*) from closed_month), (select count(*) from figure)
      from books
      """)[0]
      .map(cell => cell else "null")
      .join(" ")
    expect saved == "2026-08 1 2" or (saved == "2026-07 0 0" and reply.end is not :status(201))
  })
}

fn with_open_books(scene: fn()) { with_office(_ => scene()) }

// Gives an owner three orders, some confirmations and an invoice.
fn set_up_owner(name: Str, closes_a_month: Bool) -> Customer {
  team = Team {
    accountant: add_person("clerk of {name}", :accountant).client,
    owner: add_person(name, :owner),
  }

  line = team.add_line(chairs.replace("Chairs", name), "{name} 1")
  _ = team.add_line(cleaning.replace("Cleaning", name), "{name} 2")
  _ = team.confirm(
    team.add_line(design.replace("Design", name), "{name} 3"),
    "2026-07-10",
    `"percent":40`,
  )
  for quantity in [2, 6] {
    _ = team.confirm(line, "2026-07-10", "\"quantity\":{quantity}")
  }

  if closes_a_month {
    _ = team.close(team.accountant.get("/books").text_at("first_open_month"))
  }

  _ = team.bill(line, name, "2026-07-10", `"quantity":2,"amount":230`)
  Customer {
    people: [team.owner.client],
    staff: [admin(), team.accountant],
    staff_only: [
      "/accounts/*", "POST /books", "POST /orders", "/orders/:id/owner", "/invoices/*",
      "/lines/:id/invoices", "/lines/:id/final", "/months/*", "/draft/*", "/reports/*",
    ],
  }
}

// This finds each route by itself, including any that's added later. The set-up closes no month,
// since that rightly changes the other owner's lines too. orders.tests covers an owner's figures.
test "each route keeps owners apart, and keeps them out of the accountants' work" {
  set_time_limit(5m)
  access_test.run(with_open_books, name => set_up_owner(name, closes_a_month: false), [
    :shared_reply("GET /books"),
  ])
}

test "no request panics or breaks a rule of the database" (seed: request_search.Seed) {
  set_time_limit(5m)
  request_search.run(
    with_open_books,
    seed,
    name => set_up_owner(name, closes_a_month: true),
    except: ["POST /books"],
  )
}
