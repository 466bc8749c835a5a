// Tests of the whole service: several people at once, failures, and who may reach what.
import keys
import tasks
import server/access_test { Customer }
import server/request_search
import server/scenarios { Reply, TestClient, anonymous, kill, set_peer, start }
import server/test_db
import server/two_worlds
import ./office {
  Team, TestLine, add_person, admin, admin_and_ann, chairs, cleaning, coded, design, item,
  journal_in, with_office,
}

with scenarios, keys.Keys, keys.KeyChecks = office.test_keys()

test "documents that race a closing land on one side of it, and none is lost or doubled" {
  set_time_limit(120s)
  with_office(team => {
    line = team.add_line(chairs)
    replies = simulate(only: [], () => tasks.map_index(5, i => match i {
      0 | 1 => team.close("2026-07")
      2 | 3 => team.bill(line, "A-1", "2026-07-10", `"quantity":2,"amount":230`)
      else => team.confirm(line, "2026-07-10", `"quantity":6`)
    }))

    statuses = replies.map(reply => reply.status())
    expect statuses[..2].sorted() == [201, 409] and statuses[2..4].sorted() == [201, 409]

    is_billed =
      replies[if statuses[2] == 201 { 2 } else { 3 }].text_at("items.0.month") == "2026-07"
    is_confirmed = replies[4].text_at("month") == "2026-07"
    expect team.accountant.get("/months/2026-07").json_at("expense")
      == match (is_billed, is_confirmed) {
        (true, true) => "630.00"
        (true, false) => "230.00"
        (false, true) => "600.00"
        (false, false) => "0.00"
      }

    expect team.close("2026-08").json_at("closing_accrual") == "400.00"
    expect test_db.rows("select sum(expense) from figure") == [[some("630.00")]]
  })
}

test "an order, a final mark and two credit notes that race a closing each count once" {
  set_time_limit(120s)
  with_office(team => {
    line = team.add_line(chairs)
    _ = team.confirm(line, "2026-07-10", `"quantity":6`)
    _ = team.bill(line, "A-1", "2026-07-10", `"quantity":2,"amount":230`)
    replies = simulate(only: [], () => tasks.map_index(5, i => match i {
      0 => team.close("2026-07")
      1 => team.enter_order("PO-2", [cleaning])
      2 => team.accountant.put("/lines/{line.id}/final", "")
      else => team.bill(line, "C-{i}", "2026-07-10", `"quantity":-2,"amount":-230`)
    }))

    statuses = replies.map(reply => reply.status())
    expect statuses[..3] == [201, 201, 200] and statuses[3..].sorted() == [201, 409]

    is_final = replies[2].text_at("final_month") == "2026-07"
    is_credited =
      replies[if statuses[3] == 201 { 3 } else { 4 }].text_at("items.0.month") == "2026-07"
    expect test_db.rows("select expense from figure where line_id = 1")
        .map(row => row[0] else "null")
        .join("")
      == match (is_final, is_credited) {
        (true, true) => ""  // It was finished at no cost, and so left out.
        (true, false) => "230.00"
        (false, true) => "600.00"
        (false, false) => "630.00"
      }

    // All that's left is 62 days of cleaning.
    expect team.close("2026-08").json_at("closing_accrual") == "620.00"
    expect test_db.rows("select sum(expense) from figure") == [[some("620.00")]]
  })
}

test "a correction and new control accounts that race a closing count in just one month" {
  set_time_limit(120s)
  with_office(team => {
    line = team.add_line(coded(chairs, "1/OLD 100"))
    _ = team.confirm(line, "2026-07-10", `"quantity":6`)
    _ = team.bill(line, "A-1", "2026-07-10", `"quantity":2,"amount":230`)
    replies = simulate(only: [], () => tasks.map_index(3, i => match i {
      0 => team.close("2026-07")
      1 => team.recode(line, "1/NEW 100", is_correction: true)
      else => team.set_control_accounts("B", "C")
    }))

    expect replies.map(reply => reply.status()) == [201, 200, 200]
    _ = team.close("2026-08")

    july = journal_in(team.accountant.get("/months/2026-07/journal"))
    var in_july = List<Text>(), in_august = List<Text>()
    if july.contains("NEW") {
      in_july.push("1/NEW debit 630.00")
    } else {
      in_july.push("1/OLD debit 630.00")
      in_august.push("1/NEW debit 630.00, 1/OLD credit 630.00")
    }

    if july.contains("ACCRUALS") {
      in_july.push("ACCRUALS credit 400.00, INVOICES credit 230.00")
      in_august.push("ACCRUALS debit 400.00, B credit 400.00")
    } else {
      in_july.push("B credit 400.00, C credit 230.00")
    }

    expect july == in_july.join(", ")
    expect journal_in(team.accountant.get("/months/2026-08/journal")) == in_august.join(", ")
  })
}

test "a retry gets the first answer, and books nothing twice" {
  set_time_limit(120s)
  with_office(team => {
    line = team.add_line(chairs)
    billing = Team { ..team, accountant: team.accountant.with_header("idempotency-key", "bill") }
    closer = Team { ..team, accountant: team.accountant.with_header("idempotency-key", "close") }
    fields = `"quantity":2,"amount":230`
    _ = simulate(only: [:lost_reply], () => billing.bill(line, "A-1", "2026-07-10", fields))
    expect billing.bill(line, "A-1", "2026-07-10", fields).status() == 201
    _ = simulate(only: [:lost_reply], () => closer.close("2026-07"))
    expect closer.close("2026-07").json_at("expense") == "230.00"
    expect team.accountant.get("/books").text_at("first_open_month") == "2026-08"
  })
}

test "a closing is saved whole or not at all, whatever fails" {
  set_time_limit(5m)
  with_office(team => {
    _ = team.enter_order("PO-1", [cleaning, cleaning])
    reply = simulate(() => team.close("2026-07"))
    kill()
    start([])

    saved = test_db.rows("""
      select first_open_month, (select count(*) from closed_month), (select count(*) from figure),
        (select count(*) from posting), (select count(*) from journal_row)
      from books
      """)[0]
      .map(cell => cell else "null")
      .join(" ")
    expect saved == "2026-08 1 2 2 2"
      or (saved == "2026-07 0 0 0 0" and reply.end is not :status(201))
  })
}

// Each has a scene of its own, since the server can't open a new connection to so slow a database.
test "each route that goes through every line may take minutes" {
  (method, path, status) = each(
    ("GET", "/draft", 200),
    ("GET", "/draft/figures", 200),
    ("GET", "/draft/journal", 200),
    ("GET", "/draft/postings", 200),
    ("POST", "/months/2026-07/close", 201),
    ("GET", "/reports/stale-accruals", 200),
    ("GET", "/reports/owner-estimates", 200),
  )

  with_office(team => {
    _ = team.add_line(cleaning)
    set_peer("sql", :slow(12s))
    expect team.accountant.with_timeout(10m).call(method, path, "").status() == status
  })
}

test "each list that has pages takes a limit of 1 to 200" {
  with_office(team => {
    _ = team.add_line(chairs)
    _ = team.close("2026-07")
    for path in [
      "/accounts", "/orders", "/lines/1/confirmations", "/lines/1/invoices", "/lines/1/figures",
      "/draft/figures", "/draft/journal", "/draft/postings", "/months", "/months/2026-07/figures",
      "/months/2026-07/journal", "/months/2026-07/postings", "/reports/stale-accruals",
    ] {
      expect [0, 1, 200, 201].map(limit => team.accountant.get("{path}?limit={limit}").status())
        == [400, 200, 200, 400]
    }
  })
}

fn with_open_books(scene: fn()) { with_office(_ => scene()) }

// How far an owner's orders have come. A closing rightly changes any line that isn't finished, so
// only the first and last of these leave the other owner's lines alone.
type Stage = never_closed | closed_once | settled

fn Team.close_next(self) {
  _ = @close(@accountant.get("/books").text_at("first_open_month"))
}

// Gives an owner three orders, some confirmations and an invoice.
fn set_up_owner(name: Str, stage: Stage) -> Customer {
  team = Team {
    accountant: add_person("clerk of {name}", :accountant).client,
    owner: add_person(name, :owner),
  }

  goods = team.add_line(coded(chairs.replace("Chairs", name), "6100/OPS 100"), "{name} 1")
  service = team.add_line(cleaning.replace("Cleaning", name), "{name} 2")
  milestone = team.add_line(design.replace("Design", name), "{name} 3")
  _ = team.confirm(milestone, "2026-07-10", `"percent":40`)
  for quantity in [2, 6] {
    _ = team.confirm(goods, "2026-07-10", "\"quantity\":{quantity}")
  }

  if stage != :never_closed { team.close_next() }
  _ = team.bill(goods, name, "2026-07-10", `"quantity":2,"amount":230`)
  _ = team.recode(goods, "6100/OPS 60, 6300/LAB 40", is_correction: true)
  _ = team.fix_description(goods, "{name} fixed")
  for line in [goods, service, milestone] { _ = team.fix_vendor(line, "Vendor of {name}") }
  if stage == :settled {
    // If any of the milestone's work were billed, a lower confirmation would bring it back.
    _ = team.invoice("{name} last", [
      item(goods, "2026-07-10", `"quantity":4,"amount":410,"is_final":true`),
      item(service, "2026-07-10", `"days":92,"amount":900`),
      item(milestone, "2026-07-10", `"percent":0,"amount":5000,"is_final":true`),
    ])
    team.close_next()
  }

  everyone: List<TestClient> = [team.owner.client, team.accountant, admin()]
  Customer {
    people: [team.owner.client],
    staff: [admin(), team.accountant],
    staff_only: [
      "/accounts/*", "POST /books", "/books/ledger", "POST /orders", "/orders/:id/owner",
      "/invoices/*", "/lines/:id/invoices", "/lines/:id/final", "/lines/:id/coding",
      "/lines/:id/description", "/orders/:id/vendor", "/months/*", "/draft/*", "/reports/*",
    ],
    refused: [(team.accountant, "POST /accounts/*")],
    never_changes: if stage != :settled {
      []
    } else {
      [
        (everyone, "select * from closed_month where month <= '2026-08' order by month"),
        (everyone, "select * from figure where month <= '2026-08' order by month, line_id"),
        (everyone, "select * from posting where month <= '2026-08' order by 1, 2, 3, 4"),
        (everyone, "select * from journal_row where month <= '2026-08' order by 1, 2, 3"),
      ]
    },
  }
}

// These find each route by themselves, including any that's added later.
test "each route keeps owners apart, and keeps them out of the accountants' work" {
  set_time_limit(5m)
  access_test.run(with_open_books, name => set_up_owner(name, :never_closed), [
    :shared_reply("GET /books"),
  ])
}

test "each route keeps owners' closed figures apart, and nobody's request changes them" {
  set_time_limit(5m)
  access_test.run(
    with_open_books,
    name => set_up_owner(name, :settled),
    [:shared_reply("GET /books"), :untested("POST /books")],  // It only works before any closing.
    read_rows: test_db.rows,
  )
}

test "no request panics or breaks a rule of the database" (seed: request_search.Seed) {
  set_time_limit(5m)
  request_search.run(with_open_books, seed, name => set_up_owner(name, :closed_once), except: [
    "POST /books",
  ])
}

// The access test knows a leak by a name or a changed row, and figures have neither. These two play
// a scene twice, and compare everything that Bo is sent.
test "an owner can't tell what another's lines accrued, were billed or are coded to" {
  set_time_limit(5m)
  two_worlds.run(office.with_server, worlds => {
    (ann, bo) = two_owners()
    line = ann.add_line(chairs, "PO-2")
    _ = worlds.secretly_either(
      owner: ann.owner.client,
      outsiders: [bo.owner.client, anonymous()],
      () => accrue_and_bill(ann, line, 6, `"quantity":2,"amount":230`),
      () => accrue_and_bill(ann, line, 1, `"quantity":1,"amount":90,"is_final":true`),
    )
    _ = bo.owner.client.get("/lines/{line.id}/figures")
  })
}

test "an owner can't tell another's closed order from one that isn't there" {
  set_time_limit(5m)
  two_worlds.run(office.with_server, worlds => {
    (ann, bo) = two_owners()
    _ = worlds.secretly(
      owner: ann.owner.client,
      outsiders: [bo.owner.client, anonymous()],
      () => ann.enter_order("PO-2", [cleaning, design]),
    )
    for _ in 0..2 { ann.close_next() }
  })
}

// Opens the books, and gives the second owner some chairs.
fn two_owners() -> (Team, Team) {
  ann = admin_and_ann()
  bo = Team { accountant: admin(), owner: add_person("bo", :owner) }
  _ = admin().post("/books", `{"first_open_month":"2026-07"}`)
  _ = bo.confirm(bo.add_line(chairs), "2026-07-10", `"quantity":3`)
  (ann, bo)
}

fn accrue_and_bill(team: Team, line: TestLine, confirmed: Int, fields: Str) -> Reply {
  _ = team.confirm(line, "2026-07-10", "\"quantity\":{confirmed}")
  _ = team.recode(line, "6100/C{confirmed} 100")
  _ = team.close("2026-07")
  _ = team.bill(line, "A-1", "2026-07-10", fields)
  team.close("2026-08")
}
