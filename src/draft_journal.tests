import keys
import server/scenarios
import ./office {
  Team, chairs, cleaning, coded, goods_at_ten, journal_in, postings_in, with_office,
}

with scenarios, keys.Keys, keys.KeyChecks = office.test_keys()

test "the draft's postings show the lines that still need a coding" {
  with_office("2026-01", team => {
    for line in [team.add_line(chairs), team.add_line(coded(chairs, "6100/OPS 100"), "PO-2")] {
      _ = team.bill(line, "A-{line.id}", "2026-01-31", `"quantity":10,"amount":1000`)
    }

    expect postings_in(team.accountant.get("/draft/postings?ledger_account=UNCODED"))
      == "1 UNCODED/UNCODED 1000.00"
    expect journal_in(team.accountant.get("/draft/journal"))
      == "6100/OPS debit 1000.00, INVOICES credit 2000.00, UNCODED/UNCODED debit 1000.00"
    for path in ["/draft/journal", "/draft/postings"] {
      expect team.owner.client.get(path).status() == 403
      expect team.accountant.get("{path}?after=1").status() == 400
    }
  })
}

test "a page of the draft's journal or postings names its last item, and no other key is taken" {
  with_office("2026-01", team => {
    line = team.add_line(coded(goods_at_ten, "6100/OPS 60, 6100/LAB 40"))
    _ = team.confirm(line, "2026-01-31", `"quantity":10`)

    journal = team.pages("/draft/journal?limit=1")
    expect journal[0].text_at("next") == "6100.LAB"
    expect journal.map(page => journal_in(page))
      == ["6100/LAB debit 40.00", "6100/OPS debit 60.00", "ACCRUALS credit 100.00"]

    postings = team.pages("/draft/postings?limit=1")
    expect postings[0].text_at("next") == "1.6100.LAB"
    expect postings.map(page => postings_in(page)) == ["1 6100/LAB 40.00", "1 6100/OPS 60.00"]

    for list in ["journal?after=6100", "postings?after=6100.LAB", "postings?after=x.6100.LAB"] {
      expect team.accountant.get("/draft/{list}").status() == 400
    }
  })
}

fn Team.items_by_page(self, path: Str) -> List<Text> {
  @pages(path).map(page => page.json_at("items"))
}

// Each list has to have this many pages in the draft, and the same ones after the closing.
fn Team.close_and_compare(self, month: Str, lists: [(Str, Int)]) {
  drafts = lists.map(((list, _)) => @items_by_page("/draft/{list}"))
  expect @close(month).status() == 201
  for i, (list, pages) in lists {
    expect drafts[i].size == pages
    expect @items_by_page("/months/{month}/{list}") == drafts[i]
  }
}

test "the draft's pages are those that the closing then has, across batches" {
  set_time_limit(120s)
  with_office(team => {
    split = coded(cleaning, "Z/B 20, Z/A 30, 1/A 50")
    _ = team.enter_order("PO-1", [split])
    _ = team.enter_order("PO-2", List.filled(998, chairs))
    _ = team.enter_order("PO-3", [split, cleaning, split])
    team.close_and_compare("2026-07", [
      ("journal?limit=2", 3),
      ("journal?limit=5", 1),
      ("postings?limit=2", 5),
      ("postings?limit=4&cost_centre=A", 2),
      ("postings?limit=3&cost_centre=A&ledger_account=Z", 1),
    ])
  })
}

test "the draft's journal looks past a long run of pairs that net to nothing" {
  with_office("2026-09", team => {
    codings = List.filled_by(12, account => {
      List.filled_by(20, centre => "{account}/{centre} 5").join(", ")
    })

    lines = List.filled_by(12, i => team.add_line(coded(cleaning, codings[i]), "PO-{i}"))
    _ = team.close("2026-09")
    for i, line in lines { _ = team.recode(line, codings[11 - i]) }
    _ = team.add_line(cleaning, "late")
    team.close_and_compare("2026-10", [("journal?limit=1", 2)])
  })
}
