import keys
import server/scenarios
import ./office { admin, with_office, with_server }

with scenarios, keys.Keys, keys.KeyChecks = office.test_keys()

const starting: Str = `{"accrual_account":"ACCRUALS","invoice_account":"INVOICES"}`
const numbered: Str = `{"accrual_account":"2100","invoice_account":"2000"}`

test "an accountant sets two different control accounts" {
  with_office(team => {
    for (accruals, invoices) in [("2100", "2100"), ("2100", "ap"), ("", "2000")] {
      expect team.set_control_accounts(accruals, invoices).status() == 400
    }

    expect team.accountant.put("/books/ledger", `{"accrual_account":"2100"}`).status() == 400
    expect team.owner.client.put("/books/ledger", numbered).status() == 403
    expect team.owner.client.get("/books/ledger").status() == 403
    expect team.accountant.get("/books/ledger").body == starting

    expect team.set_control_accounts("2100", "2000").body == numbered
    expect admin().get("/books/ledger").body == numbered
  })
}

test "there are no control accounts until the books are open" {
  with_server(() => {
    expect admin().get("/books/ledger").text_at("code") == "books_not_open"
    expect admin().put("/books/ledger", numbered).text_at("code") == "books_not_open"
  })
}
