import keys
import server/scenarios { wait }
import ./office { add_person, with_server }

with scenarios, keys.Keys, keys.KeyChecks = office.test_keys()

test "an accountant opens the books, once" {
  with_server(() => {
    (ann, cy) = (add_person("ann", :owner).client, add_person("cy", :accountant).client)
    expect ann.get("/books").text_at("code") == "books_not_open"
    expect ann.post("/books", `{"first_open_month":"2026-07"}`).status() == 403
    expect cy.post("/books", `{"first_open_month":"2027-04"}`).status() == 400
    expect cy.post("/books", `{"first_open_month":"2026-07"}`).status() == 201
    expect cy.post("/books", `{"first_open_month":"2026-01"}`).status() == 409
    expect ann.get("/books").text_at("first_open_month") == "2026-07"
  })
}
