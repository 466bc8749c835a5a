import keys
import server/scenarios { anonymous }
import ./database
import ./office { Person, add_person, admin, after_upgrade, with_server, with_token }

with scenarios, Keys, keys.KeyChecks = office.test_keys()

test "only an admin adds accounts and hands out tokens" {
  with_server(() => {
    (ann, cy) = (add_person("ann", :owner), add_person("cy", :accountant))
    for person in [ann, cy] {
      expect person.client.post("/accounts", `{"name":"eve","role":"admin"}`).status() == 403
      expect person.client.post("/accounts/{ann.id}/token", "").status() == 403
    }

    expect cy.client.get("/accounts").text_at("items.1.name") == "ann"
    expect ann.client.get("/accounts").status() == 403
    expect anonymous().get("/accounts").status() == 401
  })
}

test "an account's name has 1 to 100 characters, and may be blank" {
  with_server(() => {
    for (size, letter, status) in [(1, " ", 201), (100, "a", 201), (0, "a", 400), (101, "a", 400)] {
      body = "\{\"name\":\"{letter.repeat(size)}\",\"role\":\"owner\"}"
      expect admin().post("/accounts", body).status() == status
    }
  })
}

test "a new token ends the last one" {
  with_server(() => {
    cy = add_person("cy", :accountant)
    expect admin().post("/accounts/{cy.id}/token", "").status() == 201
    expect cy.client.get("/accounts").status() == 401
  })
}

test "the first admin's token is the setting, and no other is handed out for it" {
  with_server(() => {
    refused = admin().post("/accounts/1/token", "")
    expect refused.status() == 409 and refused.text_at("code") == "token_is_a_setting"
    expect admin().get("/accounts").status() == 200
  })
}

test "a token that an earlier build stored for the first admin stops working" {
  rows: List<Sql> = [
    "update account set token_hash = sha256('leaked')",
    "insert into account values (default, 'cy', 'admin', sha256('kept'))",
  ]
  after_upgrade(database.before_admins_token_ended, rows, () => {
    expect with_token("eve", "leaked").get("/accounts").status() == 401
    expect with_token("cy", "kept").get("/accounts").status() == 200
  })
}

type Pick = Int where 0 <= it <= 3

test "each account has one token that works, whichever are replaced" (picks: [Pick; 4]) {
  with_server(() => {
    var people: List<Person> = [Person { id: 1, client: admin() }]
    for role in Role.all { people.push(add_person(role.name, role)) }
    for pick in picks {
      reply = admin().post("/accounts/{people[pick].id}/token", "")
      if reply.status() == 201 {
        people.push(Person {
          id: people[pick].id,
          client: with_token("new", reply.text_at("token")),
        })
      }
    }

    for _, tokens in people.group_by(person => person.id) {
      working = tokens.map(token => token.client.get("/orders").status() == 200)
      expect working == List.filled_by(tokens.size, i => i == tokens.size - 1)
    }
  })
}
