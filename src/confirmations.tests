import keys
import server/scenarios
import ./office { add_person, admin, chairs, cleaning, design, with_office }

with scenarios, keys.Keys, keys.KeyChecks = office.test_keys()

test "the confirmation with the latest date counts, and the later of two for one day" {
  with_office(team => {
    line = team.add_line(chairs)
    expect team.confirm(line, "2026-08-20", `"quantity":6`).text_at("month") == "2026-08"
    expect team.confirm(line, "2026-06-20", `"quantity":9`).text_at("month") == "2026-07"
    expect team.show(line).json_at("confirmed") == "6.000"

    expect team.confirm(line, "2026-08-20", `"quantity":4.5`).status() == 201
    expect team.show(line).json_at("confirmed") == "4.500"
    expect team.owner.client.get("/lines/{line.id}/confirmations").int_at("items.size") == 3
  })
}

test "nobody but the order's owner confirms its progress" {
  with_office(team => {
    (line, bo) = (team.add_line(design), add_person("bo", :owner).client)
    (path, body) = ("/lines/{line.id}/confirmations", `{"as_of":"2026-07-20","percent":50}`)
    expect team.accountant.post(path, body).status() == 403
    expect admin().post(path, body).status() == 403
    expect bo.post(path, body).status() == 404 and bo.get(path).status() == 404
    expect team.owner.client.post(path, body).int_at("confirmed_by") == team.owner.id
  })
}

test "a confirmation has to fit its line" {
  with_office(team => {
    (goods, milestone) = (team.add_line(chairs), team.add_line(design, "PO-2"))
    for measure in [
      `"quantity":10.001`,
      `"quantity":-1`,
      `"percent":5`,
      `"quantity":5,"percent":5`,
    ] {
      expect team.confirm(goods, "2026-07-20", measure).status() == 400
    }

    expect team.confirm(milestone, "2026-07-20", `"percent":101`).status() == 400
    expect team.confirm(milestone, "2026-07-20", `"quantity":1`).status() == 400
    expect team.confirm(milestone, "2027-03-02", `"percent":100`).text_at("field") == "as_of"
    expect team.confirm(milestone, "2027-03-01", `"percent":100`).status() == 201
    expect team.confirm(team.add_line(cleaning, "PO-3"), "2026-07-20", `"percent":5`).status()
      == 409
  })
}
