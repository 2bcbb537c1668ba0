import keys
import server/scenarios { anonymous }
import ./jobs { add_reviewer, add_writer }
import ./scenes { admin, with_server }

with scenarios
with Keys, keys.KeyChecks = scenes.test_keys()

test "the admin adds an agency, once for each name" {
  with_server(() => {
    expect anonymous().post("/agencies", `{"name":"Lingua"}`).status() == 401
    expect admin().post("/agencies", `{"name":"Lingua"}`).body == `{"id":1,"name":"Lingua"}`
    expect admin().post("/agencies", `{"name":"Lingua"}`).text_at("code") == "name_taken"
  })
}

test "writers see every agency, an agency only itself, and a reviewer none" {
  with_server(() => {
    (_, verba) = (jobs.add_agency("lingua"), jobs.add_agency("verba"))
    expect add_writer("wanda").get("/agencies").int_at("items.size") == 2
    expect verba.client.get("/agencies").json_at("items") == `[{"id":2,"name":"verba"}]`
    expect add_reviewer("rolf", "de").get("/agencies").status() == 403
  })
}

test "an admin sets an agency's rates, which other agencies can't see" {
  with_server(() => {
    (lingua, verba) = (jobs.add_agency("lingua"), jobs.add_agency("verba"))
    (path, rates) = ("/agencies/{lingua.id}/rates", `{"new":0.2,"similar":0.125,"repeat":0}`)
    expect admin().put("{path}/pt-br", `{"new":9,"similar":8,"repeat":7}`).status() == 204
    expect admin().put("{path}/pt-BR", rates).status() == 204
    expect lingua.client.get(path).json_at("items")
      == `[{"language":"pt-br","rates":{"new":0.2000,"similar":0.1250,"repeat":0.0000}}]`

    expect lingua.client.put("{path}/de", rates).status() == 403
    expect verba.client.get(path).status() == 404
    expect admin().put("/agencies/9/rates/de", rates).status() == 404
  })
}

test "rates that make no sense are refused" {
  with_server(() => {
    lingua = jobs.add_agency("lingua")
    for rates in [
      `{"new":0.2,"similar":0.2,"repeat":0.2}`,
      `{"new":0.2,"similar":0.3,"repeat":0}`,
      `{"new":0.2,"similar":0.1,"repeat":-0.1}`,
      `{"new":0.20001,"similar":0.1,"repeat":0}`,
      `{"new":1000001,"similar":0.1,"repeat":0}`,
    ] {
      expect admin().put("/agencies/{lingua.id}/rates/de", rates).status() == 400
    }
  })
}
