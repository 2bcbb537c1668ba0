import keys
import server/scenarios { anonymous }
import ./scenes { add_reviewer, add_writer, admin, with_server }

with scenarios
with Keys, keys.KeyChecks = scenes.test_keys()

test "the admin adds an agency, once for each name" {
  with_server(() => {
    expect anonymous().post("/agencies", `{"name":"Lingua"}`).status() == 401
    expect admin().post("/agencies", `{"name":"Lingua"}`).body == `{"id":1,"name":"Lingua"}`
    expect admin().post("/agencies", `{"name":"Lingua"}`).text_at("code") == "name_taken"
  })
}

test "writers see every agency, an agency only itself, and a reviewer none" {
  with_server(() => {
    (_, verba) = (scenes.add_agency("lingua"), scenes.add_agency("verba"))
    expect add_writer("wanda").get("/agencies").int_at("items.size") == 2
    expect verba.client.get("/agencies").json_at("items") == `[{"id":2,"name":"verba"}]`
    expect add_reviewer("rolf", "de").get("/agencies").status() == 403
  })
}
