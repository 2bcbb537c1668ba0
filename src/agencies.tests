import keys
import server/scenarios { anonymous }
import ./scenes { admin, with_server }

with scenarios
with Keys, keys.KeyChecks = scenes.test_keys()

test "the admin adds an agency, once for each name" {
  with_server(() => {
    expect anonymous().post("/agencies", `{"name":"Lingua"}`).status() == 401
    expect admin().post("/agencies", `{"name":"Lingua"}`).body == `{"id":1,"name":"Lingua"}`
    expect admin().post("/agencies", `{"name":"Lingua"}`).text_at("code") == "name_taken"
  })
}
