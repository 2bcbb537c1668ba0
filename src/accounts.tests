import keys
import tasks
import server/scenarios { anonymous, wait }
import ./jobs { add_agency, add_reviewer, add_writer }
import ./scenes { admin, with_server }

with scenarios
with Keys, keys.KeyChecks = scenes.test_keys()

test "only an admin manages accounts" {
  with_server(() => {
    for other in [add_writer("wanda"), add_reviewer("rolf", "de"), add_agency("lingua").client] {
      expect other.get("/accounts").status() == 403
      expect other.post("/accounts", `{"name":"me","role":"admin"}`).status() == 403
      expect other.post("/accounts/2/token", "").status() == 403
      expect other.delete("/accounts/2/token").status() == 403
    }

    expect anonymous().get("/accounts").status() == 401
    expect admin().get("/accounts").json_at("items.2.languages") == `["de"]`
  })
}

test "a token stops working when it's replaced or revoked" {
  with_server(() => {
    (wanda, will) = (add_writer("wanda"), add_writer("will"))
    expect wanda.get("/agencies").status() == 200 and will.get("/agencies").status() == 200
    expect admin().post("/accounts/2/token", "").status() == 201
    expect admin().delete("/accounts/3/token").status() == 204
    expect wanda.get("/agencies").status() == 401 and will.get("/agencies").status() == 401
    expect admin().delete("/accounts/1/token").status() == 409
  })
}

test "an account has just what its role needs" {
  with_server(() => {
    for body in [
      `{"name":"a","role":"agency"}`,
      `{"name":"a","role":"writer","agency_id":1}`,
      `{"name":"a","role":"reviewer"}`,
      `{"name":"a","role":"reviewer","languages":["German"]}`,
      `{"name":"a","role":"writer","languages":["de"]}`,
    ] {
      expect admin().post("/accounts", body).status() == 400
    }

    expect admin().post("/accounts", `{"name":"a","role":"agency","agency_id":9}`).status() == 404
  })
}

test "an admin whose token is being revoked can't get a new one" {
  with_server(() => {
    (eve, path) = (jobs.add_admin("eve"), "/accounts/2/token")
    scenes.during_slow_write(() => {
      (revoked, renewed) = tasks.all(
        () => admin().delete(path),
        () => {
          wait(1s)
          eve.post(path, "")
        },
      )

      expect revoked.status() == 204
      expect renewed.status() == 401
    })
  })
}

test "no write that's waiting for its turn outlasts its token" {
  (method, role) = (each("DELETE", "POST"), each(Role.all))
  with_server(() => {
    leaver = match role {
      :admin => jobs.add_admin("eve")
      :writer => add_writer("eve")
      :reviewer => add_reviewer("eve", "de")
      :agency => add_agency("eve").client
    }

    allowed = scenes.write_routes().filter(route => scenes.call_at_once(leaver, [route]) != [403])
    scenes.during_slow_write(() => {
      (_, statuses) = tasks.all(
        () => admin().call(method, "/accounts/2/token", ""),
        () => {
          wait(1s)
          scenes.call_at_once(leaver, allowed)
        },
      )

      expect Set.of(statuses).keys() == [401]
    })
  })
}
