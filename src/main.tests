// These tests run the real server on a simulated network, disk and clock.
import server/access_test { Customer }
import server/request_search
import server/scenarios { TestClient, anonymous, as_user, day, kill, start, wait }
import server/two_worlds

fn with_server(scenario: fn()) { scenarios.run(main, scenario) }

fn sign_up(name: Str) -> TestClient {
  as_user(name).with_login(anonymous().post("/join", "name={name}&password={name}+password", :form))
}

fn log_in(name: Str) -> TestClient {
  as_user(name)
    .with_login(anonymous().post("/login", "name={name}&password={name}+password", :form))
}

test "a team's cap is its own, is in range, and survives a crash" with scenarios {
  with_server(() => {
    (red, blue) = (sign_up("red"), sign_up("blue"))
    expect red.put("/cap", `{"cap":50}`).status() == 200
    expect red.put("/cap", `{"cap":0}`).status() == 400
    expect red.put("/cap", `{"cap":100001}`).status() == 400

    kill()
    start([])
    expect red.get("/cap").int_at("cap") == 50
    expect blue.get("/cap").int_at("cap") == 10_000
  })
}

test "an old session needs the password to delete the account" with scenarios {
  with_server(() => {
    red = sign_up("red")
    wait(day)
    expect red.delete("/me").status() == 403
    expect red.call("DELETE", "/me", `{"password":"red password"}`).status() == 204
  })
}

// The next three tests find each route by themselves. If one of them can't make a request work,
// send that route one here.
fn set_up_team(name: Str) -> Customer {
  (owner, spare) = (sign_up(name), log_in(name))
  Customer { people: [owner], leavers: [(spare, spare.new_request("POST", "/logout", ""))] }
}

test "each route keeps teams apart" with scenarios {
  set_time_limit(5m)
  access_test.run(with_server, set_up_team)
}

test "no sequence of requests breaks a rule" (seed: request_search.Seed) with scenarios {
  request_search.run(with_server, seed, set_up_team)
}

test "nobody else can tell what a team has done" with scenarios {
  two_worlds.run(with_server, worlds => {
    (red, blue) = (set_up_team("red").people[0], set_up_team("blue").people[0])
    _ = worlds.secretly(
      owner: red,
      outsiders: [blue, anonymous()],
      () => red.put("/cap", `{"cap":7}`),
    )
  })
}
