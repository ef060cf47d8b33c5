// These scenes run the real server on a simulated network, disk and clock. Each starts on Monday
// 2027-03-01, just after 09:00 UTC.
import server/access_test { Customer }
import server/request_search
import server/scenarios { TestClient, anonymous, as_user, day, wait }

with scenarios

fn with_server(scenario: fn()) { scenarios.run(main, scenario) }

fn sign_up(name: Str) -> TestClient {
  as_user(name).with_login(anonymous().post("/join", "name={name}&password={name}+password", :form))
}

fn log_in(name: Str) -> TestClient {
  as_user(name)
    .with_login(anonymous().post("/login", "name={name}&password={name}+password", :form))
}

// ## Accounts and seasons

test "an old session needs the password to delete the account" {
  with_server(() => {
    ann = sign_up("ann")
    wait(day)
    expect ann.delete("/me").status() == 403
    expect ann.call("DELETE", "/me", `{"password":"ann password"}`).status() == 204
  })
}

test "a coach creates a season" {
  with_server(() => {
    coach = sign_up("coach")
    season = coach.post("/seasons", `{"name":"Fall","time_zone":"America/Chicago"}`)
    expect season.status() == 201
    expect season.text_at("last_day") == "2027-06-06"
    expect season.text_at("plays_at").starts_with("2027-03-02T00:00:00")

    for bad in [`"time_zone":"Mars"`, `"first_day":"2027-02-28"`, `"weeks":0`, `"weeks":27`] {
      expect coach.post("/seasons", "\{\"name\":\"Fall\",{bad}}").status() == 400
    }

    for _ in 0..4 {
      expect coach.post("/seasons", `{"name":"Fall"}`).status() == 201
    }

    expect coach.post("/seasons", `{"name":"Fall"}`).text_at("error") == "quota"
  })
}

// ## Every route

// A customer is one school. The tests below find each route by themselves.
fn set_up_school(name: Str) -> Customer {
  (coach, spare) = (sign_up(name), log_in(name))
  Customer { people: [coach], leavers: [(spare, spare.new_request("POST", "/logout", ""))] }
}

test "each route keeps schools apart" {
  set_time_limit(5m)
  access_test.run(with_server, set_up_school)
}

test "no sequence of requests breaks a rule" (seed: request_search.Seed) {
  request_search.run(with_server, seed, set_up_school)
}
