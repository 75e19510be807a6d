// These tests run the real server on a simulated network, disk and clock.
import server/access_test { Customer }
import server/request_search
import server/scenarios { Reply, TestClient, anonymous, as_user, day, wait }

with scenarios

fn with_server(scenario: fn()) { scenarios.run(main, scenario) }

fn sign_up(name: Str) -> TestClient {
  as_user(name).with_login(anonymous().post("/join", "name={name}&password={name}+password", :form))
}

fn log_in(name: Str) -> TestClient {
  as_user(name)
    .with_login(anonymous().post("/login", "name={name}&password={name}+password", :form))
}

fn is_refusal(reply: Reply, status: Int, code: Str) -> Bool {
  reply.status() == status and reply.text_at("error") == code
}

const small_farm = `{"name":"Home","grid":{"width":24,"height":16},"launch":{"x":1,"y":1}}`

test "a farm is created, unless its launch point is off the field" {
  with_server(() => {
    ida = sign_up("ida")
    expect ida.post("/farms", small_farm).int_at("grid.width") == 24
    expect is_refusal(ida.post("/farms", small_farm.replace(`"y":1`, `"y":16`)), 400, "off_field")
  })
}

test "an old session needs the password to delete the account" {
  with_server(() => {
    ann = sign_up("ann")
    wait(day)
    expect ann.delete("/me").status() == 403
    expect ann.call("DELETE", "/me", `{"password":"ann password"}`).status() == 204
  })
}

// The next two tests find each route by themselves, starting from what this sets up.
fn set_up_class(name: Str) -> Customer {
  (instructor, spare) = (sign_up(name), log_in(name))
  _ = instructor.post("/farms", small_farm.replace("Home", name))
  Customer { people: [instructor], leavers: [(spare, spare.new_request("POST", "/logout", ""))] }
}

test "each route keeps classes apart" {
  set_time_limit(5m)
  access_test.run(with_server, set_up_class)
}

test "no sequence of requests breaks a rule" (seed: request_search.Seed) {
  request_search.run(with_server, seed, set_up_class)
}
