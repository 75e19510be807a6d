// Joining, logging in and out, and deleting an account.
import server/scenarios { anonymous, as_user, day, kill, start, wait }
import ../main { with_server }
import ./steps { create_farm, enroll, fly, log_in, sign_up, with_class }

with scenarios

test "a member can join and log in with a form, as well as with JSON" {
  with_server(() => {
    for path in ["/join", "/login"] {
      reply = anonymous().post(path, "name=ann&password=a+long+password", :form)
      expect as_user("ann").with_login(reply).get("/farms").status() == 200
    }

    expect log_in("ann").get("/farms").status() == 200
  })
}

test "logging out ends that token for good, and no other" {
  with_class((_, ann, farm) => {
    elsewhere = log_in("ann")
    expect ann.post("/logout", "").status() == 204
    expect ann.get(farm).status() == 401 and fly(ann, farm, 1, x: 9, y: 1, "low").status() == 401
    kill()
    start([])
    expect ann.get(farm).status() == 401
    expect fly(elsewhere, farm, 1, x: 9, y: 1, "low").status() == 201
  })
}

test "deleting an account deletes its seasons, and the farms that it teaches on" {
  with_class((ida, ann, farm) => {
    taught = create_farm(ann)
    _ = enroll(ann, taught, "ida")
    expect ann.delete("/me").status() == 204 and ann.get(farm).status() == 401
    wait(1m)
    expect ida.get("{farm}/trainees").json_at("trainees") == "[]"
    expect ida.get(taught).status() == 404 and ida.get("/enrollments").json_at("farms") == "[]"
  })
}

test "an old session needs the password to delete the account" {
  with_server(() => {
    ann = sign_up("ann")
    wait(day)
    expect ann.delete("/me").status() == 403
    expect ann.call("DELETE", "/me", `{"password":"a long password"}`).status() == 204
  })
}
