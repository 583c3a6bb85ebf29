// These tests run the real server on a simulated network, disk and clock.
import server/scenarios { TestClient, anonymous, as_user, day, wait }

fn with_server(scene: fn()) {
  scenarios.run(main, settings: ["ADMIN_NAME=root", "ADMIN_PASSWORD=root password"], scene)
}

fn sign_up(name: Str) -> TestClient {
  as_user(name).with_login(anonymous().post("/join", "name={name}&password={name}+password", :form))
}

fn log_in(name: Str) -> TestClient {
  as_user(name)
    .with_login(anonymous().post("/login", "name={name}&password={name}+password", :form))
}

// Signs up `name`, and has the administrator put them in `team`, which is created if it's new.
fn join_team(root: TestClient, name: Str, team: Str) -> TestClient {
  member = sign_up(name)
  expect root.put("/admin/teams/{team}", `{"quota_bytes":100000000}`).status() is 200 | 201
  expect root.put("/admin/teams/{team}/members/{name}", "").status() == 204
  member
}

test "only an administrator creates a team or changes its quota" with scenarios {
  with_server(() => {
    root = log_in("root")
    expect sign_up("ann").put("/admin/teams/red", `{"quota_bytes":5}`).status() == 403
    expect root.put("/admin/teams/red", `{"quota_bytes":5}`).status() == 201
    expect root.put("/admin/teams/red", `{"quota_bytes":6}`).status() == 200
    expect root.put("/admin/teams/red", `{"quota_bytes":-1}`).status() == 400
    expect root.put("/admin/teams/Red", `{"quota_bytes":5}`).status() == 400
  })
}

test "an administrator adds and removes a team's members" with scenarios {
  with_server(() => {
    root = log_in("root")
    (ann, bo) = (join_team(root, "ann", "red"), join_team(root, "bo", "red"))
    expect ann.get("/teams").body == `{"teams":[{"name":"red","quota_bytes":100000000}]}`
    expect root.get("/admin/teams/red/members").body == `{"members":["ann","bo"]}`
    expect root.put("/admin/teams/red/members/nobody", "").status() == 404
    expect root.put("/admin/teams/blue/members/ann", "").status() == 404
    expect ann.delete("/admin/teams/red/members/bo").status() == 403

    expect root.delete("/admin/teams/red/members/ann").status() == 204
    expect root.delete("/admin/teams/red/members/ann").status() == 404
    expect ann.get("/teams").int_at("teams.size") == 0

    // Someone who takes the name of a closed account doesn't get its teams.
    expect bo.delete("/me").status() == 204
    expect sign_up("bo").get("/teams").int_at("teams.size") == 0
    expect root.get("/admin/teams/red/members").int_at("members.size") == 0
  })
}

test "an old session needs the password to delete the account" with scenarios {
  with_server(() => {
    ann = sign_up("ann")
    wait(day)
    expect ann.delete("/me").status() == 403
    expect ann.call("DELETE", "/me", `{"password":"ann password"}`).status() == 204
  })
}
