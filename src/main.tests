// These tests run the real server on a simulated network, disk and clock.
import server/scenarios { TestClient, anonymous, as_user, day, wait }

fn with_server(scene: fn()) {
  scenarios.run(main, settings: ["ADMIN_NAME=root", "ADMIN_PASSWORD=root password"], scene)
}

fn sign_up(name: Str) -> TestClient {
  as_user(name).with_login(anonymous().post("/join", "name={name}&password={name}+password", :form))
}

fn log_in(name: Str) -> TestClient {
  as_user(name)
    .with_login(anonymous().post("/login", "name={name}&password={name}+password", :form))
}

test "only an administrator creates a team or changes its quota" with scenarios {
  with_server(() => {
    root = log_in("root")
    expect sign_up("ann").put("/admin/teams/red", `{"quota_bytes":5}`).status() == 403
    expect root.put("/admin/teams/red", `{"quota_bytes":5}`).status() == 201
    expect root.put("/admin/teams/red", `{"quota_bytes":6}`).status() == 200
    expect root.put("/admin/teams/red", `{"quota_bytes":-1}`).status() == 400
    expect root.put("/admin/teams/Red", `{"quota_bytes":5}`).status() == 400
  })
}

test "an old session needs the password to delete the account" with scenarios {
  with_server(() => {
    ann = sign_up("ann")
    wait(day)
    expect ann.delete("/me").status() == 403
    expect ann.call("DELETE", "/me", `{"password":"ann password"}`).status() == 204
  })
}
