// A scene runs the real server on a simulated network, disk and clock. Those here try every route,
// and scenes/ has a file for each subject.
import server/access_test { Customer }
import server/request_search
import server/scenarios
import ./scenes/helpers {
  cleanup_of, join_team, log_in, offer, pin_path, policy, predict, preview_rules, rule, set_rules,
  upload,
}

pub fn with_server(scene: fn()) {
  scenarios.run(main, settings: ["ADMIN_NAME=root", "ADMIN_PASSWORD=root password"], scene)
}

// Each customer is a team. Both have a file with the same content.
fn set_up_customer(name: Str) -> Customer {
  root = log_in("root")
  (member, spare) = (join_team(root, name, name), join_team(root, "{name}2", name))
  for text in ["the same for all", "written by {name}"] {
    expect member.post("/teams/{name}/files?name={name}.csv", text, :text).status() == 201
  }

  _ = offer(member, name, "written by {name}", name: "{name}.copy")
  unwanted = ["unwanted", "also unwanted"].map(text => upload(member, name, text))
  _ = predict(root, unwanted)
  expect root.post("/admin/cleanups", cleanup_of(unwanted)).status() == 204

  // These keep many files, since the tests reuse their ids.
  rules = policy([rule("{name}.", 50), rule("export", 50)])
  expect preview_rules(root, name, rules).status() == 200
  set_rules(root, name, rules)
  pinned = pin_path(name, upload(member, name, "pinned by {name}", name: "year-end"))
  for method in ["PUT", "DELETE"] { expect member.call(method, pinned, "").status() == 204 }

  Customer {
    people: [member],
    staff: [root],
    staff_only: ["/admin/*"],
    leavers: [(spare, root.new_request("DELETE", "/admin/teams/{name}/members/{name}2", ""))],
  }
}

// This finds every route by itself, and fails if one team can see or change another's data.
test "each route keeps teams apart" with scenarios {
  set_time_limit(5m)
  access_test.run(with_server, set_up_customer)
}

// This sends generated requests, and fails if one breaks a rule, causes a panic or gets a 500.
test "no sequence of requests breaks a rule" (seed: request_search.Seed) with scenarios {
  set_time_limit(5m)
  request_search.run(with_server, seed, set_up_customer)
}
