// A scene runs the real server on a simulated network, disk and clock. Those here try every route,
// and scenes/ has a file for each subject.
import json
import sha256
import tasks
import server/access_test { Customer }
import server/request_search
import server/scenarios {
  TestClient, anonymous, becomes_true, day, kill, minute, move_clock, power_loss, set_disk_fault,
  start, wait,
}
import ./scenes/helpers {
  add_admin, cleanup_of, crash, digest_of, download, figures_of, is_pinned_refusal, is_refusal,
  is_send_it, is_store_empty, is_swept, join_team, listed_ids, listed_names, log_in, noise, offer,
  offer_of, overlap, pin, pin_path, policy, predict, preview_rules, rule, send_part, set_quota,
  set_rules, sign_up, stored_bytes, try_offer, try_set_rules, try_upload, unpin, upload,
  upload_each, used_bytes,
}

pub fn with_server(scene: fn()) {
  scenarios.run(main, settings: ["ADMIN_NAME=root", "ADMIN_PASSWORD=root password"], scene)
}

// Each customer is a team. Both have a file with the same content.
fn set_up_customer(name: Str) -> Customer {
  root = log_in("root")
  (member, spare) = (join_team(root, name, name), join_team(root, "{name}2", name))
  for text in ["the same for all", "written by {name}"] {
    expect member.post("/teams/{name}/files?name={name}.csv", text, :text).status() == 201
  }

  _ = offer(member, name, "written by {name}", name: "{name}.copy")
  unwanted = ["unwanted", "also unwanted"].map(text => upload(member, name, text))
  _ = predict(root, unwanted)
  expect root.post("/admin/cleanups", cleanup_of(unwanted)).status() == 204

  // These keep many files, since the tests reuse their ids.
  rules = policy([rule("{name}.", 50), rule("export", 50)])
  expect preview_rules(root, name, rules).status() == 200
  set_rules(root, name, rules)
  pinned = pin_path(name, upload(member, name, "pinned by {name}", name: "year-end"))
  for method in ["PUT", "DELETE"] { expect member.call(method, pinned, "").status() == 204 }

  Customer {
    people: [member],
    staff: [root],
    staff_only: ["/admin/*"],
    leavers: [(spare, root.new_request("DELETE", "/admin/teams/{name}/members/{name}2", ""))],
  }
}

// This finds every route by itself, and fails if one team can see or change another's data.
test "each route keeps teams apart" with scenarios {
  set_time_limit(5m)
  access_test.run(with_server, set_up_customer)
}

// This sends generated requests, and fails if one breaks a rule, causes a panic or gets a 500.
test "no sequence of requests breaks a rule" (seed: request_search.Seed) with scenarios {
  set_time_limit(5m)
  request_search.run(with_server, seed, set_up_customer)
}

test "a team or an administrator pins its files, and anyone else gets 404" with scenarios {
  with_server(() => {
    root = log_in("root")
    (ann, al) = (join_team(root, "ann", "red"), join_team(root, "al", "red"))
    bo = join_team(root, "bo", "blue")
    retrying = ann.with_header("idempotency-key", "k")
    first = try_upload(retrying, "red", "12345")
    expect first.json_at("pinned") == "false"
    id = first.text_at("id")

    for (client, root_path) in [(al, ""), (root, "/admin")] {
      for (method, pinned) in [("PUT", "true"), ("DELETE", "false")] {
        for _ in 0..2 {
          expect client.call(method, root_path + pin_path("red", id), "").status() == 204
        }

        for path in [pin_path("blue", id), pin_path("green", id), pin_path("red", "missing")] {
          for other_method in ["PUT", "DELETE"] {
            expect client.call(other_method, root_path + path, "").status() == 404
            expect bo.call(other_method, path, "").status() == 404
          }
        }

        for other_method in ["PUT", "DELETE"] {
          expect bo.call(other_method, pin_path("red", id), "").status() == 404
          expect root.call(other_method, pin_path("red", id), "").status() == 404
          expect ann.call(other_method, "/admin" + pin_path("red", id), "").status() == 403
        }

        expect ann.get("/teams/red/files").json_at("files.0.pinned") == pinned
        expect root.get("/admin/teams/red/files").json_at("files.0.pinned") == pinned
        expect try_upload(retrying, "red", "12345").json_at("pinned") == pinned
      }
    }
  })
}

test "a pinned file can't be deleted or cleaned up, even once its pinner has left" with scenarios {
  with_server(() => {
    root = log_in("root")
    (ann, al) = (join_team(root, "ann", "red"), join_team(root, "al", "red"))
    (other, id) = (upload(ann, "red", "1"), upload(ann, "red", "22"))
    pin(al, "red", id)
    expect al.delete("/me").status() == 204
    wait(minute)
    crash()

    expect is_pinned_refusal(ann.delete("/teams/red/files/{id}"), id)
    expect join_team(root, "bo", "blue").delete("/teams/blue/files/{id}").status() == 404
    for path in ["/admin/cleanups/preview", "/admin/cleanups"] {
      expect is_pinned_refusal(root.post(path, cleanup_of([other, id])), id)
      expect root.post(path, cleanup_of([id, "missing"])).status() == 404
      expect root.post(path, cleanup_of([id, id])).status() == 400
    }

    expect used_bytes(ann) == 3
    unpin(ann, "red", id)
    expect ann.delete("/teams/red/files/{id}").status() == 204
  })
}

fn rules_preview(ids: [Text], file_bytes: Int, freed_bytes: Int) -> Text {
  json.object()
    .put("ids", copy ids)
    .put("files", ids.size)
    .put("file_bytes", file_bytes)
    .put("freed_bytes", freed_bytes)
    .finish()
}

test "a preview of rules lists the files that are due under them, and changes nothing"
    with scenarios {
  with_server(() => {
    root = log_in("root")
    (ann, bo) = (join_team(root, "ann", "red"), join_team(root, "bo", "red2"))
    _ = upload(bo, "red2", "a-1", name: "a-1")
    ids = upload_each(ann, "red", ["a-1", "b-1", "a-2", "a-x-1", "b-2", "a-3"])
    body = policy([rule("b", 1), rule("a-x", 1), rule("a", 1)])
    expect preview_rules(root, "red", body).body == rules_preview(ids[..3], 9, 6)

    pin(ann, "red", ids[2])
    expect preview_rules(root, "red", body).body == rules_preview(ids[..2], 6, 3)

    by_age = policy([rule("", 5, 60)])
    expect preview_rules(root, "red", by_age).body == rules_preview([], 0, 0)
    wait(minute)
    expect preview_rules(root, "red", by_age).body == rules_preview(ids[..1], 3, 0)
    expect listed_ids(ann, "red") == ids
  })
}

fn numbered_rules(count: Size) -> List<Text> { List.filled_by(count, at => rule("{at}", 1)) }

fn bad_policies() -> List<Text> {
  bad_rules: List<Text> = [
    rule("a", 0),
    rule("a", 100_001),
    rule("a", 1, -1),
    rule("a", 1, 3_000_000_001),
    rule("é".repeat(128), 1),
    `{"prefix":"a"}`,
    `{"keep_last":1}`,
    `{"prefix":"a","keep_last":"1"}`,
    `{"prefix":"a","keep_last":1.5}`,
    `{"prefix":null,"keep_last":1}`,
    `{"prefix":"a","keep_last":1,"keep_seconds":null}`,
    `{"prefix":"a","keep_last":1,"keep_days":1}`,
  ]

  bad_rules.map(bad => policy([bad])) + [
    policy([rule("orders-", 1), rule("b", 1), rule("orders-", 2)]),
    policy([rule("a", 1), rule("a", 1)]),
    policy(numbered_rules(101)),
    "\{}",
    `{"rules":null}`,
    `{"rules":[],"more":1}`,
  ]
}

// Each of these prefixes takes six times its size as JSON.
fn largest_policy() -> Text {
  policy(
    List.filled_by(100, at => rule(at.zero_pad(2) + "\u{1}".repeat(253), 100_000, 3_000_000_000))
  )
}

test "only an administrator previews rules, and only those within the limits" with scenarios {
  with_server(() => {
    root = log_in("root")
    ann = join_team(root, "ann", "red")
    for body in bad_policies() { expect preview_rules(root, "red", body).status() == 400 }
    expect preview_rules(root, "red", largest_policy()).status() == 200
    expect preview_rules(root, "green", policy([])).status() == 404
    expect preview_rules(ann, "red", policy([])).status() == 403
  })
}

fn rules_of(member: TestClient, team: Str) -> Text { member.get("/teams/{team}/retention").body }

test "rules are shown in full and in order, and outlast a new quota and their administrator"
    with scenarios {
  with_server(() => {
    root = log_in("root")
    (ann, bo) = (join_team(root, "ann", "red"), join_team(root, "bo", "blue"))
    expect rules_of(ann, "red") == policy([])
    sent = policy([rule("é", 1), `{"prefix":"a","keep_last":2}`, rule("Z", 3, 4), rule("", 5)])
    shown = policy([rule("", 5), rule("Z", 3, 4), rule("a", 2), rule("é", 1)])
    expect try_set_rules(root, "red", sent).body == shown

    for body in bad_policies() { expect try_set_rules(root, "red", body).status() == 400 }
    expect try_set_rules(ann, "red", policy([])).status() == 403
    expect ann.get("/admin/teams/red/retention").status() == 403
    expect try_set_rules(root, "green", policy([])).status() == 404
    expect root.get("/admin/teams/green/retention").status() == 404
    for outsider in [bo, root] { expect outsider.get("/teams/red/retention").status() == 404 }

    set_quota(root, "red", 5)
    second = add_admin("second")
    expect root.delete("/me").status() == 204
    wait(minute)
    expect rules_of(ann, "red") == shown and second.get("/admin/teams/red/retention").body == shown
    expect rules_of(bo, "blue") == policy([])

    expect try_set_rules(second, "red", largest_policy()).int_at("rules.size") == 100
    expect try_set_rules(second, "red", policy([])).body == policy([])
  })
}

test "setting rules deletes the previewed files and frees their bytes" with scenarios {
  with_server(() => {
    root = log_in("root")
    (ann, bo) = (join_team(root, "ann", "red"), join_team(root, "bo", "blue"))
    for name in ["a-1", "a-2"] { _ = upload(bo, "blue", "a-1", name) }
    ids = upload_each(ann, "red", ["a-1", "a-2", "b", "a-3", "a-4"])
    pin(ann, "red", ids[3])

    body = policy([rule("a-", 1)])
    expect preview_rules(root, "red", body).body == rules_preview(ids[..2], 6, 3)
    stored_before = stored_bytes(root)
    set_rules(root, "red", body)
    expect listed_names(ann, "red") == ["b", "a-3*", "a-4"]
    expect stored_bytes(root) == stored_before - 3
    expect listed_names(bo, "blue") == ["a-1", "a-2"]
  })
}

// Ann is in red and Bob is in blue, and each team has room for six exports.
fn set_up_exporters() -> (TestClient, TestClient, TestClient) {
  root = log_in("root")
  (ann, bob) = (join_team(root, "ann", "red"), join_team(root, "bob", "blue"))
  for team in ["red", "blue"] { set_quota(root, team, 6_000_000) }

  (root, ann, bob)
}

fn export_named(name: Str) -> List<u8> {
  noise(Int(sha256.sha256(name).be32(0) else panic("a hash is longer")), 1_000_000)
}

fn export(member: TestClient, team: Str, name: Str) -> Text {
  upload(member, team, export_named(name), name)
}

test "a team's old exports are retired, apart from the pinned ones" with scenarios {
  set_time_limit(5m)
  with_server(() => {
    (root, ann, bob) = set_up_exporters()
    [first, second, _, _, notes] = ["orders-1", "orders-2", "orders-3", "orders-4", "notes"].map(
      name => export(ann, "red", name)
    ) else panic("there are five")
    bobs = export(bob, "blue", "orders-1")
    orders = `{"rules":[{"prefix":"orders-","keep_last":2}]}`
    expect preview_rules(root, "red", orders).body
      == rules_preview([first, second], 2_000_000, 1_000_000)
    expect listed_names(ann, "red").size == 5 and rules_of(ann, "red") == `{"rules":[]}`

    // A pin outranks every way to delete.
    for _ in 0..2 { pin(ann, "red", second) }
    expect preview_rules(root, "red", orders).body == rules_preview([first], 1_000_000, 0)
    expect is_pinned_refusal(ann.delete("/teams/red/files/{second}"), second)
    for path in ["/admin/cleanups", "/admin/cleanups/preview"] {
      expect is_pinned_refusal(root.post(path, cleanup_of([notes, second])), second)
    }

    expect root.post("/admin/cleanups", cleanup_of([notes, second, "unknown"])).status() == 404
    for team in ["red", "blue"] { expect bob.delete(pin_path(team, second)).status() == 404 }

    // Setting the rule retires files, and so does an upload.
    shown = `{"rules":[{"prefix":"orders-","keep_last":2,"keep_seconds":0}]}`
    expect try_set_rules(root, "red", orders).body == shown
    expect listed_names(ann, "red") == ["orders-2*", "orders-3", "orders-4", "notes"]
    expect stored_bytes(root) == 5_000_000
    expect download(bob, "blue", bobs) == export_named("orders-1")
    retrying = ann.with_header("idempotency-key", "k")
    fifth = export(retrying, "red", "orders-5")
    kept: List<Text> = ["orders-2*", "orders-4", "notes", "orders-5"]
    expect listed_names(ann, "red") == kept and used_bytes(ann) == 4_000_000

    // One that's repeated, refused or cut off retires nothing.
    expect export(retrying, "red", "orders-5") == fifth and listed_names(ann, "red") == kept
    refused = try_upload(ann, "red", noise(6, 2_000_001), name: "orders-6")
    expect is_refusal(refused, 403, "over_quota")
    send_part("half", ann, "red", noise(6, 1_000_000), 500_000, name: "orders-6")
    crash()
    expect listed_names(ann, "red") == kept and rules_of(ann, "red") == shown

    // Each file falls under its longest prefix alone.
    two_rules = policy([rule("", 1), rule("orders-", 2)])
    expect try_set_rules(root, "red", policy([rule("orders-", 2), rule("", 1)])).body == two_rules
    expect listed_names(ann, "red") == kept
    _ = export(ann, "red", "Orders-7")
    expect listed_names(ann, "red") == ["orders-2*", "orders-4", "orders-5", "Orders-7"]
    expect root.put("/admin" + pin_path("red", fifth), "").status() == 204
    _ = export(ann, "red", "orders-8")
    expect listed_names(ann, "red") == ["orders-2*", "orders-5*", "Orders-7", "orders-8"]
    unpin(ann, "red", second)
    expect ann.get("/teams/red/files/{second}").status() == 404
    expect listed_names(ann, "red") == ["orders-5*", "Orders-7", "orders-8"]
    expect stored_bytes(root) == 4_000_000

    // Refused rules change nothing, and with no rules nothing is retired.
    for body in bad_policies() { expect try_set_rules(root, "red", body).status() == 400 }
    expect rules_of(ann, "red") == two_rules
    set_rules(root, "red", policy([]))
    _ = export(ann, "red", "orders-9")
    expect listed_names(ann, "red") == ["orders-5*", "Orders-7", "orders-8", "orders-9"]
  })
}

test "an unfinished upload takes no place, and a slow one is the newest once it ends"
    with scenarios {
  with_server(() => {
    root = log_in("root")
    ann = join_team(root, "ann", "red")
    set_rules(root, "red", policy([rule("", 1)]))
    _ = overlap(
      ann,
      sender => upload(sender, "red", "slow", name: "slow"),
      () => {
        _ = upload(ann, "red", "quick", name: "quick")
        expect listed_names(ann, "red") == ["quick"]
      },
    )

    expect listed_names(ann, "red") == ["slow"]
  })
}

test "the newest exports stay, though the clock is set back" with scenarios {
  step = each(30s, 2h)
  with_server(() => {
    root = log_in("root")
    ann = join_team(root, "ann", "red")
    set_rules(root, "red", policy([rule("", 2)]))
    wait(3h)
    _ = upload_each(ann, "red", ["1", "2"])
    move_clock(0s - step)
    _ = upload_each(ann, "red", ["3", "4", "5"])
    expect listed_names(ann, "red") == ["4", "5"]
  })
}

test "after the clock is set back, a slow upload is newer than a quick one that it overlapped"
    with scenarios {
  step = each(30s, 2h)
  with_server(() => {
    root = log_in("root")
    ann = join_team(root, "ann", "red")
    set_rules(root, "red", policy([rule("", 1)]))
    _ = upload(ann, "red", "old", name: "old")
    move_clock(0s - step)
    (slow, _) = overlap(
      ann,
      sender => upload(sender, "red", "slow", name: "slow"),
      () => upload(ann, "red", "quick", name: "quick"),
    )

    expect listed_names(ann, "red") == ["slow"] and download(ann, "red", slow) == "slow".bytes
  })
}

test "a rule that's set long after the clock went back keeps the newest exports" with scenarios {
  is_restarted = each(false, true)
  with_server(() => {
    root = log_in("root")
    ann = join_team(root, "ann", "red")
    _ = upload_each(ann, "red", ["1", "2"])
    move_clock(-2h)
    if is_restarted { crash() }
    _ = upload_each(ann, "red", ["3", "4", "5"])
    expect listed_names(ann, "red") == ["1", "2", "3", "4", "5"]

    wait(3h)
    set_rules(root, "red", policy([rule("", 2)]))
    expect listed_names(ann, "red") == ["4", "5"]
  })
}

test "after the clock is set back a little, setting a rule deletes what was previewed"
    with scenarios {
  with_server(() => {
    root = log_in("root")
    ann = join_team(root, "ann", "red")
    first = upload(ann, "red", "1", name: "1")
    wait(3610s)
    _ = upload(ann, "red", "2", name: "2")
    move_clock(-30s)

    rules = policy([rule("", 1, 3600)])
    is_previewed = preview_rules(root, "red", rules).contains(first)
    set_rules(root, "red", rules)
    for delay in [0s, 10s] {
      wait(delay)
      expect listed_names(ann, "red").has("1") == not is_previewed
    }
  })
}

// The store's own time stands still through a step back of up to a minute, and follows a longer
// one.
table ClockStep | by: Duration {
  back_a_little | -30s
  back_further  | -70s
  back_far      | -2h
  still         | 0s
  ahead         | 3h
}

type Arrival = overlapping | uploaded | offered | after_a_crash
type Arrivals = List<(ClockStep, Arrival)> where 1 <= it.size <= 5

// Returns the names of the files that it adds, in the order that they ended.
fn arrive(arrival: Arrival, ann: TestClient, name: Str) -> List<Text> {
  if arrival is :after_a_crash { crash() }
  match arrival {
    :uploaded | :after_a_crash => _ = upload(ann, "red", "same", name)
    :offered => _ = offer(ann, "red", "same", name)
    :overlapping => {
      _ = overlap(
        ann,
        sender => upload(sender, "red", "same", name),
        () => upload(ann, "red", "same", name: "{name}-quick"),
      )

      return ["{name}-quick", name]
    }
  }

  [name]
}

test "whatever the clock does, files are listed and kept in the order that they ended" (
  arrivals: Arrivals,
) with scenarios {
  keep_last = each(none, some(2))
  with_server(() => {
    root = log_in("root")
    ann = join_team(root, "ann", "red")
    if keep_last is some(count) { set_rules(root, "red", policy([rule("", count)])) }

    var names = arrive(:uploaded, ann, "first")
    for number, (step, arrival) in arrivals {
      move_clock(step.by)
      names.append(arrive(arrival, ann, "{number}"))
      expect listed_names(ann, "red") == names.last_items(keep_last else names.size)
    }
  })
}

test "whatever the clock did, setting rules deletes just what was previewed" (arrivals: Arrivals)
    with scenarios {
  // By the clock, the first file comes of age `margin` after the preview.
  (last_step, margin) = (each(ClockStep.all), each(-10s, 10s))
  with_server(() => {
    root = log_in("root")
    ann = join_team(root, "ann", "red")
    first_at = Clock.now()
    first = upload(ann, "red", "same", name: "first")
    move_clock(day)
    for number, (step, arrival) in arrivals {
      move_clock(step.by)
      _ = arrive(arrival, ann, "{number}")
    }

    move_clock(last_step.by)
    wait(15s)
    rules = policy([rule("", 1, (Clock.now() + margin - first_at).seconds())])
    before = listed_ids(ann, "red")
    previewed = preview_rules(root, "red", rules)
    expect previewed.contains(first) == (margin < 0s)
    set_rules(root, "red", rules)
    wait(5s)
    expect listed_ids(ann, "red") == before.filter(id => not previewed.contains(id))
  })
}

test "after the clock is set back a little, nothing retires a file before a preview would list it"
    with scenarios {
  with_server(() => {
    root = log_in("root")
    ann = join_team(root, "ann", "red")
    ids = ["a1", "b1", "c1", "c2", "d1", "d2"].map(name => upload(ann, "red", "same", name))
    for id in [ids[2], ids[4]] { pin(ann, "red", id) }
    wait(3610s)
    rules = policy(["a", "b", "c", "d"].map(prefix => rule(prefix, 1, 3600)))
    set_rules(root, "red", rules)
    move_clock(-30s)

    _ = (upload(ann, "red", "same", name: "a2"), offer(ann, "red", "same", name: "b2"))
    unpin(ann, "red", ids[2])
    expect root.delete("/admin" + pin_path("red", ids[4])).status() == 204
    wait(10s)
    expect preview_rules(root, "red", rules).int_at("files") == 0
    expect listed_names(ann, "red").size == 8

    wait(20s)
    expect listed_names(ann, "red") == ["c2", "d2", "a2", "b2"]
  })
}

test "a file is retired by age with no request, unless it's among the last again" with scenarios {
  with_server(() => {
    (root, _, bob) = set_up_exporters()
    _ = export(bob, "blue", "orders-1")
    set_rules(root, "blue", policy([rule("log-", 1, 5)]))
    for name in ["log-1", "log-2"] { _ = export(bob, "blue", name) }
    expect listed_names(bob, "blue") == ["orders-1", "log-1", "log-2"]
    crash()
    wait(20s)
    expect listed_names(bob, "blue") == ["orders-1", "log-2"]

    _ = export(bob, "blue", "log-3")
    expect listed_names(bob, "blue") == ["orders-1", "log-3"]
    expect bob.delete("/teams/blue/files/{export(bob, "blue", "log-4")}").status() == 204
    wait(20s)
    expect listed_names(bob, "blue") == ["orders-1", "log-3"]
  })
}

test "a file goes within ten seconds of its time or of a start, and not before" with scenarios {
  is_down = each(false, true)
  with_server(() => {
    root = log_in("root")
    ann = join_team(root, "ann", "red")
    ids = upload_each(ann, "red", ["a-1", "a-2", "a-3", "b-1", "b-2"])
    rules = policy([rule("a-", 1, 3600), rule("b-", 1, 3_000_000_000)])
    set_rules(root, "red", rules)
    pin(ann, "red", ids[0])
    wait(1h - 10s)
    expect listed_names(ann, "red").size == 5

    if is_down {
      kill()
      wait(day)
      start([])
    } else {
      wait(10s)
    }

    wait(10s)
    expect listed_names(ann, "red") == ["a-1*", "a-3", "b-1", "b-2"]
  })
}

type Trigger = upload | new_rules | unpinning | age

// `simulate` tries a crash, a power loss, a full disk and a failed sync at each write in turn.
test "whatever fails, files go together with what made them due, and a pinned one stays"
    with scenarios {
  trigger = each(Trigger.all)
  set_time_limit(5m)
  with_server(() => {
    root = log_in("root")
    ann = join_team(root, "ann", "red")
    ids = upload_each(ann, "red", ["0", "1", "2", "3"])
    for id in ids[..2] { pin(ann, "red", id) }
    (first_rules, new_rules) =
      (policy([if trigger is :age { rule("", 1, 5) } else { rule("", 2) }]), policy([rule("", 1)]))
    set_rules(root, "red", first_rules)
    before = listed_names(ann, "red")

    reply = simulate(() => match trigger {
      :upload => try_upload(ann, "red", "4", name: "4")
      :new_rules => try_set_rules(root, "red", new_rules)
      :unpinning => ann.delete(pin_path("red", ids[1]))
      :age => {
        wait(6s)
        ann.get("/teams")
      }
    })

    if trigger is :age { wait(2m) }
    after: List<Text> = match trigger {
      :upload => ["0*", "1*", "3", "4"]
      :new_rules | :age => ["0*", "1*", "3"]
      :unpinning => ["0*", "2", "3"]
    }

    listed = listed_names(ann, "red")
    is_promised = trigger is :age or reply.end is :status(200 | 201 | 204)
    expect listed == after or (listed == before and not is_promised)
    expect (rules_of(ann, "red") == new_rules) == (trigger is :new_rules and listed == after)
    expect download(ann, "red", ids[0]) == "0".bytes

    // The rule still knows its files.
    if trigger is :upload {
      _ = upload_each(ann, "red", ["5", "6"])
      expect listed_names(ann, "red") == ["0*", "1*", "5", "6"]
    }
  })
}

test "after a start on a full disk, the first upload that's taken retires its file" with scenarios {
  loses_power = each(false, true)
  with_server(() => {
    root = log_in("root")
    ann = join_team(root, "ann", "red")
    set_rules(root, "red", policy([rule("a", 1), rule("b", 1, 30)]))
    _ = upload_each(ann, "red", ["a1", "b1", "b2"])
    set_disk_fault(:full)
    if loses_power { power_loss() } else { kill() }
    start([])
    wait(5m)
    expect listed_names(ann, "red") == ["a1", "b1", "b2"]

    set_disk_fault(:ok)
    expect becomes_true(minute, () => {
      status = try_upload(ann, "red", "a2", name: "a2").status()
      expect status is 201 | 503 | 507
      status == 201
    })

    expect not listed_names(ann, "red").has("a1")
    wait(minute)
    expect listed_names(ann, "red") == ["b2", "a2"]
  })
}

test "a pin that races every way to delete either keeps its file or gets 404" with scenarios {
  set_time_limit(5m)
  with_server(() => {
    root = log_in("root")
    ann = join_team(root, "ann", "red")
    ids = upload_each(ann, "red", ["old", "new"])
    set_rules(root, "red", policy([rule("", 2)]))
    replies = simulate(only: [], () => tasks.map_index(6, task => match task {
      0 => ann.put(pin_path("red", ids[0]), "")
      1 => ann.delete("/teams/red/files/{ids[0]}")
      2 => root.post("/admin/cleanups", cleanup_of(ids[..1]))
      3 => try_set_rules(root, "red", policy([rule("", 1)]))
      else => try_upload(ann, "red", "newest", name: "newest")
    }))

    statuses = replies.map(reply => reply.status())
    expect statuses[3..] == [200, 201, 201]
    if statuses[0] == 204 {
      expect statuses[1..3] == [409, 409] and listed_names(ann, "red") == ["old*", "newest"]
    } else {
      expect statuses[0] == 404 and listed_names(ann, "red") == ["newest"]
    }
  })
}

test "an export that its team already has is offered, and not sent again" with scenarios {
  set_time_limit(5m)
  with_server(() => {
    root = log_in("root")
    (ann, amy) = (join_team(root, "ann", "red"), join_team(root, "amy", "red"))
    set_quota(root, "red", 3_500_000)
    (a, b, c) = (noise(1, 1_000_000), noise(2, 1_000_000), noise(3, 1_000_000))
    expect is_send_it(try_offer(ann, "red", a, name: "orders-1"))
      and listed_names(ann, "red").is_empty()
    first = upload(ann, "red", a, name: "orders-1")
    second = offer(amy, "red", a, name: "orders-2")
    expect second != first and download(amy, "red", second) == a
    expect used_bytes(ann) == 2_000_000 and stored_bytes(root) == 1_000_000

    // The new file outlasts the one that it matched.
    expect predict(root, [first]) == 0 and predict(root, [first, second]) == 1_000_000
    expect ann.delete("/teams/red/files/{first}").status() == 204
    crash()
    expect becomes_true(minute, () => is_swept(root))
    expect download(ann, "red", second) == a

    // A key works across both routes.
    retrying = ann.with_header("idempotency-key", "k")
    third = offer(retrying, "red", a, name: "orders-3")
    expect offer(retrying, "red", a, name: "orders-3") == third
    expect upload(retrying, "red", a, name: "orders-3") == third
    expect is_refusal(try_offer(retrying, "red", b, name: "orders-3"), 409, "key_reused")
    expect listed_names(ann, "red") == ["orders-2", "orders-3"]

    // `send_it` comes before a refusal for room, and a deleted file isn't stored.
    notes = upload(ann, "red", b, name: "notes")
    expect is_refusal(try_offer(ann, "red", a, name: "orders-4"), 403, "over_quota")
    expect is_send_it(try_offer(ann, "red", c, name: "orders-4"))
    expect ann.delete("/teams/red/files/{notes}").status() == 204
    expect is_send_it(try_offer(ann, "red", b, name: "notes")) and used_bytes(ann) == 2_000_000

    // An offer retires files, even the one that it matched.
    pin(ann, "red", second)
    set_rules(root, "red", policy([rule("orders-", 1)]))
    _ = offer(ann, "red", a, name: "orders-4")
    expect listed_names(ann, "red") == ["orders-2*", "orders-4"]
    unpin(ann, "red", second)
    fifth = offer(ann, "red", a, name: "orders-5")
    expect listed_names(ann, "red") == ["orders-5"]
    expect download(ann, "red", fifth) == a and stored_bytes(root) == 1_000_000

    // An empty file is stored, and an unfinished upload isn't.
    _ = upload(ann, "red", "", name: "empty-1")
    expect download(ann, "red", offer(ann, "red", "", name: "empty-2")).is_empty()
    send_part("half", ann, "red", c, 500_000)
    expect is_send_it(try_offer(amy, "red", c, name: "orders-6"))

    (path, digest) = ("/teams/red/known-files", digest_of(a))
    with_size = json.object().put("sha256", digest).put("size", 1_000_000).finish()
    for body in [offer_of(digest[1..]), offer_of(digest.upper_ascii()), with_size] {
      expect ann.post("{path}?name=orders-6", body).status() == 400
    }

    expect ann.post(path, offer_of(digest)).status() == 400
    expect try_offer(anonymous(), "red", a, name: "orders-6").status() == 401
    expect is_refusal(try_offer(sign_up("bob"), "red", c, name: "orders-6"), 404, "not_found")
    expect listed_names(ann, "red") == ["orders-5", "empty-1", "empty-2"]
  })
}

test "an offer needs a name that can be shown, and a body with just a digest" with scenarios {
  with_server(() => {
    ann = join_team(log_in("root"), "ann", "red")
    _ = upload(ann, "red", "12345")
    (path, digest) = ("/teams/red/known-files", digest_of("12345"))
    for query in ["?name=", "?name=a%0Ab", "?name={"a".repeat(256)}"] {
      expect ann.post("{path}{query}", offer_of(digest)).status() == 400
    }

    good = offer_of(digest)
    bad_digests: List<Text> = [
      "",
      "{digest}0",
      "{digest[1..]}g",
      "{digest[1..]}\n",
      "{digest[2..]}é",
    ]
    bad_bodies: List<Text> = [
      "",
      "\{}",
      "null",
      `{"sha256":null}`,
      `{"sha256":1}`,
      digest,
      json.quote(digest),
      "[{good}]",
      "[{json.quote(digest)}]",
      good + good,
      good.replace("}", ",") + good[1..],
      good.replace("sha256", "SHA256"),
    ]

    for body in bad_digests.map(bad => offer_of(bad)) + bad_bodies {
      expect ann.post("{path}?name=a", body).status() == 400
    }

    expect ann.post("{path}?name=a", "sha256={digest}", :form).status() == 400
    expect ann.post("{path}?name=a", "12345", :text).status() == 400
    expect ann.call_with_bytes("POST", "{path}?name=a", noise(1, 100_000)).status() == 400
    expect ann.call_with_bytes("POST", "/join", noise(1, 100_000)).status() == 413
    expect listed_names(ann, "red") == ["export.csv"]
  })
}

test "an offer matches no other team's file, even for someone who is in both" with scenarios {
  with_server(() => {
    root = log_in("root")
    (ann, bo) = (join_team(root, "ann", "red"), join_team(root, "bo", "red2"))
    expect root.put("/admin/teams/red2/members/ann", "").status() == 204
    for text in ["secret", ""] {
      _ = upload(ann, "red", text)
      for member in [bo, ann] {
        expect is_send_it(try_offer(member, "red2", text, name: "guess"))
      }

      for outsider in [bo, root] {
        expect is_refusal(try_offer(outsider, "red", text, name: "guess"), 404, "not_found")
      }
    }

    expect is_refusal(try_offer(ann, "green", "secret", name: "guess"), 404, "not_found")
    expect listed_names(bo, "red2").is_empty()
  })
}

test "an offer and an upload with one key make one file, and a repeat needs no room"
    with scenarios {
  with_server(() => {
    root = log_in("root")
    ann = join_team(root, "ann", "red")
    for text in ["12345", "54321"] { _ = upload(ann, "red", text) }
    set_quota(root, "red", 15)
    retrying = ann.with_header("idempotency-key", "k")

    // A refused offer leaves its key unused.
    expect is_send_it(try_offer(retrying, "red", "other", name: "a"))
    ids = simulate(only: [], () => tasks.map_index(3, task => {
      if task == 1 {
        upload(retrying, "red", "12345", name: "a")
      } else {
        offer(retrying, "red", "12345", name: "a")
      }
    }))

    expect ids.all(id => id == ids[0]) and used_bytes(ann) == 15
    for (name, text) in [("b", "12345"), ("a", "54321"), ("a", "other")] {
      expect is_refusal(try_offer(retrying, "red", text, name), 409, "key_reused")
    }

    pin(ann, "red", ids[0])
    expect try_offer(retrying, "red", "12345", name: "a").json_at("pinned") == "true"
  })
}

test "offers and an upload at the same time fill the quota, and don't pass it" with scenarios {
  with_server(() => {
    root = log_in("root")
    ann = join_team(root, "ann", "red")
    set_quota(root, "red", 14)
    _ = upload(ann, "red", "1234")
    statuses = simulate(only: [], () => tasks.map_index(4, task => {
      if task == 0 {
        try_upload(ann, "red", "4321").status()
      } else {
        try_offer(ann, "red", "1234", name: "a").status()
      }
    }))

    expect statuses.sorted() == [201, 201, 403, 403]
    expect used_bytes(ann) == 12 and figures_of(root, 0)[0] == 3
  })
}

test "an offer goes on when another retires the file that it's copying" with scenarios {
  set_time_limit(5m)
  with_server(() => {
    root = log_in("root")
    ann = join_team(root, "ann", "red")
    bytes = noise(1, 7_000_000)
    set_rules(root, "red", policy([rule("", 1)]))
    _ = upload(ann, "red", bytes)
    set_disk_fault(:slow(1s))
    ids = tasks.map_index(3, task => {
      wait(3s * task)
      offer(ann.with_timeout(1h), "red", bytes, name: "{task}")
    })

    set_disk_fault(:ok)
    expect becomes_true(minute, () => is_swept(root))
    expect listed_names(ann, "red") == ["2"] and download(ann, "red", ids[2]) == bytes
  })
}

type Setback =
  | source_is_deleted
  | member_is_removed
  | quota_is_lowered
  | client_hangs_up
  | server_is_killed

test "an offer that's stopped partway adds nothing, retires nothing and never uses the quota"
    with scenarios {
  setback = each(Setback.all)
  set_time_limit(5m)
  with_server(() => {
    root = log_in("root")
    (ann, al) = (join_team(root, "ann", "red"), join_team(root, "al", "red"))
    bytes = noise(1, 7_000_000)
    (source, older) = (upload(ann, "red", bytes), upload(ann, "red", "1", name: "orders-1"))
    set_rules(root, "red", policy([rule("orders-", 1)]))
    set_disk_fault(:slow(1s))
    _ = tasks.map_index(2, task => {
      if task == 0 {
        sender = ann.with_timeout(if setback is :client_hangs_up { 4s } else { 1h })
        reply = try_offer(sender, "red", bytes, name: "orders-2")
        expect match setback {
          :source_is_deleted => is_send_it(reply)
          :member_is_removed => is_refusal(reply, 404, "not_found")
          :quota_is_lowered => is_refusal(reply, 403, "over_quota")
          :client_hangs_up | :server_is_killed => reply.end is not :status(_)
        }
      } else {
        // Once it has copied a batch, deleting its source would free less.
        while predict(root, [source]) == bytes.size { wait(100ms) }
        expect used_bytes(al) == bytes.size + 1
        match setback {
          :source_is_deleted => expect al.delete("/teams/red/files/{source}").status() == 204
          :member_is_removed => expect root.delete("/admin/teams/red/members/ann").status() == 204
          :quota_is_lowered => set_quota(root, "red", 14_000_000)
          :client_hangs_up => wait(10s)
          :server_is_killed => {
            kill()
            set_disk_fault(:ok)  // On the slow one, a start takes longer than a scene waits.
            start([])
          }
        }
      }
    })

    set_disk_fault(:ok)
    if setback is not :source_is_deleted {
      expect figures_of(root, 0)[..2] == [2, bytes.size + 1]
        and download(al, "red", source) == bytes
      expect al.delete("/teams/red/files/{source}").status() == 204
    }

    expect listed_ids(al, "red") == [older] and figures_of(root, 0) == [1, 1, 1, 0]
    expect becomes_true(minute, () => is_swept(root)) and stored_bytes(root) == 1
  })
}

test "an offer that races its source's deletion gets the whole file or `send_it`" with scenarios {
  with_server(() => {
    root = log_in("root")
    ann = join_team(root, "ann", "red")
    bytes = noise(1, 30_000)
    source = upload(ann, "red", bytes)
    replies = simulate(only: [], () => tasks.map_index(3, task => {
      if task == 2 {
        ann.delete("/teams/red/files/{source}")
      } else {
        try_offer(ann, "red", bytes, name: "a")
      }
    }))

    expect replies[2].status() == 204 and becomes_true(minute, () => is_swept(root))
    saved = replies[..2].filter(reply => not is_send_it(reply))
    for reply in saved { expect download(ann, "red", reply.text_at("id")) == bytes }
    expect used_bytes(ann) == saved.size * bytes.size
    expect stored_bytes(root) == min(saved.size, 1) * bytes.size
  })
}

// `simulate` tries a crash, a power loss, a full disk and a failed sync at each write in turn.
test "whatever fails, an offer is all or nothing, and a retry that just fits is saved"
    with scenarios {
  set_time_limit(5m)
  with_server(() => {
    root = log_in("root")
    ann = join_team(root, "ann", "red")
    bytes = noise(1, 60_000)
    _ = upload(ann, "red", bytes, name: "old")
    set_quota(root, "red", 120_000)
    set_rules(root, "red", policy([rule("", 1)]))
    retrying = ann.with_header("idempotency-key", "k")
    reply = simulate(() => try_offer(retrying, "red", bytes, name: "new"))

    listed = listed_names(ann, "red")
    expect match reply.end {
      :status(201) => listed == ["new"]
      :status(400..=499 | 507) => listed == ["old"]
      else => listed == ["old"] or listed == ["new"]
    }

    expect used_bytes(ann) == bytes.size

    id = offer(retrying, "red", bytes, name: "new")
    if reply.end is :status(201) { expect id == reply.text_at("id") }
    wait(7m)
    expect listed_ids(ann, "red") == [id] and download(ann, "red", id) == bytes
    expect ann.delete("/teams/red/files/{id}").status() == 204
    expect becomes_true(minute, () => is_store_empty(root))
  })
}
