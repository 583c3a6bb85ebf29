// Previewing and setting a team's rules, and the files that they retire. What happens when the
// clock is moved is in clock.tests.
import json
import sha256
import server/scenarios {
  TestClient, becomes_true, day, kill, minute, power_loss, set_disk_fault, start, wait,
}
import /src/main { with_server }
import ./helpers {
  add_admin, cleanup_of, crash, download, is_pinned_refusal, is_refusal, join_team, listed_ids,
  listed_names, log_in, noise, overlap, pin, pin_path, policy, preview_rules, rule, send_part,
  set_quota, set_rules, stored_bytes, try_set_rules, try_upload, unpin, upload, upload_each,
  used_bytes,
}

type Trigger = upload | new_rules | unpinning | age

fn rules_of(member: TestClient, team: Str) -> Text { member.get("/teams/{team}/retention").body }

fn rules_preview(ids: [Text], file_bytes: Int, freed_bytes: Int) -> Text {
  json.object()
    .put("ids", copy ids)
    .put("files", ids.size)
    .put("file_bytes", file_bytes)
    .put("freed_bytes", freed_bytes)
    .finish()
}

fn numbered_rules(count: Size) -> List<Text> { List.filled_by(count, at => rule("{at}", 1)) }

fn bad_policies() -> List<Text> {
  bad_rules: List<Text> = [
    rule("a", 0),
    rule("a", 100_001),
    rule("a", 1, -1),
    rule("a", 1, 3_000_000_001),
    rule("é".repeat(128), 1),
    `{"prefix":"a"}`,
    `{"keep_last":1}`,
    `{"prefix":"a","keep_last":"1"}`,
    `{"prefix":"a","keep_last":1.5}`,
    `{"prefix":null,"keep_last":1}`,
    `{"prefix":"a","keep_last":1,"keep_seconds":null}`,
    `{"prefix":"a","keep_last":1,"keep_days":1}`,
  ]

  bad_rules.map(bad => policy([bad])) + [
    policy([rule("orders-", 1), rule("b", 1), rule("orders-", 2)]),
    policy([rule("a", 1), rule("a", 1)]),
    policy(numbered_rules(101)),
    "\{}",
    `{"rules":null}`,
    `{"rules":[],"more":1}`,
  ]
}

// Each of these prefixes takes six times its size as JSON.
fn largest_policy() -> Text {
  policy(
    List.filled_by(100, at => rule(at.zero_pad(2) + "\u{1}".repeat(253), 100_000, 3_000_000_000))
  )
}

// Ann is in red and Bob is in blue, and each team has room for six exports.
fn set_up_exporters() -> (TestClient, TestClient, TestClient) {
  root = log_in("root")
  (ann, bob) = (join_team(root, "ann", "red"), join_team(root, "bob", "blue"))
  for team in ["red", "blue"] { set_quota(root, team, 6_000_000) }

  (root, ann, bob)
}

fn export_named(name: Str) -> List<u8> {
  noise(Int(sha256.sha256(name).be32(0) else panic("a hash is longer")), 1_000_000)
}

fn export(member: TestClient, team: Str, name: Str) -> Text {
  upload(member, team, export_named(name), name)
}

test "a preview of rules lists the files that are due under them, and changes nothing"
    with scenarios {
  with_server(() => {
    root = log_in("root")
    (ann, bo) = (join_team(root, "ann", "red"), join_team(root, "bo", "red2"))
    _ = upload(bo, "red2", "a-1", name: "a-1")
    ids = upload_each(ann, "red", ["a-1", "b-1", "a-2", "a-x-1", "b-2", "a-3"])
    body = policy([rule("b", 1), rule("a-x", 1), rule("a", 1)])
    expect preview_rules(root, "red", body).body == rules_preview(ids[..3], 9, 6)

    pin(ann, "red", ids[2])
    expect preview_rules(root, "red", body).body == rules_preview(ids[..2], 6, 3)

    by_age = policy([rule("", 5, 60)])
    expect preview_rules(root, "red", by_age).body == rules_preview([], 0, 0)
    wait(minute)
    expect preview_rules(root, "red", by_age).body == rules_preview(ids[..1], 3, 0)
    expect listed_ids(ann, "red") == ids
  })
}

test "only an administrator previews rules, and only those within the limits" with scenarios {
  with_server(() => {
    root = log_in("root")
    ann = join_team(root, "ann", "red")
    for body in bad_policies() { expect preview_rules(root, "red", body).status() == 400 }
    expect preview_rules(root, "red", largest_policy()).status() == 200
    expect preview_rules(root, "green", policy([])).status() == 404
    expect preview_rules(ann, "red", policy([])).status() == 403
  })
}

test "rules are shown in full and in order, and outlast a new quota and their administrator"
    with scenarios {
  with_server(() => {
    root = log_in("root")
    (ann, bo) = (join_team(root, "ann", "red"), join_team(root, "bo", "blue"))
    expect rules_of(ann, "red") == policy([])
    sent = policy([rule("é", 1), `{"prefix":"a","keep_last":2}`, rule("Z", 3, 4), rule("", 5)])
    shown = policy([rule("", 5), rule("Z", 3, 4), rule("a", 2), rule("é", 1)])
    expect try_set_rules(root, "red", sent).body == shown

    for body in bad_policies() { expect try_set_rules(root, "red", body).status() == 400 }
    expect try_set_rules(ann, "red", policy([])).status() == 403
    expect ann.get("/admin/teams/red/retention").status() == 403
    expect try_set_rules(root, "green", policy([])).status() == 404
    expect root.get("/admin/teams/green/retention").status() == 404
    for outsider in [bo, root] { expect outsider.get("/teams/red/retention").status() == 404 }

    set_quota(root, "red", 5)
    second = add_admin("second")
    expect root.delete("/me").status() == 204
    wait(minute)
    expect rules_of(ann, "red") == shown and second.get("/admin/teams/red/retention").body == shown
    expect rules_of(bo, "blue") == policy([])

    expect try_set_rules(second, "red", largest_policy()).int_at("rules.size") == 100
    expect try_set_rules(second, "red", policy([])).body == policy([])
  })
}

test "a bad rule gets 400, even for a team that doesn't exist" with scenarios {
  with_server(() => {
    expect try_set_rules(log_in("root"), "green", policy([rule("", 0)])).status() == 400
  })
}

test "setting rules deletes the previewed files and frees their bytes" with scenarios {
  with_server(() => {
    root = log_in("root")
    (ann, bo) = (join_team(root, "ann", "red"), join_team(root, "bo", "blue"))
    for name in ["a-1", "a-2"] { _ = upload(bo, "blue", "a-1", name) }
    ids = upload_each(ann, "red", ["a-1", "a-2", "b", "a-3", "a-4"])
    pin(ann, "red", ids[3])

    body = policy([rule("a-", 1)])
    expect preview_rules(root, "red", body).body == rules_preview(ids[..2], 6, 3)
    stored_before = stored_bytes(root)
    set_rules(root, "red", body)
    expect listed_names(ann, "red") == ["b", "a-3*", "a-4"]
    expect stored_bytes(root) == stored_before - 3
    expect listed_names(bo, "blue") == ["a-1", "a-2"]
  })
}

test "a team's old exports are retired, apart from the pinned ones" with scenarios {
  set_time_limit(5m)
  with_server(() => {
    (root, ann, bob) = set_up_exporters()
    [first, second, _, _, notes] = ["orders-1", "orders-2", "orders-3", "orders-4", "notes"].map(
      name => export(ann, "red", name)
    ) else panic("there are five")
    bobs = export(bob, "blue", "orders-1")
    orders = `{"rules":[{"prefix":"orders-","keep_last":2}]}`
    expect preview_rules(root, "red", orders).body
      == rules_preview([first, second], 2_000_000, 1_000_000)
    expect listed_names(ann, "red").size == 5 and rules_of(ann, "red") == `{"rules":[]}`

    // A pin outranks every way to delete.
    for _ in 0..2 { pin(ann, "red", second) }
    expect preview_rules(root, "red", orders).body == rules_preview([first], 1_000_000, 0)
    expect is_pinned_refusal(ann.delete("/teams/red/files/{second}"), second)
    for path in ["/admin/cleanups", "/admin/cleanups/preview"] {
      expect is_pinned_refusal(root.post(path, cleanup_of([notes, second])), second)
    }

    expect root.post("/admin/cleanups", cleanup_of([notes, second, "unknown"])).status() == 404
    for team in ["red", "blue"] { expect bob.delete(pin_path(team, second)).status() == 404 }

    // Setting the rule retires files, and so does an upload.
    shown = `{"rules":[{"prefix":"orders-","keep_last":2,"keep_seconds":0}]}`
    expect try_set_rules(root, "red", orders).body == shown
    expect listed_names(ann, "red") == ["orders-2*", "orders-3", "orders-4", "notes"]
    expect stored_bytes(root) == 5_000_000
    expect download(bob, "blue", bobs) == export_named("orders-1")
    retrying = ann.with_header("idempotency-key", "k")
    fifth = export(retrying, "red", "orders-5")
    kept: List<Text> = ["orders-2*", "orders-4", "notes", "orders-5"]
    expect listed_names(ann, "red") == kept and used_bytes(ann) == 4_000_000

    // One that's repeated, refused or cut off retires nothing.
    expect export(retrying, "red", "orders-5") == fifth and listed_names(ann, "red") == kept
    refused = try_upload(ann, "red", noise(6, 2_000_001), name: "orders-6")
    expect is_refusal(refused, 403, "over_quota")
    send_part("half", ann, "red", noise(6, 1_000_000), 500_000, name: "orders-6")
    crash()
    expect listed_names(ann, "red") == kept and rules_of(ann, "red") == shown

    // Each file falls under its longest prefix alone.
    two_rules = policy([rule("", 1), rule("orders-", 2)])
    expect try_set_rules(root, "red", policy([rule("orders-", 2), rule("", 1)])).body == two_rules
    expect listed_names(ann, "red") == kept
    _ = export(ann, "red", "Orders-7")
    expect listed_names(ann, "red") == ["orders-2*", "orders-4", "orders-5", "Orders-7"]
    expect root.put("/admin" + pin_path("red", fifth), "").status() == 204
    _ = export(ann, "red", "orders-8")
    expect listed_names(ann, "red") == ["orders-2*", "orders-5*", "Orders-7", "orders-8"]
    unpin(ann, "red", second)
    expect ann.get("/teams/red/files/{second}").status() == 404
    expect listed_names(ann, "red") == ["orders-5*", "Orders-7", "orders-8"]
    expect stored_bytes(root) == 4_000_000

    // Refused rules change nothing, and with no rules nothing is retired.
    for body in bad_policies() { expect try_set_rules(root, "red", body).status() == 400 }
    expect rules_of(ann, "red") == two_rules
    set_rules(root, "red", policy([]))
    _ = export(ann, "red", "orders-9")
    expect listed_names(ann, "red") == ["orders-5*", "Orders-7", "orders-8", "orders-9"]
  })
}

test "an unfinished upload takes no place, and a slow one is the newest once it ends"
    with scenarios {
  with_server(() => {
    root = log_in("root")
    ann = join_team(root, "ann", "red")
    set_rules(root, "red", policy([rule("", 1)]))
    _ = overlap(
      ann,
      sender => upload(sender, "red", "slow", name: "slow"),
      () => {
        _ = upload(ann, "red", "quick", name: "quick")
        expect listed_names(ann, "red") == ["quick"]
      },
    )

    expect listed_names(ann, "red") == ["slow"]
  })
}

test "a file is retired by age with no request, unless it's among the last again" with scenarios {
  with_server(() => {
    (root, _, bob) = set_up_exporters()
    _ = export(bob, "blue", "orders-1")
    set_rules(root, "blue", policy([rule("log-", 1, 5)]))
    for name in ["log-1", "log-2"] { _ = export(bob, "blue", name) }
    expect listed_names(bob, "blue") == ["orders-1", "log-1", "log-2"]
    crash()
    wait(20s)
    expect listed_names(bob, "blue") == ["orders-1", "log-2"]

    _ = export(bob, "blue", "log-3")
    expect listed_names(bob, "blue") == ["orders-1", "log-3"]
    expect bob.delete("/teams/blue/files/{export(bob, "blue", "log-4")}").status() == 204
    wait(20s)
    expect listed_names(bob, "blue") == ["orders-1", "log-3"]
  })
}

test "a file goes within ten seconds of its time or of a start, and not before" with scenarios {
  is_down = each(false, true)
  with_server(() => {
    root = log_in("root")
    ann = join_team(root, "ann", "red")
    ids = upload_each(ann, "red", ["a-1", "a-2", "a-3", "b-1", "b-2"])
    rules = policy([rule("a-", 1, 3600), rule("b-", 1, 3_000_000_000)])
    set_rules(root, "red", rules)
    pin(ann, "red", ids[0])
    wait(1h - 10s)
    expect listed_names(ann, "red").size == 5

    if is_down {
      kill()
      wait(day)
      start([])
    } else {
      wait(10s)
    }

    wait(10s)
    expect listed_names(ann, "red") == ["a-1*", "a-3", "b-1", "b-2"]
  })
}

// `simulate` tries a crash, a power loss, a full disk and a failed sync at each write in turn.
test "whatever fails, files go together with what made them due, and a pinned one stays"
    with scenarios {
  trigger = each(Trigger.all)
  set_time_limit(5m)
  with_server(() => {
    root = log_in("root")
    ann = join_team(root, "ann", "red")
    ids = upload_each(ann, "red", ["0", "1", "2", "3"])
    for id in ids[..2] { pin(ann, "red", id) }
    (first_rules, new_rules) =
      (policy([if trigger is :age { rule("", 1, 5) } else { rule("", 2) }]), policy([rule("", 1)]))
    set_rules(root, "red", first_rules)
    before = listed_names(ann, "red")

    reply = simulate(() => match trigger {
      :upload => try_upload(ann, "red", "4", name: "4")
      :new_rules => try_set_rules(root, "red", new_rules)
      :unpinning => ann.delete(pin_path("red", ids[1]))
      :age => {
        wait(6s)
        ann.get("/teams")
      }
    })

    if trigger is :age { wait(2m) }
    after: List<Text> = match trigger {
      :upload => ["0*", "1*", "3", "4"]
      :new_rules | :age => ["0*", "1*", "3"]
      :unpinning => ["0*", "2", "3"]
    }

    listed = listed_names(ann, "red")
    is_promised = trigger is :age or reply.end is :status(200 | 201 | 204)
    expect listed == after or (listed == before and not is_promised)
    expect (rules_of(ann, "red") == new_rules) == (trigger is :new_rules and listed == after)
    expect download(ann, "red", ids[0]) == "0".bytes

    // The rule still knows its files.
    if trigger is :upload {
      _ = upload_each(ann, "red", ["5", "6"])
      expect listed_names(ann, "red") == ["0*", "1*", "5", "6"]
    }
  })
}

test "after a start on a full disk, the first upload that's taken retires its file" with scenarios {
  loses_power = each(false, true)
  with_server(() => {
    root = log_in("root")
    ann = join_team(root, "ann", "red")
    set_rules(root, "red", policy([rule("a", 1), rule("b", 1, 30)]))
    _ = upload_each(ann, "red", ["a1", "b1", "b2"])
    set_disk_fault(:full)
    if loses_power { power_loss() } else { kill() }
    start([])
    wait(5m)
    expect listed_names(ann, "red") == ["a1", "b1", "b2"]

    set_disk_fault(:ok)
    expect becomes_true(minute, () => {
      status = try_upload(ann, "red", "a2", name: "a2").status()
      expect status is 201 | 503 | 507
      status == 201
    })

    expect not listed_names(ann, "red").has("a1")
    wait(minute)
    expect listed_names(ann, "red") == ["b2", "a2"]
  })
}
