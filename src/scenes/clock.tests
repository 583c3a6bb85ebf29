// The order of files, and what rules retire, when the machine's clock is moved.
import server/scenarios { TestClient, day, move_clock, wait }
import /src/main { with_server }
import ./helpers {
  crash, download, join_team, listed_ids, listed_names, log_in, offer, overlap, pin, pin_path,
  policy, preview_rules, rule, set_rules, unpin, upload, upload_each,
}

// The store's own time stands still through a step back of up to a minute, and follows a longer
// one.
table ClockStep | by: Duration {
  back_a_little | -30s
  back_further  | -70s
  back_far      | -2h
  still         | 0s
  ahead         | 3h
}

type Arrival = overlapping | uploaded | offered | after_a_crash
type Arrivals = List<(ClockStep, Arrival)> where 1 <= it.size <= 5

// Returns the names of the files that it adds, in the order that they ended.
fn arrive(arrival: Arrival, ann: TestClient, name: Str) -> List<Text> {
  if arrival is :after_a_crash { crash() }
  match arrival {
    :uploaded | :after_a_crash => _ = upload(ann, "red", "same", name)
    :offered => _ = offer(ann, "red", "same", name)
    :overlapping => {
      _ = overlap(
        ann,
        sender => upload(sender, "red", "same", name),
        () => upload(ann, "red", "same", name: "{name}-quick"),
      )

      return ["{name}-quick", name]
    }
  }

  [name]
}

test "the newest exports stay, though the clock is set back" with scenarios {
  step = each(30s, 2h)
  with_server(() => {
    root = log_in("root")
    ann = join_team(root, "ann", "red")
    set_rules(root, "red", policy([rule("", 2)]))
    wait(3h)
    _ = upload_each(ann, "red", ["1", "2"])
    move_clock(0s - step)
    _ = upload_each(ann, "red", ["3", "4", "5"])
    expect listed_names(ann, "red") == ["4", "5"]
  })
}

test "after the clock is set back, a slow upload is newer than a quick one that it overlapped"
    with scenarios {
  step = each(30s, 2h)
  with_server(() => {
    root = log_in("root")
    ann = join_team(root, "ann", "red")
    set_rules(root, "red", policy([rule("", 1)]))
    _ = upload(ann, "red", "old", name: "old")
    move_clock(0s - step)
    (slow, _) = overlap(
      ann,
      sender => upload(sender, "red", "slow", name: "slow"),
      () => upload(ann, "red", "quick", name: "quick"),
    )

    expect listed_names(ann, "red") == ["slow"] and download(ann, "red", slow) == "slow".bytes
  })
}

test "a rule that's set long after the clock went back keeps the newest exports" with scenarios {
  is_restarted = each(false, true)
  with_server(() => {
    root = log_in("root")
    ann = join_team(root, "ann", "red")
    _ = upload_each(ann, "red", ["1", "2"])
    move_clock(-2h)
    if is_restarted { crash() }
    _ = upload_each(ann, "red", ["3", "4", "5"])
    expect listed_names(ann, "red") == ["1", "2", "3", "4", "5"]

    wait(3h)
    set_rules(root, "red", policy([rule("", 2)]))
    expect listed_names(ann, "red") == ["4", "5"]
  })
}

test "whatever the clock does, files are listed and kept in the order that they ended" (
  arrivals: Arrivals,
) with scenarios {
  keep_last = each(none, some(2))
  with_server(() => {
    root = log_in("root")
    ann = join_team(root, "ann", "red")
    if keep_last is some(count) { set_rules(root, "red", policy([rule("", count)])) }

    var names = arrive(:uploaded, ann, "first")
    for number, (step, arrival) in arrivals {
      move_clock(step.by)
      names.append(arrive(arrival, ann, "{number}"))
      expect listed_names(ann, "red") == names.last_items(keep_last else names.size)
    }
  })
}

test "after the clock is set back a little, setting a rule deletes what was previewed"
    with scenarios {
  with_server(() => {
    root = log_in("root")
    ann = join_team(root, "ann", "red")
    first = upload(ann, "red", "1", name: "1")
    wait(3610s)
    _ = upload(ann, "red", "2", name: "2")
    move_clock(-30s)

    rules = policy([rule("", 1, 3600)])
    is_previewed = preview_rules(root, "red", rules).contains(first)
    set_rules(root, "red", rules)
    for delay in [0s, 10s] {
      wait(delay)
      expect listed_names(ann, "red").has("1") == not is_previewed
    }
  })
}

test "whatever the clock did, setting rules deletes just what was previewed" (arrivals: Arrivals)
    with scenarios {
  // By the clock, the first file comes of age `margin` after the preview.
  (last_step, margin) = (each(ClockStep.all), each(-10s, 10s))
  with_server(() => {
    root = log_in("root")
    ann = join_team(root, "ann", "red")
    first_at = Clock.now()
    first = upload(ann, "red", "same", name: "first")
    move_clock(day)
    for number, (step, arrival) in arrivals {
      move_clock(step.by)
      _ = arrive(arrival, ann, "{number}")
    }

    move_clock(last_step.by)
    wait(15s)
    rules = policy([rule("", 1, (Clock.now() + margin - first_at).seconds())])
    before = listed_ids(ann, "red")
    previewed = preview_rules(root, "red", rules)
    expect previewed.contains(first) == (margin < 0s)
    set_rules(root, "red", rules)
    wait(5s)
    expect listed_ids(ann, "red") == before.filter(id => not previewed.contains(id))
  })
}

test "after the clock is set back a little, nothing retires a file before a preview would list it"
    with scenarios {
  with_server(() => {
    root = log_in("root")
    ann = join_team(root, "ann", "red")
    ids = ["a1", "b1", "c1", "c2", "d1", "d2"].map(name => upload(ann, "red", "same", name))
    for id in [ids[2], ids[4]] { pin(ann, "red", id) }
    wait(3610s)
    rules = policy(["a", "b", "c", "d"].map(prefix => rule(prefix, 1, 3600)))
    set_rules(root, "red", rules)
    move_clock(-30s)

    _ = (upload(ann, "red", "same", name: "a2"), offer(ann, "red", "same", name: "b2"))
    unpin(ann, "red", ids[2])
    expect root.delete("/admin" + pin_path("red", ids[4])).status() == 204
    wait(10s)
    expect preview_rules(root, "red", rules).int_at("files") == 0
    expect listed_names(ann, "red").size == 8

    wait(20s)
    expect listed_names(ann, "red") == ["c2", "d2", "a2", "b2"]
  })
}
