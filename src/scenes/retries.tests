// Repeating an upload under its idempotency key.
import tasks
import server/scenarios { wait }
import /src/main { with_server }
import ./helpers {
  Interruption, download, interrupt, is_refusal, join_team, listed_names, log_in, noise, overlap,
  put_team, set_quota, set_rules, try_offer, try_upload, upload, used_bytes,
}

test "an upload that's repeated under its idempotency key is saved once" with scenarios {
  with_server(() => {
    root = log_in("root")
    ann = join_team(root, "ann", "red").with_header("idempotency-key", "k")
    al = join_team(root, "al", "red").with_header("idempotency-key", "k")
    ids = simulate(only: [], () => tasks.map_index(2, _ => upload(ann, "red", "12345")))
    expect ids[0] == ids[1]
    expect upload(al, "red", "12345") != ids[0]

    set_quota(root, "red", 10)
    expect upload(ann, "red", "12345") == ids[0]
    expect is_refusal(try_upload(ann, "red", "54321"), 409, "key_reused")
    expect try_upload(ann, "red", "12345", name: "other").status() == 409
    expect used_bytes(ann) == 10
  })
}

test "a key has at most 255 bytes, and can be used again in another team" with scenarios {
  with_server(() => {
    root = log_in("root")
    ann = join_team(root, "ann", "red")
    expect put_team(root, "blue", 100).status() == 201
    expect root.put("/admin/teams/blue/members/ann", "").status() == 204
    longest = ann.with_header("idempotency-key", "k".repeat(255))
    for (team, text, name) in [("red", "1", "a"), ("blue", "2", "b")] {
      reply = try_upload(longest, team, text, name)
      expect reply.status() == 201 and reply.text_at("name") == name
    }

    too_long = ann.with_header("idempotency-key", "k".repeat(256))
    expect try_upload(too_long, "red", "1").status() == 400
    expect try_offer(too_long, "red", "1").status() == 400
  })
}

test "a retry whose file was retired is a new upload, and the newest" with scenarios {
  with_server(() => {
    root = log_in("root")
    ann = join_team(root, "ann", "red")
    set_rules(root, "red", `{"rules":[{"prefix":"","keep_last":1}]}`)
    retrying = ann.with_header("idempotency-key", "k")
    first = upload(retrying, "red", "mon", name: "mon")
    _ = upload(ann, "red", "tue", name: "tue")
    expect upload(retrying, "red", "mon", name: "mon") != first
    expect listed_names(ann, "red") == ["mon"]
  })
}

test "a retry that overlaps its first try needs no room of its own in the quota" with scenarios {
  with_server(() => {
    root = log_in("root")
    ann = join_team(root, "ann", "red").with_header("idempotency-key", "k")
    set_quota(root, "red", 5)
    ids = tasks.map([10s, 20s], duration => upload(ann.with_slow_body(duration), "red", "12345"))
    expect ids[0] == ids[1]
  })
}

// A slow try saves its first batch after about 14 s. No wait is long, since a scene's client stops
// sending once it has been held up for half a minute or so.
test "however two tries overlap, each that's sent whole gets the one file that fits"
    with scenarios {
  (first_gives_up, delay, duration) = (each(false, true), each(0s, 15s), each(0s, 20s))
  set_time_limit(5m)
  with_server(() => {
    root = log_in("root")
    ann = join_team(root, "ann", "red").with_header("idempotency-key", "k").with_timeout(1h)
    bytes = noise(1, 3_000_000)
    set_quota(root, "red", 3_000_000)
    first = ann.with_slow_body(20s).with_timeout(if first_gives_up { 18s } else { 1h })
    replies = tasks.map_index(2, task => {
      if task == 0 { return try_upload(first, "red", bytes) }
      wait(delay + 1s)
      try_upload(ann.with_slow_body(duration), "red", bytes)
    })

    listed = ann.get("/teams/red/files")
    expect listed.int_at("files.size") == 1
    for reply in replies[Int(first_gives_up)..] {
      expect reply.status() == 201 and reply.text_at("id") == listed.text_at("files.0.id")
    }

    expect download(ann, "red", listed.text_at("files.0.id")) == bytes
  })
}

test "a repeat isn't acknowledged if its file is deleted while it arrives" with scenarios {
  with_server(() => {
    ann = join_team(log_in("root"), "ann", "red")
    retrying = ann.with_header("idempotency-key", "k")
    id = upload(retrying, "red", "12345")
    (repeat, deletion) = overlap(
      retrying,
      sender => try_upload(sender, "red", "12345"),
      () => ann.delete("/teams/red/files/{id}"),
    )

    expect repeat.status() == 409 and deletion.status() == 204
    expect download(ann, "red", upload(retrying, "red", "12345")) == "12345".bytes
  })
}

test "an upload, repeated or not, is acknowledged just if its sender can then download it"
    with scenarios {
  (is_repeat, interruption) = (each(false, true), each(Interruption.all))
  with_server(() => {
    root = log_in("root")
    (ann, bo) = (join_team(root, "ann", "red"), join_team(root, "bo", "blue"))
    (anns, bos) =
      (upload(ann.with_header("idempotency-key", "k"), "red", "12345"), upload(bo, "blue", "12345"))
    (reply, interrupted) = overlap(
      ann.with_header("idempotency-key", if is_repeat { "k" } else { "new" }),
      sender => try_upload(sender, "red", "12345"),
      () => interrupt(interruption, root, ann, bo, anns, bos),
    )

    expect interrupted.status() == 204
    listed = ann.get("/teams/red/files")
    if reply.status() == 201 {
      expect download(ann, "red", reply.text_at("id")) == "12345".bytes
    } else if interruption is :member_is_removed {
      expect reply.status() == 404
    } else {
      expect is_repeat and listed.int_at("files.size") == 0 and reply.status() == 409
    }
  })
}
