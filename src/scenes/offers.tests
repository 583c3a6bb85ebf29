// Offering a file's SHA-256 in place of its bytes.
import json
import tasks
import server/scenarios { anonymous, becomes_true, kill, minute, set_disk_fault, start, wait }
import /src/main { with_server }
import ./helpers {
  crash, digest_of, download, figures_of, is_refusal, is_send_it, is_store_empty, is_swept,
  join_team, listed_ids, listed_names, log_in, noise, offer, offer_of, pin, policy, predict, rule,
  send_part, set_quota, set_rules, sign_up, stored_bytes, try_offer, try_upload, unpin, upload,
  used_bytes,
}

type Setback =
  | source_is_deleted
  | member_is_removed
  | quota_is_lowered
  | client_hangs_up
  | server_is_killed

test "an export that its team already has is offered, and not sent again" with scenarios {
  set_time_limit(5m)
  with_server(() => {
    root = log_in("root")
    (ann, amy) = (join_team(root, "ann", "red"), join_team(root, "amy", "red"))
    set_quota(root, "red", 3_500_000)
    (a, b, c) = (noise(1, 1_000_000), noise(2, 1_000_000), noise(3, 1_000_000))
    expect is_send_it(try_offer(ann, "red", a, name: "orders-1"))
      and listed_names(ann, "red").is_empty()
    first = upload(ann, "red", a, name: "orders-1")
    second = offer(amy, "red", a, name: "orders-2")
    expect second != first and download(amy, "red", second) == a
    expect used_bytes(ann) == 2_000_000 and stored_bytes(root) == 1_000_000

    // The new file outlasts the one that it matched.
    expect predict(root, [first]) == 0 and predict(root, [first, second]) == 1_000_000
    expect ann.delete("/teams/red/files/{first}").status() == 204
    crash()
    expect becomes_true(minute, () => is_swept(root))
    expect download(ann, "red", second) == a

    // A key works across both routes.
    retrying = ann.with_header("idempotency-key", "k")
    third = offer(retrying, "red", a, name: "orders-3")
    expect offer(retrying, "red", a, name: "orders-3") == third
    expect upload(retrying, "red", a, name: "orders-3") == third
    expect is_refusal(try_offer(retrying, "red", b, name: "orders-3"), 409, "key_reused")
    expect listed_names(ann, "red") == ["orders-2", "orders-3"]

    // `send_it` comes before a refusal for room, and a deleted file isn't stored.
    notes = upload(ann, "red", b, name: "notes")
    expect is_refusal(try_offer(ann, "red", a, name: "orders-4"), 403, "over_quota")
    expect is_send_it(try_offer(ann, "red", c, name: "orders-4"))
    expect ann.delete("/teams/red/files/{notes}").status() == 204
    expect is_send_it(try_offer(ann, "red", b, name: "notes")) and used_bytes(ann) == 2_000_000

    // An offer retires files, even the one that it matched.
    pin(ann, "red", second)
    set_rules(root, "red", policy([rule("orders-", 1)]))
    _ = offer(ann, "red", a, name: "orders-4")
    expect listed_names(ann, "red") == ["orders-2*", "orders-4"]
    unpin(ann, "red", second)
    fifth = offer(ann, "red", a, name: "orders-5")
    expect listed_names(ann, "red") == ["orders-5"]
    expect download(ann, "red", fifth) == a and stored_bytes(root) == 1_000_000

    // An empty file is stored, and an unfinished upload isn't.
    _ = upload(ann, "red", "", name: "empty-1")
    expect download(ann, "red", offer(ann, "red", "", name: "empty-2")).is_empty()
    send_part("half", ann, "red", c, 500_000)
    expect is_send_it(try_offer(amy, "red", c, name: "orders-6"))

    (path, digest) = ("/teams/red/known-files", digest_of(a))
    with_size = json.object().put("sha256", digest).put("size", 1_000_000).finish()
    for body in [offer_of(digest[1..]), offer_of(digest.upper_ascii()), with_size] {
      expect ann.post("{path}?name=orders-6", body).status() == 400
    }

    expect ann.post(path, offer_of(digest)).status() == 400
    expect try_offer(anonymous(), "red", a, name: "orders-6").status() == 401
    expect is_refusal(try_offer(sign_up("bob"), "red", c, name: "orders-6"), 404, "not_found")
    expect listed_names(ann, "red") == ["orders-5", "empty-1", "empty-2"]
  })
}

test "an offer needs a name that can be shown, and a body with just a digest" with scenarios {
  with_server(() => {
    ann = join_team(log_in("root"), "ann", "red")
    _ = upload(ann, "red", "12345")
    (path, digest) = ("/teams/red/known-files", digest_of("12345"))
    for query in ["?name=", "?name=a%0Ab", "?name={"a".repeat(256)}"] {
      expect ann.post("{path}{query}", offer_of(digest)).status() == 400
    }

    good = offer_of(digest)
    bad_digests: List<Text> = [
      "",
      "{digest}0",
      "{digest[1..]}g",
      "{digest[1..]}\n",
      "{digest[2..]}é",
    ]
    bad_bodies: List<Text> = [
      "",
      "\{}",
      "null",
      `{"sha256":null}`,
      `{"sha256":1}`,
      digest,
      json.quote(digest),
      "[{good}]",
      "[{json.quote(digest)}]",
      good + good,
      good.replace("}", ",") + good[1..],
      good.replace("sha256", "SHA256"),
    ]

    for body in bad_digests.map(bad => offer_of(bad)) + bad_bodies {
      expect ann.post("{path}?name=a", body).status() == 400
    }

    expect ann.post("{path}?name=a", "sha256={digest}", :form).status() == 400
    expect ann.post("{path}?name=a", "12345", :text).status() == 400
    expect ann.call_with_bytes("POST", "{path}?name=a", noise(1, 100_000)).status() == 400
    expect ann.call_with_bytes("POST", "/join", noise(1, 100_000)).status() == 413
    expect listed_names(ann, "red") == ["export.csv"]
  })
}

test "an offer matches no other team's file, even for someone who is in both" with scenarios {
  with_server(() => {
    root = log_in("root")
    (ann, bo) = (join_team(root, "ann", "red"), join_team(root, "bo", "red2"))
    expect root.put("/admin/teams/red2/members/ann", "").status() == 204
    for text in ["secret", ""] {
      _ = upload(ann, "red", text)
      for member in [bo, ann] {
        expect is_send_it(try_offer(member, "red2", text, name: "guess"))
      }

      for outsider in [bo, root] {
        expect is_refusal(try_offer(outsider, "red", text, name: "guess"), 404, "not_found")
      }
    }

    expect is_refusal(try_offer(ann, "green", "secret", name: "guess"), 404, "not_found")
    expect listed_names(bo, "red2").is_empty()
  })
}

test "an offer and an upload with one key make one file, and a repeat needs no room"
    with scenarios {
  with_server(() => {
    root = log_in("root")
    ann = join_team(root, "ann", "red")
    for text in ["12345", "54321"] { _ = upload(ann, "red", text) }
    set_quota(root, "red", 15)
    retrying = ann.with_header("idempotency-key", "k")

    // A refused offer leaves its key unused.
    expect is_send_it(try_offer(retrying, "red", "other", name: "a"))
    ids = simulate(only: [], () => tasks.map_index(3, task => {
      if task == 1 {
        upload(retrying, "red", "12345", name: "a")
      } else {
        offer(retrying, "red", "12345", name: "a")
      }
    }))

    expect ids.all(id => id == ids[0]) and used_bytes(ann) == 15
    for (name, text) in [("b", "12345"), ("a", "54321"), ("a", "other")] {
      expect is_refusal(try_offer(retrying, "red", text, name), 409, "key_reused")
    }

    pin(ann, "red", ids[0])
    expect try_offer(retrying, "red", "12345", name: "a").json_at("pinned") == "true"
  })
}

test "offers and an upload at the same time fill the quota, and don't pass it" with scenarios {
  with_server(() => {
    root = log_in("root")
    ann = join_team(root, "ann", "red")
    set_quota(root, "red", 14)
    _ = upload(ann, "red", "1234")
    statuses = simulate(only: [], () => tasks.map_index(4, task => {
      if task == 0 {
        try_upload(ann, "red", "4321").status()
      } else {
        try_offer(ann, "red", "1234", name: "a").status()
      }
    }))

    expect statuses.sorted() == [201, 201, 403, 403]
    expect used_bytes(ann) == 12 and figures_of(root, 0)[0] == 3
  })
}

test "an offer goes on when another retires the file that it's copying" with scenarios {
  set_time_limit(5m)
  with_server(() => {
    root = log_in("root")
    ann = join_team(root, "ann", "red")
    bytes = noise(1, 7_000_000)
    set_rules(root, "red", policy([rule("", 1)]))
    _ = upload(ann, "red", bytes)
    set_disk_fault(:slow(1s))
    ids = tasks.map_index(3, task => {
      wait(3s * task)
      offer(ann.with_timeout(1h), "red", bytes, name: "{task}")
    })

    set_disk_fault(:ok)
    expect becomes_true(minute, () => is_swept(root))
    expect listed_names(ann, "red") == ["2"] and download(ann, "red", ids[2]) == bytes
  })
}

test "an offer that's stopped partway adds nothing, retires nothing and never uses the quota"
    with scenarios {
  setback = each(Setback.all)
  set_time_limit(5m)
  with_server(() => {
    root = log_in("root")
    (ann, al) = (join_team(root, "ann", "red"), join_team(root, "al", "red"))
    bytes = noise(1, 7_000_000)
    (source, older) = (upload(ann, "red", bytes), upload(ann, "red", "1", name: "orders-1"))
    set_rules(root, "red", policy([rule("orders-", 1)]))
    set_disk_fault(:slow(1s))
    _ = tasks.map_index(2, task => {
      if task == 0 {
        sender = ann.with_timeout(if setback is :client_hangs_up { 4s } else { 1h })
        reply = try_offer(sender, "red", bytes, name: "orders-2")
        expect match setback {
          :source_is_deleted => is_send_it(reply)
          :member_is_removed => is_refusal(reply, 404, "not_found")
          :quota_is_lowered => is_refusal(reply, 403, "over_quota")
          :client_hangs_up | :server_is_killed => reply.end is not :status(_)
        }
      } else {
        // Once it has copied a batch, deleting its source would free less.
        while predict(root, [source]) == bytes.size { wait(100ms) }
        expect used_bytes(al) == bytes.size + 1
        match setback {
          :source_is_deleted => expect al.delete("/teams/red/files/{source}").status() == 204
          :member_is_removed => expect root.delete("/admin/teams/red/members/ann").status() == 204
          :quota_is_lowered => set_quota(root, "red", 14_000_000)
          :client_hangs_up => wait(10s)
          :server_is_killed => {
            kill()
            set_disk_fault(:ok)  // On the slow one, a start takes longer than a scene waits.
            start([])
          }
        }
      }
    })

    set_disk_fault(:ok)
    if setback is not :source_is_deleted {
      expect figures_of(root, 0)[..2] == [2, bytes.size + 1]
        and download(al, "red", source) == bytes
      expect al.delete("/teams/red/files/{source}").status() == 204
    }

    expect listed_ids(al, "red") == [older] and figures_of(root, 0) == [1, 1, 1, 0]
    expect becomes_true(minute, () => is_swept(root)) and stored_bytes(root) == 1
  })
}

test "an offer that races its source's deletion gets the whole file or `send_it`" with scenarios {
  with_server(() => {
    root = log_in("root")
    ann = join_team(root, "ann", "red")
    bytes = noise(1, 30_000)
    source = upload(ann, "red", bytes)
    replies = simulate(only: [], () => tasks.map_index(3, task => {
      if task == 2 {
        ann.delete("/teams/red/files/{source}")
      } else {
        try_offer(ann, "red", bytes, name: "a")
      }
    }))

    expect replies[2].status() == 204 and becomes_true(minute, () => is_swept(root))
    saved = replies[..2].filter(reply => not is_send_it(reply))
    for reply in saved { expect download(ann, "red", reply.text_at("id")) == bytes }
    expect used_bytes(ann) == saved.size * bytes.size
    expect stored_bytes(root) == min(saved.size, 1) * bytes.size
  })
}

// `simulate` tries a crash, a power loss, a full disk and a failed sync at each write in turn.
test "whatever fails, an offer is all or nothing, and a retry that just fits is saved"
    with scenarios {
  set_time_limit(5m)
  with_server(() => {
    root = log_in("root")
    ann = join_team(root, "ann", "red")
    bytes = noise(1, 60_000)
    _ = upload(ann, "red", bytes, name: "old")
    set_quota(root, "red", 120_000)
    set_rules(root, "red", policy([rule("", 1)]))
    retrying = ann.with_header("idempotency-key", "k")
    reply = simulate(() => try_offer(retrying, "red", bytes, name: "new"))

    listed = listed_names(ann, "red")
    expect match reply.end {
      :status(201) => listed == ["new"]
      :status(400..=499 | 507) => listed == ["old"]
      else => listed == ["old"] or listed == ["new"]
    }

    expect used_bytes(ann) == bytes.size

    id = offer(retrying, "red", bytes, name: "new")
    if reply.end is :status(201) { expect id == reply.text_at("id") }
    wait(7m)
    expect listed_ids(ann, "red") == [id] and download(ann, "red", id) == bytes
    expect ann.delete("/teams/red/files/{id}").status() == 204
    expect becomes_true(minute, () => is_store_empty(root))
  })
}
