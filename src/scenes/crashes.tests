// Uploads and sweeps that meet a crash, a power failure or a full disk.
import tasks
import server/scenarios {
  TestClient, becomes_true, close, kill, minute, power_loss, set_disk_fault, start, wait,
  write_bytes,
}
import /src/main { with_server }
import ./helpers {
  crash, download, figures_of, is_store_empty, is_swept, join_team, listed_ids, log_in, noise,
  predict, send_part, set_quota, stored_bytes, try_upload, upload, used_bytes,
}

// Checks every figure against what's listed. That has to be Ann's `anns`, in red, which has
// `content`, and at most one copy of it in blue.
fn expect_only_listed_files_count(
  root: TestClient,
  ann: TestClient,
  bo: TestClient,
  anns: Str,
  content: [u8],
) {
  copies = bo.get("/teams/blue/files").int_at("files.size")
  (size, shared) = (content.size, copies * content.size)
  expect used_bytes(ann) == size and used_bytes(bo) == shared
  expect stored_bytes(root) == size
  expect figures_of(root, 0) == [copies, shared, 0, shared]
  expect figures_of(root, 1) == [1, size, size - shared, shared]
  expect predict(root, [anns]) == size - shared
  expect download(ann, "red", anns) == content
}

test "an upload that a crash cut off counts nowhere, and can be sent again at once" with scenarios {
  set_time_limit(5m)
  with_server(() => {
    root = log_in("root")
    (ann, bob) = (join_team(root, "ann", "red"), join_team(root, "bob", "blue"))
    (blue_at, red_at) = (0, 1)
    for team in ["red", "blue"] { set_quota(root, team, 10_000_000) }

    (a, b) = (noise(1, 8_000_000), noise(2, 8_000_000))
    retrying = ann.with_header("idempotency-key", "k")
    send_part("first", retrying, "red", a, 7_000_000)
    expect used_bytes(ann) > 2_000_000
    crash()
    expect used_bytes(ann) == 0
    expect stored_bytes(root) == 0 and figures_of(root, red_at) == [0, 0, 0, 0]
    anns = upload(retrying, "red", a)
    expect download(ann, "red", anns) == a

    // This one shares its chunks with Ann's file.
    send_part("second", bob, "blue", a, 7_000_000)
    expect used_bytes(bob) > 2_000_000
    crash()
    expect figures_of(root, blue_at) == [0, 0, 0, 0]
    expect figures_of(root, red_at) == [1, 8_000_000, 8_000_000, 0]
    expect predict(root, [anns]) == 8_000_000
    expect download(ann, "red", anns) == a

    send_part("third", bob, "blue", b, 7_000_000)
    expect used_bytes(bob) > 2_000_000
    crash()
    crash()
    expect stored_bytes(root) == 8_000_000
    expect becomes_true(5s, () => is_swept(root))

    // An upload that was begun since the restart is left alone.
    send_part("fourth", bob, "blue", b, 4_000_000)
    wait(3s)
    expect write_bytes("fourth", b[4_000_000..], 10s).bytes().starts_with("HTTP/1.1 201")
    bobs = bob.get("/teams/blue/files").text_at("files.0.id")
    expect download(bob, "blue", bobs) == b

    // Each team's pages have its own finished files, and nothing else.
    (r1, b1) = (upload(ann, "red", "r1"), upload(bob, "blue", "b1"))
    (r2, b2) = (upload(ann, "red", "r2"), upload(bob, "blue", "b2"))
    expect listed_ids(ann, "red") == [anns, r1, r2] and listed_ids(bob, "blue") == [bobs, b1, b2]
  })
}

// After a crash, the store takes no writes until the disk has room for a copy of its journal.
test "however many uploads are cut off, only files count, even while nothing can be saved"
    with scenarios {
  (loses_power, is_disk_full, each_sends) = (each(false, true), each(false, true), each(1, 16))
  set_time_limit(5m)
  with_server(() => {
    root = log_in("root")
    (ann, bo) = (join_team(root, "ann", "red"), join_team(root, "bo", "blue"))
    content = noise(1, 200_000)
    anns = upload(ann, "red", content)

    // A test build's store writes as it starts, the first time that it finds a shared chunk. So get
    // that done while the disk has room.
    bos = upload(bo, "blue", content)
    start([])
    expect bo.delete("/teams/blue/files/{bos}").status() == 204

    // Some have Ann's content. Each saves its first batch once a minute has passed.
    bodies = List.filled_by(2 * each_sends, at => noise(at % 3, 200_000))
    for at, body in bodies {
      (member, team) = if at % 2 == 0 { (ann, "red") } else { (bo, "blue") }
      send_part("upload {at}", member, team, body, 150_000)
    }

    for sent in [150_000, 160_000, 170_000] {
      wait(20s)
      for at, body in bodies {
        _ = write_bytes("upload {at}", body[sent..sent + 10_000], 0s)
      }
    }

    wait(1s)
    expect figures_of(root, 0)[0] == each_sends and predict(root, [anns]) < content.size

    if is_disk_full { set_disk_fault(:full) }
    for _ in 0..2 {
      if loses_power { power_loss() } else { kill() }
      start([])
      expect_only_listed_files_count(root, ann, bo, anns, content)
    }

    set_disk_fault(:ok)
    wait(minute)
    expect is_swept(root)
    expect_only_listed_files_count(root, ann, bo, anns, content)
  })
}

// `simulate` adds a second crash at each write, including those made as the server starts.
test "wherever crashes fall, only files count, and a retry that just fits is saved" with scenarios {
  set_time_limit(5m)
  with_server(() => {
    root = log_in("root")
    (ann, bo) = (join_team(root, "ann", "red"), join_team(root, "bo", "blue"))
    content = noise(1, 200_000)
    anns = upload(ann, "red", content)
    set_quota(root, "blue", 200_000)
    retrying = bo.with_header("idempotency-key", "k")
    send_part("first", retrying, "blue", content, 150_000)
    for at in [150_000, 160_000] {
      wait(30s)
      _ = write_bytes("first", content[at..at + 10_000], 1s)
    }

    expect used_bytes(bo) > 0
    simulate(only: [:crash, :power_loss], () => {
      crash()
      _ = try_upload(retrying, "blue", content)
    })

    expect_only_listed_files_count(root, ann, bo, anns, content)
    expect download(bo, "blue", upload(retrying, "blue", content)) == content
  })
}

test "an upload that fails while nothing can be saved expires" with scenarios {
  with_server(() => {
    root = log_in("root")
    ann = join_team(root, "ann", "red")
    send_part("upload", ann, "red", noise(1, 3_000_000), 2_500_000)
    set_disk_fault(:full)
    close("upload")
    wait(minute)
    set_disk_fault(:ok)
    expect used_bytes(ann) > 0
    wait(5m)
    expect is_store_empty(root)
  })
}

// `simulate` tries a crash, a power loss, a full disk and a failed sync at each write in turn.
test "whatever fails, acknowledged files are whole and nothing is left behind" with scenarios {
  set_time_limit(5m)
  with_server(() => {
    root = log_in("root")
    (ann, bo) = (join_team(root, "ann", "red"), join_team(root, "bo", "blue"))
    older = noise(1, 60_000)
    newer = older + noise(2, 1000)
    older_id = upload(ann, "red", older)
    retrying = bo.with_header("idempotency-key", "k")

    // The new file needs chunks that the deletion is freeing.
    replies = simulate(() => {
      ended = tasks.map_index(2, task => {
        if task == 0 {
          try_upload(retrying, "blue", newer)
        } else {
          ann.delete("/teams/red/files/{older_id}")
        }
      })

      wait(2s)
      ended
    })

    if replies[0].end is :status(201) {
      expect download(bo, "blue", replies[0].text_at("id")) == newer
    }

    if ann.get("/teams/red/files").int_at("files.size") == 1 {
      expect replies[1].end is not :status(204)
      expect download(ann, "red", older_id) == older
      expect ann.delete("/teams/red/files/{older_id}").status() == 204
    }

    expect download(bo, "blue", upload(retrying, "blue", newer)) == newer
    expect bo.get("/teams/blue/files").int_at("files.size") == 1
    wait(7m)
    usage = root.get("/admin/usage")
    expect usage.int_at("stored_bytes") == newer.size and usage.int_at("reclaiming_bytes") == 0
  })
}

test "a sweep that's cut off by a power failure goes on after the restart" with scenarios {
  with_server(() => {
    root = log_in("root")
    ann = join_team(root, "ann", "red")
    id = upload(ann, "red", noise(1, 12_000_000))
    set_disk_fault(:slow(1s))
    expect ann.delete("/teams/red/files/{id}").status() == 204
    power_loss()
    set_disk_fault(:ok)
    start([])
    usage = root.get("/admin/usage")
    expect usage.int_at("stored_bytes") == 0 and usage.int_at("reclaiming_bytes") > 0
    wait(minute)
    expect is_store_empty(root)
  })
}
