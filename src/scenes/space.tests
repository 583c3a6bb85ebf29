// Deleting files, and what administrators are told about the space that they take.
import tasks
import server/scenarios { minute, wait }
import /src/main { with_server }
import ./helpers {
  cleanup_of, download, is_store_empty, is_swept, join_team, log_in, noise, predict, stored_bytes,
  try_upload, upload,
}

test "deleting a file leaves the others that share its chunks whole" with scenarios {
  with_server(() => {
    root = log_in("root")
    (ann, bo) = (join_team(root, "ann", "red"), join_team(root, "bo", "blue"))
    bytes = noise(1, 100_000)
    (anns, bos) = (upload(ann, "red", bytes), upload(bo, "blue", bytes))
    for team in ["red", "blue"] {
      expect bo.delete("/teams/{team}/files/{anns}").status() == 404
    }

    expect ann.delete("/teams/red/files/{anns}").status() == 204
    expect ann.delete("/teams/red/files/{anns}").status() == 404
    expect ann.get("/teams/red/files/{anns}").status() == 404
    wait(minute)
    expect download(bo, "blue", bos) == bytes
  })
}

test "uploads and deletions of the same content at once leave one copy" with scenarios {
  with_server(() => {
    root = log_in("root")
    (ann, bo) = (join_team(root, "ann", "red"), join_team(root, "bo", "blue"))
    bytes = noise(1, 30_000)
    first = upload(ann, "red", bytes)
    replies = simulate(only: [], () => tasks.map_index(4, task => match task {
      0 => try_upload(ann, "red", bytes)
      1 => try_upload(bo, "blue", bytes)
      2 => ann.delete("/teams/red/files/{first}")
      else => root.post("/admin/cleanups", cleanup_of([first]))
    }))

    wait(minute)
    expect replies.map(reply => reply.status()).sorted() == [201, 201, 204, 404]
    expect download(ann, "red", replies[0].text_at("id")) == bytes
    expect download(bo, "blue", replies[1].text_at("id")) == bytes
    expect stored_bytes(root) == bytes.size
  })
}

test "usage shows each team's shared and exclusive bytes" with scenarios {
  with_server(() => {
    root = log_in("root")
    (ann, bo) = (join_team(root, "ann", "red"), join_team(root, "bo", "blue"))
    for text in ["1", "22", "22", "4444"] { _ = upload(ann, "red", text) }
    bos = upload(bo, "blue", "4444")
    usage = root.get("/admin/usage")
    expect usage.int_at("stored_bytes") == 7
    expect usage.json_at("teams.0")
      == `{"name":"blue","quota_bytes":100000000,"files":1,"file_bytes":4,"exclusive_bytes":0,"shared_bytes":4}`
    expect usage.json_at("teams.1")
      == `{"name":"red","quota_bytes":100000000,"files":4,"file_bytes":9,"exclusive_bytes":3,"shared_bytes":4}`
    expect ann.get("/admin/usage").status() == 403

    expect bo.delete("/teams/blue/files/{bos}").status() == 204
    expect root.get("/admin/usage").int_at("teams.1.exclusive_bytes") == 7
  })
}

test "an administrator previews a cleanup across teams, and then makes it" with scenarios {
  with_server(() => {
    root = log_in("root")
    (ann, bo) = (join_team(root, "ann", "red"), join_team(root, "bo", "blue"))
    bytes = noise(1, 100_000)
    (anns, bos) = (upload(ann, "red", bytes), upload(bo, "blue", bytes))
    expect predict(root, [anns]) == 0
    expect root.post("/admin/cleanups/preview", cleanup_of([anns, bos])).body
      == `{"files":2,"file_bytes":200000,"freed_bytes":100000}`

    for path in ["/admin/cleanups/preview", "/admin/cleanups"] {
      expect ann.post(path, cleanup_of([anns])).status() == 403
      expect root.post(path, cleanup_of([anns, "missing"])).status() == 404
      expect root.post(path, cleanup_of([anns, anns])).status() == 400
    }

    expect download(ann, "red", anns) == bytes
    expect root.post("/admin/cleanups", cleanup_of([anns, bos])).status() == 204
    wait(minute)
    expect is_store_empty(root)
  })
}

test "an empty cleanup frees nothing and deletes nothing" with scenarios {
  with_server(() => {
    root = log_in("root")
    ann = join_team(root, "ann", "red")
    id = upload(ann, "red", "12345")
    expect root.post("/admin/cleanups/preview", `{"files":[]}`).body
      == `{"files":0,"file_bytes":0,"freed_bytes":0}`
    expect root.post("/admin/cleanups", `{"files":[]}`).status() == 204
    expect download(ann, "red", id) == "12345".bytes
  })
}

test "an edited export stores little, and deleting the old one frees what was predicted"
    with scenarios {
  with_server(() => {
    root = log_in("root")
    ann = join_team(root, "ann", "red")
    monday = noise(1, 6_000_000)
    tuesday = concat([monday[..1000], "a new row", monday[1000..]])
    ids = [upload(ann, "red", monday), upload(ann, "red", tuesday)]
    expect 6_000_000 < stored_bytes(root) < 6_100_000

    for id in ids {
      expect download(ann, "red", ids[1]) == tuesday
      expected = stored_bytes(root) - predict(root, [id])
      expect ann.delete("/teams/red/files/{id}").status() == 204
      expect stored_bytes(root) == expected
      wait(minute)
      expect stored_bytes(root) == expected
      expect is_swept(root)
    }

    expect is_store_empty(root)
  })
}
