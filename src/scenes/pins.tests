// Pinning a file, so that nothing deletes it.
import tasks
import server/scenarios { minute, wait }
import /src/main { with_server }
import ./helpers {
  cleanup_of, crash, is_pinned_refusal, join_team, listed_names, log_in, pin, pin_path, policy,
  rule, set_rules, try_set_rules, try_upload, unpin, upload, upload_each, used_bytes,
}

test "a team or an administrator pins its files, and anyone else gets 404" with scenarios {
  with_server(() => {
    root = log_in("root")
    (ann, al) = (join_team(root, "ann", "red"), join_team(root, "al", "red"))
    bo = join_team(root, "bo", "blue")
    retrying = ann.with_header("idempotency-key", "k")
    first = try_upload(retrying, "red", "12345")
    expect first.json_at("pinned") == "false"
    id = first.text_at("id")

    for (client, root_path) in [(al, ""), (root, "/admin")] {
      for (method, pinned) in [("PUT", "true"), ("DELETE", "false")] {
        for _ in 0..2 {
          expect client.call(method, root_path + pin_path("red", id), "").status() == 204
        }

        for path in [pin_path("blue", id), pin_path("green", id), pin_path("red", "missing")] {
          for other_method in ["PUT", "DELETE"] {
            expect client.call(other_method, root_path + path, "").status() == 404
            expect bo.call(other_method, path, "").status() == 404
          }
        }

        for other_method in ["PUT", "DELETE"] {
          expect bo.call(other_method, pin_path("red", id), "").status() == 404
          expect root.call(other_method, pin_path("red", id), "").status() == 404
          expect ann.call(other_method, "/admin" + pin_path("red", id), "").status() == 403
        }

        expect ann.get("/teams/red/files").json_at("files.0.pinned") == pinned
        expect root.get("/admin/teams/red/files").json_at("files.0.pinned") == pinned
        expect try_upload(retrying, "red", "12345").json_at("pinned") == pinned
      }
    }
  })
}

test "a pinned file can't be deleted or cleaned up, even once its pinner has left" with scenarios {
  with_server(() => {
    root = log_in("root")
    (ann, al) = (join_team(root, "ann", "red"), join_team(root, "al", "red"))
    (other, id) = (upload(ann, "red", "1"), upload(ann, "red", "22"))
    pin(al, "red", id)
    expect al.delete("/me").status() == 204
    wait(minute)
    crash()

    expect is_pinned_refusal(ann.delete("/teams/red/files/{id}"), id)
    expect join_team(root, "bo", "blue").delete("/teams/blue/files/{id}").status() == 404
    for path in ["/admin/cleanups/preview", "/admin/cleanups"] {
      expect is_pinned_refusal(root.post(path, cleanup_of([other, id])), id)
      expect root.post(path, cleanup_of([id, "missing"])).status() == 404
      expect root.post(path, cleanup_of([id, id])).status() == 400
    }

    expect used_bytes(ann) == 3
    unpin(ann, "red", id)
    expect ann.delete("/teams/red/files/{id}").status() == 204
  })
}

test "a pin that races every way to delete either keeps its file or gets 404" with scenarios {
  set_time_limit(5m)
  with_server(() => {
    root = log_in("root")
    ann = join_team(root, "ann", "red")
    ids = upload_each(ann, "red", ["old", "new"])
    set_rules(root, "red", policy([rule("", 2)]))
    replies = simulate(only: [], () => tasks.map_index(6, task => match task {
      0 => ann.put(pin_path("red", ids[0]), "")
      1 => ann.delete("/teams/red/files/{ids[0]}")
      2 => root.post("/admin/cleanups", cleanup_of(ids[..1]))
      3 => try_set_rules(root, "red", policy([rule("", 1)]))
      else => try_upload(ann, "red", "newest", name: "newest")
    }))

    statuses = replies.map(reply => reply.status())
    expect statuses[3..] == [200, 201, 201]
    if statuses[0] == 204 {
      expect statuses[1..3] == [409, 409] and listed_names(ann, "red") == ["old*", "newest"]
    } else {
      expect statuses[0] == 404 and listed_names(ann, "red") == ["newest"]
    }
  })
}
