// Listing a team's files.
import server/scenarios
import /src/main { with_server }
import ./helpers { join_team, log_in, names_in, overlap, upload }

test "a team's files are listed in pages, for its members and administrators" with scenarios {
  with_server(() => {
    root = log_in("root")
    (ann, bo) = (join_team(root, "ann", "red"), join_team(root, "bo", "red2"))
    ids = ["a", "b", "c"].map(text => upload(ann, "red", text))
    _ = upload(bo, "red2", "a")

    first = ann.get("/teams/red/files?limit=2")
    second = ann.get("/teams/red/files?limit=2&from={first.text_at("next")}")
    expect [first.text_at("files.0.id"), first.text_at("files.1.id"), second.text_at("files.0.id")]
      == ids
    expect second.int_at("files.size") == 1 and second.json_at("next") == "null"

    expect root.get("/admin/teams/red/files").body == ann.get("/teams/red/files").body
    expect root.get("/admin/teams/green/files").status() == 404
    expect bo.get("/teams/red/files").status() == 404
  })
}

test "a page has 100 files, unless it asks for 1 to 1,000" with scenarios {
  with_server(() => {
    ann = join_team(log_in("root"), "ann", "red")
    names = List.filled_by(101, at => "{at + 1}")
    for name in names { _ = upload(ann, "red", name, name) }

    first = ann.get("/teams/red/files")
    second = ann.get("/teams/red/files?from={first.text_at("next")}")
    expect names_in(first) == names[..100]
    expect names_in(second) == ["101"] and second.json_at("next") == "null"
    expect names_in(ann.get("/teams/red/files?limit=1000")) == names
    expect names_in(ann.get("/teams/red/files?from=nonsense")) == names[..100]
    for limit in [0, 1001] {
      expect ann.get("/teams/red/files?limit={limit}").status() == 400
    }
  })
}

test "a slow upload is listed after a quick one that it overlapped" with scenarios {
  with_server(() => {
    ann = join_team(log_in("root"), "ann", "red")
    (slow, quick) =
      overlap(ann, sender => upload(sender, "red", "slow"), () => upload(ann, "red", "quick"))

    listed = ann.get("/teams/red/files")
    expect listed.text_at("files.0.id") == quick and listed.text_at("files.1.id") == slow
  })
}
