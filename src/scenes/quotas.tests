// Keeping a team's uploads within its quota. What an offer needs is in offers.tests.
import tasks
import server/scenarios
import /src/main { with_server }
import ./helpers {
  download, is_refusal, join_team, log_in, set_quota, try_upload, upload, used_bytes,
}

test "every file counts in full against the quota, even if its chunks are stored" with scenarios {
  with_server(() => {
    root = log_in("root")
    ann = join_team(root, "ann", "red")
    set_quota(root, "red", 10)
    id = upload(ann, "red", "12345")
    expect is_refusal(try_upload(ann, "red", "123456"), 403, "over_quota")
    _ = upload(ann, "red", "12345")
    expect used_bytes(ann) == 10
    expect try_upload(ann, "red", "12345").status() == 403

    expect ann.delete("/teams/red/files/{id}").status() == 204
    _ = upload(ann, "red", "12345")
  })
}

test "a team that's over its lowered quota keeps its files, but can't add an empty one"
    with scenarios {
  with_server(() => {
    root = log_in("root")
    ann = join_team(root, "ann", "red")
    id = upload(ann, "red", "12345")
    set_quota(root, "red", 4)
    expect download(ann, "red", id) == "12345".bytes and used_bytes(ann) == 5
    expect is_refusal(try_upload(ann, "red", ""), 403, "over_quota")
    set_quota(root, "red", 5)
    expect try_upload(ann, "red", "").status() == 201
  })
}

test "uploads at the same time can't pass the quota between them" with scenarios {
  with_server(() => {
    root = log_in("root")
    ann = join_team(root, "ann", "red")
    set_quota(root, "red", 10)
    statuses =
      simulate(only: [], () => tasks.map_index(3, _ => try_upload(ann, "red", "1234").status()))
    expect statuses.sorted() == [201, 201, 403]
    expect used_bytes(ann) == 8
  })
}
