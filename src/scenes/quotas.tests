// Keeping a team's uploads within its quota. What an offer needs is in offers.tests.
import tasks
import server/scenarios
import /src/main { with_server }
import ./helpers { is_refusal, join_team, log_in, set_quota, try_upload, upload, used_bytes }

test "every file counts in full against the quota, even if its chunks are stored" with scenarios {
  with_server(() => {
    root = log_in("root")
    ann = join_team(root, "ann", "red")
    set_quota(root, "red", 10)
    id = upload(ann, "red", "12345")
    expect is_refusal(try_upload(ann, "red", "123456"), 403, "over_quota")
    _ = upload(ann, "red", "12345")
    expect used_bytes(ann) == 10
    expect try_upload(ann, "red", "12345").status() == 403

    expect ann.delete("/teams/red/files/{id}").status() == 204
    _ = upload(ann, "red", "12345")
  })
}

test "uploads at the same time can't pass the quota between them" with scenarios {
  with_server(() => {
    root = log_in("root")
    ann = join_team(root, "ann", "red")
    set_quota(root, "red", 10)
    statuses =
      simulate(only: [], () => tasks.map_index(3, _ => try_upload(ann, "red", "1234").status()))
    expect statuses.sorted() == [201, 201, 403]
    expect used_bytes(ann) == 8
  })
}
