// Setting up teams, and keeping their files to their members.
import json
import server/scenarios { anonymous }
import /src/main { with_server }
import ./helpers { download, is_refusal, join_team, log_in, put_team, sign_up, try_upload, upload }

test "only an administrator creates a team or changes its quota" with scenarios {
  with_server(() => {
    root = log_in("root")
    expect put_team(sign_up("ann"), "red", 5).status() == 403
    expect put_team(root, "red", 5).status() == 201
    expect put_team(root, "red", 6).status() == 200
    expect put_team(root, "red", -1).status() == 400
    expect put_team(root, "Red", 5).status() == 400
  })
}

test "a team's name has at most 64 characters" with scenarios {
  with_server(() => {
    root = log_in("root")
    expect put_team(root, "t".repeat(64), 5).status() == 201
    expect is_refusal(put_team(root, "t".repeat(65), 5), 400, "bad_name")
  })
}

test "an administrator adds and removes a team's members" with scenarios {
  with_server(() => {
    root = log_in("root")
    (ann, bo) = (join_team(root, "ann", "red"), join_team(root, "bo", "red"))
    expect ann.get("/teams").body
      == `{"teams":[{"name":"red","quota_bytes":100000000,"used_bytes":0}]}`
    expect root.get("/admin/teams/red/members").body == `{"members":["ann","bo"]}`
    expect root.put("/admin/teams/red/members/nobody", "").status() == 404
    expect root.put("/admin/teams/blue/members/ann", "").status() == 404
    expect ann.delete("/admin/teams/red/members/bo").status() == 403

    expect root.delete("/admin/teams/red/members/ann").status() == 204
    expect root.delete("/admin/teams/red/members/ann").status() == 404
    expect ann.get("/teams").int_at("teams.size") == 0

    // Someone who takes the name of a closed account doesn't get its teams.
    expect bo.delete("/me").status() == 204
    expect sign_up("bo").get("/teams").int_at("teams.size") == 0
    expect root.get("/admin/teams/red/members").int_at("members.size") == 0
  })
}

test "whoever can sign up can be added to a team, and removed from it" with scenarios {
  with_server(() => {
    root = log_in("root")
    expect put_team(root, "red", 5).status() == 201
    marks = List.filled_by(95, at => "{Char(u8(32 + at))}") + ["é", "İ", "＠"]
    for name in marks.flat_map(mark => ["{mark}a", "b{mark}c", "d{mark}"]) {
      login = json.object().put("name", name).put("password", "a long password").finish()
      status = anonymous().post("/join", login).status()
      expect status is 200 | 400 | 409
      if status != 200 { continue }

      path = "/admin/teams/red/members/{name.percent_encode()}"
      expect root.put(path, "").status() == 204
      expect root.get("/admin/teams/red/members").text_at("members.0") == name
      expect root.delete(path).status() == 204
    }
  })
}

test "only a team's current members upload and download its files" with scenarios {
  with_server(() => {
    root = log_in("root")
    (ann, al) = (join_team(root, "ann", "red"), join_team(root, "al", "red"))
    bo = join_team(root, "bo", "blue")
    id = upload(ann, "red", "secret")
    expect download(al, "red", id) == "secret".bytes
    expect bo.get("/teams/blue/files/{id}").status() == 404

    expect root.delete("/admin/teams/red/members/ann").status() == 204
    for outsider in [ann, bo, root] {
      expect outsider.get("/teams/red/files/{id}").status() == 404
      expect try_upload(outsider, "red", "more").status() == 404
    }
  })
}
