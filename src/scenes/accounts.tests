// Signing up, logging in and closing an account.
import json
import tasks
import server/scenarios { TestClient, anonymous, day, move_clock, wait }
import /src/main { with_server }
import ./helpers {
  add_admin, is_last_admin_refusal, is_refusal, join_team, log_in, sign_up, upload,
}

test "signing up shows the account as logging in does" with scenarios {
  with_server(() => {
    for path in ["/join", "/login"] {
      reply = anonymous().post(path, "name=ann&password=ann+password", :form)
      expect reply.text_at("name") == "ann" and reply.json_at("disabled") == "false"
    }
  })
}

test "an email address is refused as a name" with scenarios {
  with_server(() => {
    reply = anonymous().post("/join", "name=ann@example.com&password=ann+password", :form)
    expect is_refusal(reply, 400, "bad_name")
  })
}

test "logging out ends one session, and closing the account ends the rest" with scenarios {
  with_server(() => {
    _ = join_team(log_in("root"), "ann", "red")
    (first, second) = (log_in("ann"), log_in("ann"))
    expect first.post("/logout", "").status() == 204
    expect first.get("/teams").status() == 401 and second.get("/teams").status() == 200
    expect second.call("DELETE", "/me", `{"password":null}`).status() == 204
    expect second.get("/teams").status() == 401
    expect anonymous().get("/healthz").status() == 200
  })
}

test "an old session needs the password to delete the account" with scenarios {
  with_server(() => {
    ann = sign_up("ann")
    wait(day)
    expect ann.delete("/me").status() == 403
    expect ann.call("DELETE", "/me", `{"password":"ann password"}`).status() == 204
  })
}

test "a wrong password closes no account, however recent the login" with scenarios {
  with_server(() => {
    (ann, root) = (sign_up("ann"), log_in("root"))
    for person in [ann, root] {
      wrong = person.call("DELETE", "/me", `{"password":"not the password"}`)
      expect is_refusal(wrong, 403, "bad_password") and person.get("/teams").status() == 200
    }

    expect is_last_admin_refusal(root.delete("/me"))
    expect ann.delete("/me").status() == 204
  })
}

test "whenever it's sent, only the right password closes an account" (guess: Text) with scenarios {
  since_login = each(0s, 9m, 11m, -2h)
  with_server(() => {
    ann = sign_up("ann")
    move_clock(since_login)
    for wrong in [json.quote("{guess}?"), `""`, "12345678", `["ann password"]`] {
      expect is_refusal(
        ann.call("DELETE", "/me", `{"password":` + wrong + "}"),
        403,
        "bad_password",
      )
    }

    expect ann.call("DELETE", "/me", `{"password":"ann password"}`).status() == 204
  })
}

test "the last administrator can't close their account" with scenarios {
  with_server(() => {
    root = log_in("root")
    bob = join_team(root, "bob", "blue")
    for text in ["1", "2", "3"] { _ = upload(bob, "blue", text) }
    expect is_last_admin_refusal(root.delete("/me"))
    expect root.get("/admin/usage").status() == 200
    expect bob.delete("/me").status() == 204
    expect root.get("/admin/teams/blue/files").int_at("files.size") == 3

    admins = [root, add_admin("second")]
    replies = simulate(only: [], () => tasks.map(admins, admin => admin.delete("/me")))
    stayed = replies.find_where(reply => reply.status() != 204) else panic("both have left")
    expect is_last_admin_refusal(replies[stayed]) and replies[1 - stayed].status() == 204
    expect admins[stayed].get("/admin/usage").status() == 200
    expect admins[1 - stayed].get("/admin/usage").status() == 401
  })
}

test "the last administrator needs the right password before they're told so" with scenarios {
  with_server(() => {
    root = log_in("root")
    wait(day)
    expect root.delete("/me").status() == 403
    wrong = root.call("DELETE", "/me", `{"password":"ann password"}`)
    expect is_refusal(wrong, 403, "bad_password")
    expect is_last_admin_refusal(root.call("DELETE", "/me", `{"password":"root password"}`))
  })
}

test "when everyone leaves, in turn or at once, just one administrator is refused" with scenarios {
  (admin_count, is_reversed, is_at_once) = (each(1, 2, 3), each(false, true), each(false, true))
  set_time_limit(5m)
  with_server(() => {
    var people = List<TestClient>()
    for number in 0..admin_count {
      people.push(if number == 0 { log_in("root") } else { add_admin("admin{number}") })
      people.push(sign_up("member{number}"))
    }

    if is_reversed { people.reverse() }
    replies = if is_at_once {
      simulate(only: [], () => tasks.map(people, person => person.delete("/me")))
    } else {
      people.map(person => person.delete("/me"))
    }

    expect replies.count(reply => reply.status() == 204) == people.size - 1
    for at, person in people {
      status = person.get("/admin/usage").status()
      expect status == if is_last_admin_refusal(replies[at]) { 200 } else { 401 }
    }
  })
}

test "whatever fails as every administrator leaves, one remains" with scenarios {
  set_time_limit(5m)
  with_server(() => {
    admins = [log_in("root"), add_admin("second")]
    _ = simulate(() => tasks.map(admins, admin => admin.delete("/me")))
    expect admins.any(admin => admin.get("/admin/usage").status() == 200)
  })
}
