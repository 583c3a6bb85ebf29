// Uploading and downloading a file.
import tasks
import server/scenarios { power_loss, start, wait, write_bytes_until }
import /src/main { with_server }
import ./helpers {
  Interruption, crash, digest_of, download, head_of, interrupt, is_store_empty, join_team,
  listed_names, log_in, noise, offer, policy, rule, set_rules, stored_bytes, try_offer, try_upload,
  upload, used_bytes,
}

type Mishap = client_hangs_up | member_is_removed | server_is_killed

type RangeForm = of_total | of_unknown | unsatisfied | other_unit | bare | blank

type Offset = Int where 0 <= it <= 5

fn range_text(form: RangeForm, first: Int, last: Int, total: Int) -> Text {
  match form {
    :of_total => "bytes {first}-{last}/{total}"
    :of_unknown => "bytes {first}-{last}/*"
    :unsatisfied => "bytes */{total}"
    :other_unit => "rows {first}-{last}/{total}"
    :bare => "{first}"
    :blank => " "  // The client leaves out a header whose value is empty.
  }
}

test "a file comes back whole, even after a power failure" with scenarios {
  with_server(() => {
    ann = join_team(log_in("root"), "ann", "red")
    for bytes in [[], noise(1, 1), List.filled(300_000, u8(0)), noise(2, 5_000_000)] {
      reply = try_upload(ann, "red", bytes)
      expect reply.int_at("size") == bytes.size
      expect reply.text_at("sha256") == digest_of(bytes)
      power_loss()
      start([])
      expect download(ann, "red", reply.text_at("id")) == bytes
    }
  })
}

test "an upload needs a name that can be shown" with scenarios {
  with_server(() => {
    ann = join_team(log_in("root"), "ann", "red")
    for query in ["", "?name=", "?name=a%0Ab", "?name={"a".repeat(256)}"] {
      expect ann.post("/teams/red/files{query}", "text", :text).status() == 400
    }

    expect ann.post("/teams/red/files?name=caf%C3%A9+1.csv", "text", :text).text_at("name")
      == "café 1.csv"
  })
}

test "a file's name may be blank, long or like a path, but can't change direction" with scenarios {
  with_server(() => {
    ann = join_team(log_in("root"), "ann", "red")
    names: List<Text> = [" ", "../a/b", "a".repeat(255)]
    for name in names {
      reply = try_upload(ann, "red", "12345", name)
      expect reply.status() == 201 and reply.text_at("name") == name
    }

    expect try_upload(ann, "red", "12345", name: "a\u{202E}b").status() == 400
  })
}

test "a member's many transfers at once all get their turn" with scenarios {
  with_server(() => {
    ann = join_team(log_in("root"), "ann", "red")
    slow = ann.with_slow_body(1m).with_timeout(1h)
    ids = tasks.map_index(100, number => upload(slow, "red", "file {number}"))
    texts = tasks.map(ids, id => download(ann, "red", id))
    expect texts == List.filled_by(100, number => copy "file {number}".bytes)
  })
}

test "a slow upload doesn't expire" with scenarios {
  with_server(() => {
    ann = join_team(log_in("root"), "ann", "red")
    bytes = noise(1, 200_000)
    id = upload(ann.with_slow_body(8m).with_timeout(1h), "red", bytes)
    expect download(ann, "red", id) == bytes
  })
}

test "an upload that breaks off isn't listed, and leaves nothing behind" with scenarios {
  mishap = each(Mishap.all)
  with_server(() => {
    root = log_in("root")
    ann = join_team(root, "ann", "red")
    slow = ann.with_slow_body(3m).with_timeout(if mishap is :client_hangs_up { 150s } else { 1h })
    _ = tasks.map_index(2, task => {
      if task == 0 {
        expect try_upload(slow, "red", noise(1, 600_000)).end is not :status(201)
      } else {
        wait(100s)
        expect stored_bytes(root) > 0
        match mishap {
          :client_hangs_up => {}
          :member_is_removed => expect root.delete("/admin/teams/red/members/ann").status() == 204
          :server_is_killed => crash()
        }
      }
    })

    expect root.get("/admin/teams/red/files").int_at("files.size") == 0
    wait(40s)
    expect is_store_empty(root)
  })
}

test "a resumed upload is refused, and doesn't retire the good export" with scenarios {
  with_server(() => {
    root = log_in("root")
    ann = join_team(root, "ann", "red")
    set_rules(root, "red", policy([rule("", 1)]))
    bytes = noise(1, 3_145_728)
    _ = upload(ann, "red", bytes, name: "good")

    retrying = ann.with_header("idempotency-key", "k")
    tail = try_upload(
      retrying.with_header("content-range", "bytes 3000000-3145727/3145728"),
      "red",
      bytes[3_000_000..],
      name: "tail",
    )
    expect tail.status() == 400
    expect try_upload(
      ann.with_header("content-range", "bytes 0-3145727/3145728"),
      "red",
      bytes,
      name: "all",
    ).status() == 400
    expect listed_names(ann, "red") == ["good"] and used_bytes(ann) == 3_145_728

    _ = upload(retrying, "red", bytes, name: "whole")
    expect listed_names(ann, "red") == ["whole"]
  })
}

test "a range that gets an upload refused makes no difference to an offer or a download"
    with scenarios {
  with_server(() => {
    ann = join_team(log_in("root"), "ann", "red")
    id = upload(ann, "red", "12345")
    ranged = ann.with_header("content-range", "bytes 2-4/5")

    offered = try_offer(ranged, "red", "12345")
    expect offered.status() == 201 and offered.int_at("size") == 5
    expect download(ranged, "red", id) == "12345".bytes
    expect try_upload(ranged, "red", "345").status() == 400
  })
}

test "no upload with a range changes anything, and offers and downloads ignore one" (
  first: Offset,
  last: Offset,
) with scenarios {
  with_server(() => {
    root = log_in("root")
    ann = join_team(root, "ann", "red")
    set_rules(root, "red", policy([rule("", 1)]))
    retrying = ann.with_header("idempotency-key", "k")
    _ = upload(retrying, "red", "12345", name: "good")

    for form in RangeForm.all {
      range = range_text(form, first, last, 5)
      before = (ann.get("/teams/red/files").body, root.get("/admin/usage").body)
      for sender in [ann, retrying] {
        expect try_upload(
          sender.with_header("content-range", range),
          "red",
          "12345"[first..],
          name: "good",
        ).status() == 400
      }

      expect (ann.get("/teams/red/files").body, root.get("/admin/usage").body) == before
    }

    ranged = ann.with_header("content-range", range_text(:of_total, first, last, 5))
    expect download(ranged, "red", offer(ranged, "red", "12345", name: "copy")) == "12345".bytes
  })
}

test "a download is the whole file as an attachment, even if it asks for a range" with scenarios {
  with_server(() => {
    ann = join_team(log_in("root"), "ann", "red")
    id = upload(ann, "red", "12345", name: "a")
    reply = ann.with_header("range", "bytes=2-").get("/teams/red/files/{id}")
    expect reply.status() == 200 and reply.body == "12345"
    expect reply.header("content-type") == "application/octet-stream"
    expect reply.header("content-disposition") == `attachment; filename="a"; filename*=UTF-8''a`
  })
}

test "a download stops short once its file or its member goes, and never has a wrong byte"
    with scenarios {
  interruption = each(Interruption.all)
  with_server(() => {
    root = log_in("root")
    (ann, bo) = (join_team(root, "ann", "red"), join_team(root, "bo", "blue"))
    bytes = noise(1, 3_000_000)
    (anns, bos) = (upload(ann, "red", bytes), upload(bo, "blue", bytes))

    // Ann doesn't read the response yet, so the server has to wait partway through it.
    request = head_of(ann, "GET", "/teams/red/files/{anns}")
    first = write_bytes_until("ann", request, 0s, _ => true)
    wait(1s)
    expect interrupt(interruption, root, ann, bo, anns, bos).status() == 204
    wait(5s)
    rest = write_bytes_until("ann", "", 5s, _ => false)
    response = first.bytes() + rest.bytes()
    (head, after_head) = response.cut_bytes("\r\n\r\n")
    body = after_head else []
    expect head.utf8_lossy().lines().has("content-length: 3000000")
    expect bytes.starts_with(body)
    if interruption is :copy_is_deleted {
      expect body.size == bytes.size
    } else {
      expect 0 < body.size < bytes.size and rest.is_closed()
    }
  })
}
