// A short check of the built server, with real sockets and files. slow/largest.py tries the limits.
//
// This runs in an empty folder, with the program's path in PROGRAM, a free port in PORT, and its
// address in URL.
import exec
import json { Json }
import random
import settings
import web

data Login is Json { name: Text, password: Text }
data Session is Json { token: Text }
data File is Json { id: Text }
data Usage is Json { stored_bytes: Int, reclaiming_bytes: Int }
data Cleanup is Json { files: List<Text> }
data Preview is Json { freed_bytes: Int }

const export_size = 64 << 20

// Starts the server, and waits until it says that it's ready.
fn start() -> exec.Child {
  program = settings.program("PROGRAM") else panic("PROGRAM isn't set")
  options = exec.Start {
    output: :pipe,
    error: :inherit,
    overrides: exec.any_environment(),
    env: [
      exec.Variable { name: "ADMIN_NAME", value: "root" },
      exec.Variable { name: "ADMIN_PASSWORD", value: "root password" },
    ],
  }

  :started(server) = exec.start(program, options) else panic("the server didn't start")
  if Exec.stream(server, :output)?.next() is none { panic("the server didn't start") }
  server
}

fn sign_in(path: Url, name: Str) -> web.Client {
  url = settings.url("URL") else panic("URL isn't set")
  var api = web.Client { site: web.site(url), timeout: 120s }
  token =
    api.post_json<Session>(path, json.encode(Login { name, password: "{name} password" })).token
  api.auth = web.bearer_from_secret(copy token, url)
  api
}

fn upload(member: web.Client, bytes: [u8]) -> Text {
  response = member.post("/teams/red/files?name=export.csv", :bytes("text/csv", bytes))
  json.decode<File>(response.body).id
}

fn main() {
  var server = start(), rng = random.new(1)
  (root, ann) = (sign_in("/login", "root"), sign_in("/join", "ann"))
  quota = json.object().put("quota_bytes", 3 * export_size).finish()
  _ = root.request("/admin/teams/red", web.Request { method: "PUT", body: :json(quota) })
  _ = root.request("/admin/teams/red/members/ann", web.Request { method: "PUT" })

  monday = rng.bytes(export_size)
  tuesday = concat([monday[..1000], "a new row", monday[1000..]])
  (monday_id, tuesday_id) = (upload(ann, monday), upload(ann, tuesday))
  stored = root.get_json<Usage>("/admin/usage").stored_bytes
  if not (export_size < stored < export_size + 300_000) { panic("the exports share too little") }

  cleanup = json.encode(Cleanup { files: [monday_id] })
  predicted = root.post_json<Preview>("/admin/cleanups/preview", cleanup).freed_bytes
  _ = root.post("/admin/cleanups", :json(cleanup))

  // The files, and the sweep that's under way, are really on the disk.
  _ = exec.stop(server, :kill, 0s)
  server = start()
  (root_again, ann_again) = (sign_in("/login", "root"), sign_in("/login", "ann"))
  left = root_again.get_json<Usage>("/admin/usage").stored_bytes
  if left != tuesday.size or stored - left != predicted { panic("the prediction was wrong") }

  whole = web.Request { max_body: 2 * export_size }
  if ann_again.request("/teams/red/files/{tuesday_id}", whole).body != tuesday {
    panic("the file didn't come back whole")
  }

  if exec.stop(server, :term, 10s) is not :exited(0) { panic("the server didn't stop cleanly") }
}
