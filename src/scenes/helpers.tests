// The steps that scenes about several subjects share. A helper whose name begins with `try_`
// returns the reply, whatever it is. The one without that prefix fails the test unless the call
// worked.
import codec
import json
import random
import sha256
import tasks
import server/scenarios { Reply, TestClient, anonymous, as_user, kill, start, wait, write_bytes }

// Accounts and teams

pub fn sign_up(name: Str) -> TestClient { sign_in("/join", name) }

pub fn log_in(name: Str) -> TestClient { sign_in("/login", name) }

fn sign_in(path: Str, name: Str) -> TestClient {
  as_user(name).with_login(anonymous().post(path, "name={name}&password={name}+password", :form))
}

// Restarts the server with the settings that add this administrator.
pub fn add_admin(name: Str) -> TestClient {
  start(["ADMIN_NAME={name}", "ADMIN_PASSWORD={name} password"])
  log_in(name)
}

// Creates the team, or changes its quota.
pub fn put_team(root: TestClient, team: Str, quota_bytes: Int) -> Reply {
  root.put("/admin/teams/{team}", json.object().put("quota_bytes", quota_bytes).finish())
}

pub fn set_quota(root: TestClient, team: Str, quota_bytes: Int) {
  expect put_team(root, team, quota_bytes).status() == 200
}

// Signs up `name`, and has the administrator put them in `team`, which is created if it's new.
pub fn join_team(root: TestClient, name: Str, team: Str) -> TestClient {
  member = sign_up(name)
  expect put_team(root, team, 100_000_000).status() is 200 | 201
  expect root.put("/admin/teams/{team}/members/{name}", "").status() == 204
  member
}

// Refusals

pub fn is_refusal(reply: Reply, status: Int, code: Str) -> Bool {
  reply.status() == status and reply.text_at("error") == code
}

pub fn is_last_admin_refusal(reply: Reply) -> Bool { is_refusal(reply, 409, "last_admin") }

pub fn is_pinned_refusal(reply: Reply, id: Str) -> Bool {
  is_refusal(reply, 409, "pinned") and reply.text_at("message").contains(id)
}

pub fn is_send_it(reply: Reply) -> Bool { is_refusal(reply, 404, "send_it") }

// Uploads, offers and downloads

const usual_name = "export.csv"

pub fn noise(seed: Int, size: Size) -> List<u8> {
  var rng = random.new(seed)
  rng.bytes(size)
}

pub fn digest_of(bytes: [u8]) -> Text { codec.hex(sha256.sha256(bytes)) }

fn upload_path(team: Str, name: Str) -> Text { "/teams/{team}/files?name={name.percent_encode()}" }

pub fn try_upload(member: TestClient, team: Str, bytes: [u8], name: Str = usual_name) -> Reply {
  member.call_with_bytes("POST", upload_path(team, name), bytes)
}

// Returns the new file's id.
pub fn upload(member: TestClient, team: Str, bytes: [u8], name: Str = usual_name) -> Text {
  reply = try_upload(member, team, bytes, name)
  expect reply.status() == 201
  reply.text_at("id")
}

// Uploads a file of each name, whose content is that name, and returns their ids.
pub fn upload_each(member: TestClient, team: Str, names: [Str]) -> List<Text> {
  names.map(name => upload(member, team, name, name))
}

// The head of a request, for a test that has to send or read the rest by itself.
pub fn head_of(member: TestClient, method: Str, path: Str) -> Text {
  headers = member.headers.map(((name, value)) => "{name}: {value}\r\n").join("")
  "{method} {path} HTTP/1.1\r\nhost: 127.0.0.1\r\n{headers}\r\n"
}

// Begins an upload, and leaves it open after the first `sent` of its bytes.
pub fn send_part(
  connection: Str,
  member: TestClient,
  team: Str,
  bytes: [u8],
  sent: Size,
  name: Str = usual_name,
) {
  sender = member.with_header("content-length", "{bytes.size}")
  head = head_of(sender, "POST", upload_path(team, name))
  expect write_bytes(connection, concat([head, bytes[..sent]]), 1s).bytes().is_empty()
}

pub fn offer_of(digest: Str) -> Text { json.object().put("sha256", digest).finish() }

pub fn try_offer(member: TestClient, team: Str, bytes: [u8], name: Str = usual_name) -> Reply {
  member.post("/teams/{team}/known-files?name={name.percent_encode()}", offer_of(digest_of(bytes)))
}

// Returns the new file's id.
pub fn offer(member: TestClient, team: Str, bytes: [u8], name: Str = usual_name) -> Text {
  reply = try_offer(member, team, bytes, name)
  expect reply.status() == 201
  expect reply.text_at("name") == name and reply.json_at("pinned") == "false"
  expect reply.int_at("size") == bytes.size and reply.text_at("sha256") == digest_of(bytes)
  reply.text_at("id")
}

pub fn download(member: TestClient, team: Str, id: Str) -> List<u8> {
  reply = member.get("/teams/{team}/files/{id}")
  expect reply.status() == 200
  copy reply.bytes()
}

// Listings

// Returns the ids in a team's listing, which it reads one at a time.
pub fn listed_ids(member: TestClient, team: Str) -> List<Text> {
  var ids = List<Text>(), cursor = ""
  loop {
    page = member.get("/teams/{team}/files?limit=1&from={cursor}")
    expect page.int_at("files.size") == 1
    ids.push(page.text_at("files.0.id"))
    if page.json_at("next") == "null" { return ids }
    cursor = page.text_at("next")
  }
}

// Returns the names in a page of files, with a * after each that's pinned.
pub fn names_in(page: Reply) -> List<Text> {
  List.filled_by(page.int_at("files.size"), at => {
    mark = if page.json_at("files.{at}.pinned") == "true" { "*" } else { "" }
    page.text_at("files.{at}.name") + mark
  })
}

pub fn listed_names(member: TestClient, team: Str) -> List<Text> {
  names_in(member.get("/teams/{team}/files"))
}

// Space

pub fn used_bytes(member: TestClient) -> Int { member.get("/teams").int_at("teams.0.used_bytes") }

pub fn stored_bytes(root: TestClient) -> Int { root.get("/admin/usage").int_at("stored_bytes") }

// The usage report's `files`, `file_bytes`, `exclusive_bytes` and `shared_bytes` for a team.
pub fn figures_of(root: TestClient, team_at: Int) -> List<Int> {
  usage = root.get("/admin/usage")
  ["files", "file_bytes", "exclusive_bytes", "shared_bytes"].map(
    field => usage.int_at("teams.{team_at}.{field}")
  )
}

pub fn is_swept(root: TestClient) -> Bool {
  root.get("/admin/usage").int_at("reclaiming_bytes") == 0
}

// Whether the store has no file, no upload and no chunk, even one that's waiting to be swept.
pub fn is_store_empty(root: TestClient) -> Bool {
  usage = root.get("/admin/usage")
  files_by_team = List.filled_by(usage.int_at("teams.size"), at => usage.int_at("teams.{at}.files"))
  usage.int_at("stored_bytes") == 0
    and usage.int_at("reclaiming_bytes") == 0
    and files_by_team.all(count => count == 0)
}

pub fn cleanup_of(ids: [Text]) -> Text { json.object().put("files", copy ids).finish() }

pub fn predict(root: TestClient, ids: [Text]) -> Int {
  root.post("/admin/cleanups/preview", cleanup_of(ids)).int_at("freed_bytes")
}

// Pins and retention rules

pub fn pin_path(team: Str, id: Str) -> Text { "/teams/{team}/files/{id}/pin" }

pub fn pin(member: TestClient, team: Str, id: Str) {
  expect member.put(pin_path(team, id), "").status() == 204
}

pub fn unpin(member: TestClient, team: Str, id: Str) {
  expect member.delete(pin_path(team, id)).status() == 204
}

pub fn rule(prefix: Str, keep_last: Int, keep_seconds: Int = 0) -> Text {
  json.object()
    .put("prefix", prefix)
    .put("keep_last", keep_last)
    .put("keep_seconds", keep_seconds)
    .finish()
}

pub fn policy(rules: [Text]) -> Text { `{"rules":[` + rules.join(",") + "]}" }

pub fn preview_rules(root: TestClient, team: Str, body: Str) -> Reply {
  root.post("/admin/teams/{team}/retention/preview", body)
}

pub fn try_set_rules(root: TestClient, team: Str, body: Str) -> Reply {
  root.put("/admin/teams/{team}/retention", body)
}

pub fn set_rules(root: TestClient, team: Str, body: Str) {
  expect try_set_rules(root, team, body).status() == 200
}

// Crashes and races

pub fn crash() {
  kill()
  start([])
}

// Runs `slow` as a copy of `member` that takes 20 seconds to send a body, and starts `quick` five
// seconds into that. Returns both results.
pub fn overlap<A: Owned, B: Owned>(
  member: TestClient,
  slow: fn(TestClient) -> A,
  quick: concurrent fn() -> B,
) -> (A, B) {
  tasks.all(
    () => slow(member.with_slow_body(20s)),
    () => {
      wait(5s)
      quick()
    },
  )
}

pub type Interruption = file_is_deleted | file_is_cleaned_up | member_is_removed | copy_is_deleted

// `anns` and `bos` are the ids of their files, which have the same content.
pub fn interrupt(
  how: Interruption,
  root: TestClient,
  ann: TestClient,
  bo: TestClient,
  anns: Str,
  bos: Str,
) -> Reply {
  match how {
    :file_is_deleted => ann.delete("/teams/red/files/{anns}")
    :file_is_cleaned_up => root.post("/admin/cleanups", cleanup_of([anns, bos]))
    :member_is_removed => root.delete("/admin/teams/red/members/ann")
    :copy_is_deleted => bo.delete("/teams/blue/files/{bos}")
  }
}
