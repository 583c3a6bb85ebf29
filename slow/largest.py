#!/usr/bin/env python3
"""Runs the largest inputs that the limits allow through the built server, and prints their times.

Usage: slow/largest.py PROGRAM [GIB]

GIB is the size of the large file, which is 16 by default. That takes about 25 minutes and 40 GB in
the temporary folder.
"""
import concurrent.futures, contextlib, hashlib, http.client, json, os, subprocess, sys, tempfile, time

PORT = int(os.environ.get("PORT", 8124))
MAX_FILE_BYTES = 16 << 30
MAX_FILES = 100_000
FILES = "/teams/red/files"
OFFER = "/teams/red/known-files?name=offered"


def send(token, method, path, body=None, headers={}):
    headers = dict(headers)
    if token:
        headers["Authorization"] = f"Bearer {token}"
    if isinstance(body, dict):
        body, headers["Content-Type"] = json.dumps(body), "application/json"
    connection = http.client.HTTPConnection("127.0.0.1", PORT, timeout=600)
    connection.request(method, path, body, headers)
    return connection.getresponse()


def call(token, method, path, body=None, status=200, headers={}):
    with send(token, method, path, body, headers) as response:
        text = response.read()
        assert response.status == status, (path, response.status, text)
        return json.loads(text) if text else None


@contextlib.contextmanager
def timed(what):
    started = time.monotonic()
    yield
    print(f"{what}: {time.monotonic() - started:.1f} s", flush=True)


def clean_up(root, ids, expected_bytes):
    with timed("preview"):
        preview = call(root, "POST", "/admin/cleanups/preview", {"files": ids})
        assert preview["freed_bytes"] == expected_bytes
    with timed("cleanup"):
        call(root, "POST", "/admin/cleanups", {"files": ids}, 204)
    with timed("usage during the sweep"):
        assert call(root, "GET", "/admin/usage")["stored_bytes"] == 0
    with timed("sweep"):
        deadline = time.monotonic() + 1800
        while call(root, "GET", "/admin/usage")["reclaiming_bytes"] > 0:
            assert time.monotonic() < deadline
            time.sleep(10)


def largest_file(root, ann, gib):
    too_long = {"Content-Length": str(MAX_FILE_BYTES + 1)}
    call(ann, "POST", FILES + "?name=large", None, 413, too_long)

    sent = hashlib.sha256()

    def blocks():
        for _ in range(gib << 10):
            block = os.urandom(1 << 20)
            sent.update(block)
            yield block

    def check_download(file):
        received = hashlib.sha256()
        with timed("download"), send(ann, "GET", f"{FILES}/{file['id']}") as response:
            while block := response.read(1 << 20):
                received.update(block)
        assert file["sha256"] == sent.hexdigest() == received.hexdigest()

    began = time.monotonic()
    with timed(f"upload of {gib} GiB"):
        uploaded = call(ann, "POST", FILES + "?name=large", blocks(), 201)
    ended = time.monotonic()
    with timed("offer"):
        file = call(ann, "POST", OFFER, {"sha256": sent.hexdigest()}, 201)
    assert time.monotonic() - ended < ended - began
    check_download(uploaded)

    with timed("deleting the file that it matched"):
        call(ann, "DELETE", f"{FILES}/{uploaded['id']}", None, 204)
        assert call(root, "GET", "/admin/usage")["stored_bytes"] == gib << 30
    check_download(file)

    # A download whose file is deleted has to break off, and not look complete.
    with send(ann, "GET", f"{FILES}/{file['id']}") as response:
        clean_up(root, [file["id"]], gib << 30)
        try:
            response.read()
        except (http.client.IncompleteRead, ConnectionResetError):
            return
    raise AssertionError("a deleted file's download looked complete")


def most_files(root, ann):
    def upload(number):
        return call(ann, "POST", FILES + "?name=small", b"%08d" % number, 201)["id"]

    with timed(f"{MAX_FILES} uploads"), concurrent.futures.ThreadPoolExecutor(64) as pool:
        ids = list(pool.map(upload, range(MAX_FILES)))
    assert call(ann, "POST", FILES + "?name=small", b"", 403)["error"] == "too_many_files"
    with timed("two refused offers"):
        for content, status, code in [(b"00000007", 403, "too_many_files"), (b"new", 404, "send_it")]:
            offer = {"sha256": hashlib.sha256(content).hexdigest()}
            assert call(ann, "POST", OFFER, offer, status)["error"] == code
    with timed("a page of 1,000"):
        assert len(call(ann, "GET", FILES + "?limit=1000")["files"]) == 1000
    clean_up(root, ids, 8 * MAX_FILES)


def main(program, gib="16"):
    with tempfile.TemporaryDirectory() as folder:
        settings = dict(PORT=str(PORT), DATA=folder, ADMIN_NAME="root", ADMIN_PASSWORD="root password")
        server = subprocess.Popen([program], env=settings, stdout=subprocess.PIPE)
        try:
            server.stdout.readline()
            root = call(None, "POST", "/login", {"name": "root", "password": "root password"})["token"]
            ann = call(None, "POST", "/join", {"name": "ann", "password": "ann password"})["token"]
            call(root, "PUT", "/admin/teams/red", {"quota_bytes": 2 * MAX_FILE_BYTES}, 201)
            call(root, "PUT", "/admin/teams/red/members/ann", None, 204)
            most_files(root, ann)
            largest_file(root, ann, int(gib))
            with open(f"/proc/{server.pid}/status") as status:
                print(next(line for line in status if line.startswith("VmHWM")))
        finally:
            server.terminate()
            server.wait()


if __name__ == "__main__":
    main(*sys.argv[1:])
