#!/usr/bin/env python3
"""Runs the largest inputs that the limits allow through the built server, and prints their times.

Usage: slow/largest.py PROGRAM [GIB]

GIB is the size of the large file, which is 16 by default. That takes about 25 minutes and 40 GB in
the temporary folder.
"""
import concurrent.futures, hashlib, http.client, os, sys, tempfile, time

sys.path.append(os.path.join(os.path.dirname(__file__), "..", "test"))
from harness import Client, begin_download, call, digest_of, join, log_in, offer, running, timed, upload

MAX_FILE_BYTES = 16 << 30
MAX_FILES = 100_000
FILES = "/teams/red/files"


def clean_up(root, ids, expected_bytes):
    with timed("preview"):
        preview = call(root, "POST", "/admin/cleanups/preview", {"files": ids})
        assert preview["freed_bytes"] == expected_bytes
    with timed("cleanup"):
        call(root, "POST", "/admin/cleanups", {"files": ids}, 204)
    with timed("usage during the sweep"):
        assert call(root, "GET", "/admin/usage")["stored_bytes"] == 0
    with timed("sweep"):
        deadline = time.monotonic() + 1800
        while call(root, "GET", "/admin/usage")["reclaiming_bytes"] > 0:
            assert time.monotonic() < deadline
            time.sleep(10)


def largest_file(root, ann, gib):
    too_long = {"Content-Length": str(MAX_FILE_BYTES + 1)}
    Client(ann).call("POST", FILES + "?name=large", None, 413, too_long)

    sent = hashlib.sha256()

    def blocks():
        for _ in range(gib << 10):
            block = os.urandom(1 << 20)
            sent.update(block)
            yield block

    def check_download(file):
        received = hashlib.sha256()
        with timed("download"), begin_download(ann, "red", file["id"]) as response:
            while block := response.read(1 << 20):
                received.update(block)
        assert file["sha256"] == sent.hexdigest() == received.hexdigest()

    began = time.monotonic()
    with timed(f"upload of {gib} GiB"):
        uploaded = call(ann, "POST", FILES + "?name=large", blocks(), 201)
    ended = time.monotonic()
    with timed("offer"):
        file = offer(ann, "red", sent.hexdigest(), timeout=600)
    assert time.monotonic() - ended < ended - began
    check_download(uploaded)

    with timed("deleting the file that it matched"):
        call(ann, "DELETE", f"{FILES}/{uploaded['id']}", None, 204)
        assert call(root, "GET", "/admin/usage")["stored_bytes"] == gib << 30
    check_download(file)

    # A download whose file is deleted has to break off, and not look complete.
    with begin_download(ann, "red", file["id"]) as response:
        clean_up(root, [file["id"]], gib << 30)
        try:
            response.read()
        except (http.client.IncompleteRead, ConnectionResetError):
            return
    raise AssertionError("a deleted file's download looked complete")


def most_files(root, ann):
    with timed(f"{MAX_FILES} uploads"), concurrent.futures.ThreadPoolExecutor(64) as pool:
        ids = list(pool.map(lambda number: upload(ann, "red", b"%08d" % number), range(MAX_FILES)))
    assert call(ann, "POST", FILES + "?name=small", b"", 403)["error"] == "too_many_files"
    with timed("two refused offers"):
        for content, status, code in [(b"00000007", 403, "too_many_files"), (b"new", 404, "send_it")]:
            assert offer(ann, "red", digest_of(content), status)["error"] == code
    with timed("a page of 1,000"):
        assert len(call(ann, "GET", FILES + "?limit=1000")["files"]) == 1000
    clean_up(root, ids, 8 * MAX_FILES)


def main(program, gib="16"):
    with tempfile.TemporaryDirectory() as folder, running(program, folder, log=sys.stderr) as process:
        root = log_in("root")
        ann = join(root, "ann", "red", 2 * MAX_FILE_BYTES)
        most_files(root, ann)
        largest_file(root, ann, int(gib))
        with open(f"/proc/{process.pid}/status") as status:
            print(next(line for line in status if line.startswith("VmHWM")))


if __name__ == "__main__":
    main(*sys.argv[1:])
