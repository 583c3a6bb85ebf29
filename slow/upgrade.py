#!/usr/bin/env python3
"""Fills a store with an earlier build, and checks that this one takes it over.

Usage: slow/upgrade.py EARLIER_PROGRAM PROGRAM
"""
import concurrent.futures, hashlib, sys, tempfile, time
from random import Random

from largest import FILES, OFFER, call, send, timed
from retention import server

HOLDERS = 1000
CHUNK = Random(92).randbytes(4200)[:4188]
HELD = CHUNK + Random(1).randbytes(1_000_000)

# These shared well before, so they still have to.
ORDINARY = [
    Random(2).randbytes(100_000_000),
    b"".join(b"%d,customer %d,2027-01-05,%d.00\n" % (id, id % 977, id * 37 % 1000) for id in range(1_000_000)),
    b"".join(Random(seed).randbytes(100_000) + bytes(700_000) for seed in range(20)),
]
REPETITIVE = b"".join(Random(3).choices([b"paid,north\n", b"paid,south\n", b"cancelled,north\n"], k=500_000))


def upload(token, content, path=FILES):
    return call(token, "POST", f"{path}?name=export", content, 201)["id"]


def fill():
    """Returns the administrator's token, Ann's, the holders' files and hers."""
    root = call(None, "POST", "/login", {"name": "root", "password": "root password"})["token"]
    ann = call(None, "POST", "/join", {"name": "ann", "password": "ann password"})["token"]

    def add_team(team):
        call(root, "PUT", f"/admin/teams/{team}", {"quota_bytes": 1 << 40}, 201)
        call(root, "PUT", f"/admin/teams/{team}/members/ann", None, 204)
        return f"/teams/{team}/files"

    with timed("filling"), concurrent.futures.ThreadPoolExecutor(2) as pool:
        held = list(pool.map(lambda number: upload(ann, HELD, add_team(f"other-{number}")), range(HOLDERS)))
    add_team("red")
    return root, ann, held, {upload(ann, content): content for content in ORDINARY + [REPETITIVE]}


def check(root, ann, held, files, usage):
    stored_bytes = lambda: call(root, "GET", "/admin/usage")["stored_bytes"]
    assert call(root, "GET", "/admin/usage") == usage
    ids = [upload(ann, content) for content in ORDINARY + [HELD]]
    assert stored_bytes() == usage["stored_bytes"]
    with timed("an upload that 1,000 teams hold each chunk of"):
        ids.append(upload(ann, CHUNK * 1000))

    for id, content in files.items():
        offered = call(ann, "POST", OFFER, {"sha256": hashlib.sha256(content).hexdigest()}, 201)["id"]
        for each in [id, offered]:
            with send(ann, "GET", f"{FILES}/{each}") as download:
                assert download.read() == content
            ids.append(each)

    with timed("deleting and sweeping everything"):
        call(root, "POST", "/admin/cleanups", {"files": held + ids}, 204)
        while (usage := call(root, "GET", "/admin/usage"))["reclaiming_bytes"] > 0:
            assert usage["stored_bytes"] == 0
            assert all(team["shared_bytes"] == team["exclusive_bytes"] == 0 for team in usage["teams"])
            time.sleep(2)


def main(earlier_program, program):
    with tempfile.TemporaryDirectory() as folder:
        with server(earlier_program, folder):
            filled = fill()
            usage = call(filled[0], "GET", "/admin/usage")
        started = time.monotonic()
        with server(program, folder):
            print(f"the first start: {time.monotonic() - started:.1f} s", flush=True)
            check(*filled, usage)


if __name__ == "__main__":
    main(*sys.argv[1:])
