#!/usr/bin/env python3
"""Fills a store with an earlier build, and checks that this one takes it over.

Usage: slow/upgrade.py EARLIER_PROGRAM PROGRAM
"""
import concurrent.futures, os, sys, tempfile, time
from random import Random

sys.path.append(os.path.join(os.path.dirname(__file__), "..", "test"))
from harness import add_team, call, digest_of, download, log_in, offer, running, sign_up, timed, upload

HOLDERS = 1000
CHUNK = Random(92).randbytes(4200)[:4188]
HELD = CHUNK + Random(1).randbytes(1_000_000)

# These shared well before, so they still have to.
ORDINARY = [
    Random(2).randbytes(100_000_000),
    b"".join(b"%d,customer %d,2027-01-05,%d.00\n" % (id, id % 977, id * 37 % 1000) for id in range(1_000_000)),
    b"".join(Random(seed).randbytes(100_000) + bytes(700_000) for seed in range(20)),
]
REPETITIVE = b"".join(Random(3).choices([b"paid,north\n", b"paid,south\n", b"cancelled,north\n"], k=500_000))


def fill():
    """Returns the administrator's token, Ann's, the holders' files and hers."""
    root, ann = log_in("root"), sign_up("ann")

    def add_holder(number):
        add_team(root, f"other-{number}", 1 << 40, ["ann"])
        return upload(ann, f"other-{number}", HELD)

    with timed("filling"), concurrent.futures.ThreadPoolExecutor(2) as pool:
        held = list(pool.map(add_holder, range(HOLDERS)))
    add_team(root, "red", 1 << 40, ["ann"])
    return root, ann, held, {upload(ann, "red", content): content for content in ORDINARY + [REPETITIVE]}


def check(root, ann, held, files, usage):
    stored_bytes = lambda: call(root, "GET", "/admin/usage")["stored_bytes"]
    assert call(root, "GET", "/admin/usage") == usage
    ids = [upload(ann, "red", content) for content in ORDINARY + [HELD]]
    assert stored_bytes() == usage["stored_bytes"]
    with timed("an upload that 1,000 teams hold each chunk of"):
        ids.append(upload(ann, "red", CHUNK * 1000))

    for id, content in files.items():
        offered = offer(ann, "red", digest_of(content))["id"]
        for each in [id, offered]:
            assert download(ann, "red", each) == content
            ids.append(each)

    with timed("deleting and sweeping everything"):
        call(root, "POST", "/admin/cleanups", {"files": held + ids}, 204)
        while (usage := call(root, "GET", "/admin/usage"))["reclaiming_bytes"] > 0:
            assert usage["stored_bytes"] == 0
            assert all(team["shared_bytes"] == team["exclusive_bytes"] == 0 for team in usage["teams"])
            time.sleep(2)


def main(earlier_program, program):
    with tempfile.TemporaryDirectory() as folder:
        with running(earlier_program, folder):
            filled = fill()
            usage = call(filled[0], "GET", "/admin/usage")
        started = time.monotonic()
        with running(program, folder):
            print(f"the first start: {time.monotonic() - started:.1f} s", flush=True)
            check(*filled, usage)


if __name__ == "__main__":
    main(*sys.argv[1:])
