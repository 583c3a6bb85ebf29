#!/usr/bin/env python3
"""Checks the usage report just after cleanups across many teams, and that it's as fast as an earlier build's.

Usage: slow/usage.py EARLIER_PROGRAM PROGRAM
"""
import concurrent.futures, os, shutil, statistics, sys, tempfile, time
from random import Random

sys.path.append(os.path.join(os.path.dirname(__file__), "..", "test"))
from harness import Client, add_team, digest_of, log_in, offer, running, sign_up, upload

ROUNDS = 5
REPORTS = 5

# Two runs of one build can differ by about this factor.
NOISE = 1.25


def fill(team_count, copies, size):
    """Gives each team copies of the same file, and returns their ids by team."""
    root, ann = log_in("root"), sign_up("ann")
    content = Random(1).randbytes(size)
    digest = digest_of(content)

    def add_holder(number):
        team = f"team-{number:03}"
        add_team(root, team, 1 << 40, ["ann"])
        return [upload(ann, team, content)] + [offer(ann, team, digest)["id"] for _ in range(copies - 1)]

    with concurrent.futures.ThreadPoolExecutor(4) as pool:
        return list(pool.map(add_holder, range(team_count)))


def check_figures(usage, kept, size):
    is_shared = sum(count > 0 for count in kept) > 1
    share = (0, size) if is_shared else (size, 0)
    figures = [(team["files"], team["exclusive_bytes"], team["shared_bytes"]) for team in usage["teams"]]
    assert figures == [(count, *share) if count else (0, 0, 0) for count in kept]
    assert usage["stored_bytes"] == size


def time_reports(program, store, ids, kept, size):
    """Makes the cleanup on a copy of `store`, and returns the median time of the reports that follow it."""
    with tempfile.TemporaryDirectory() as folder:
        shutil.copytree(store, folder, dirs_exist_ok=True)
        with running(program, folder):
            root, times = Client(log_in("root")), []
            unwanted = [id for of_team, count in zip(ids, kept) for id in of_team[count:]]
            root.call("POST", "/admin/cleanups", {"files": unwanted}, 204)
            for _ in range(REPORTS):
                started = time.monotonic()
                usage = root.call("GET", "/admin/usage")
                times.append(time.monotonic() - started)
                check_figures(usage, kept, size)
            return statistics.median(times)


def compare(programs, team_count, copies, size, cleanups):
    """Each of `cleanups` has a name, and the number of copies that it leaves each team."""
    with tempfile.TemporaryDirectory() as store:
        with running(programs[0], store):
            ids = fill(team_count, copies, size)
        for name, kept in cleanups.items():
            rounds = [[time_reports(program, store, ids, kept, size) for program in programs] for _ in range(ROUNDS)]

            # Some starts of either build are two or three times slower throughout, so this takes the best.
            earlier, now = map(min, zip(*rounds))
            print(f"{team_count} teams, deleting {name}: {now * 1000:.0f} ms, against {earlier * 1000:.0f}", flush=True)
            assert now <= NOISE * earlier


def main(*programs):
    compare(programs, team_count=1000, copies=1, size=2_000_000, cleanups={
        "all but the last team's": [0] * 999 + [1],
        "every second team's": [1, 0] * 500,
    })
    compare(programs, team_count=200, copies=1, size=4_000_000, cleanups={"all but the last team's": [0] * 199 + [1]})
    compare(programs, team_count=12, copies=1, size=100_000_000, cleanups={"all but the last team's": [0] * 11 + [1]})
    compare(programs, team_count=3, copies=10, size=100_000_000, cleanups={"nine of each team's ten": [1] * 3})


if __name__ == "__main__":
    main(*sys.argv[1:])
