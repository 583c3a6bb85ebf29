#!/usr/bin/env python3
"""Runs a team of 100,000 files under 100 rules through the built server, and prints the times.

Usage: slow/retention.py PROGRAM

It takes about five minutes. Every name and prefix is nearly as long as it may be.
"""
import concurrent.futures, datetime, os, shutil, statistics, sys, tempfile, time

sys.path.append(os.path.join(os.path.dirname(__file__), "..", "test"))
from harness import add_team, call, log_in, running, sign_up, timed

MAX_FILES = 100_000
TEAM = "t" * 64
FILES = f"/teams/{TEAM}/files"
RULES = f"/admin/teams/{TEAM}/retention"
STEM = "x" * 250
SPARE = 200  # This leaves room for the uploads that are timed.


def policy(keep_last, keep_seconds=0):
    """Every file falls under the first of these rules."""
    prefixes = [STEM] + [f"{STEM}/{number}" for number in range(99)]
    return {"rules": [dict(prefix=p, keep_last=keep_last, keep_seconds=keep_seconds) for p in prefixes]}


def add_file(token):
    return call(token, "POST", f"{FILES}?name={STEM}.csv", os.urandom(8), 201)


def file_count(token):
    return call(token, "GET", "/teams")["teams"][0]["used_bytes"] // 8


def upload_time(token, what):
    times = []
    for _ in range(SPARE // 5):
        started = time.monotonic()
        add_file(token)
        times.append(time.monotonic() - started)
    print(f"an upload, {what}: {statistics.median(times) * 1000:.1f} ms", flush=True)
    return statistics.median(times)


def idle_cpu_seconds(process):
    def used():
        with open(f"/proc/{process.pid}/stat") as stat:
            return sum(map(int, stat.read().split()[13:15])) / os.sysconf("SC_CLK_TCK")

    time.sleep(10)
    before = used()
    time.sleep(10)
    return used() - before


def fill():
    """Returns the administrator's token, a member's, and the files."""
    root, names = log_in("root"), ["ann", "al", "amy", "abe"]
    members = [sign_up(name) for name in names]
    add_team(root, TEAM, 1 << 30, names)
    with timed("filling the team"), concurrent.futures.ThreadPoolExecutor(64) as pool:
        files = list(pool.map(lambda number: add_file(members[number % 4]), range(MAX_FILES - SPARE)))
    return root, members[0], sorted(files, key=lambda file: (uploaded_at(file), file["id"]))


def uploaded_at(file):
    return datetime.datetime.fromisoformat(file["uploaded_at"].replace("Z", "+00:00")).timestamp()


def set_rules_while_uploading(root, ann, rules):
    with timed("setting rules"), concurrent.futures.ThreadPoolExecutor() as pool:
        setting = pool.submit(call, root, "PUT", RULES, rules)
        list(pool.map(add_file, [ann] * 8))
        setting.result()


def uploads_stay_quick(process, root, ann, files):
    usual = upload_time(ann, "with no rules")
    for what, rules in [("all too young", policy(1, 3_000_000_000)), ("each retiring one", policy(len(files)))]:
        set_rules_while_uploading(root, ann, rules)
        assert upload_time(ann, what) < 1.2 * usual
        assert idle_cpu_seconds(process) < 0.2

    with concurrent.futures.ThreadPoolExecutor(32) as pool:
        list(pool.map(lambda file: call(ann, "PUT", f"{FILES}/{file['id']}/pin", None, 204), files[SPARE:]))
    with timed("setting rules in another order, which moves every file"):
        call(root, "PUT", RULES, {"rules": policy(1)["rules"][::-1]})
    assert upload_time(ann, "all pinned") < 1.2 * usual
    assert file_count(ann) == len(files) - SPARE + 1


def rules_retire_all(_, root, ann, files):
    with timed("preview"):
        preview = call(root, "POST", RULES + "/preview", policy(1))
    assert preview["ids"] == [file["id"] for file in files[:-1]]
    assert preview["freed_bytes"] == 8 * (len(files) - 1)
    with timed("setting rules that retire all but one"):
        call(root, "PUT", RULES, policy(1))
    assert call(root, "GET", "/admin/usage")["stored_bytes"] == 8


def backlog_goes(program, folder, root, ann, files, is_uploading):
    """Every file becomes due while the server is down."""
    with running(program, folder):
        keep_seconds = int(time.time() - uploaded_at(files[0])) + 10
        call(root, "PUT", RULES, policy(1, keep_seconds))
        assert file_count(ann) == len(files)
    time.sleep(uploaded_at(files[-1]) + keep_seconds - time.time())
    started = time.monotonic()
    with timed("starting, and retiring all but one by age"), running(program, folder):
        if is_uploading:
            with timed("an upload meanwhile"):
                add_file(ann)
        while file_count(ann) > 1:
            assert time.monotonic() - started < 10
            time.sleep(0.1)


def main(program):
    with tempfile.TemporaryDirectory() as top:
        with running(program, f"{top}/full"):
            team = fill()

        def fresh_copy():
            shutil.rmtree(f"{top}/copy", ignore_errors=True)
            return shutil.copytree(f"{top}/full", f"{top}/copy")

        for check in [uploads_stay_quick, rules_retire_all]:
            with running(program, fresh_copy()) as process:
                check(process, *team)
        for is_uploading in [False, True]:
            backlog_goes(program, fresh_copy(), *team, is_uploading)


if __name__ == "__main__":
    main(*sys.argv[1:])
