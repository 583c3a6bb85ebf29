#!/usr/bin/env python3
"""A team that stores and discards content as fast as it can holds no more than twice its quota.

This needs the built server, since computing takes no time in a scene, and sweeps always keep up.
"""
import concurrent.futures, os, socket, time
from harness import MIB, begin, call, join, server, upload

UPLOADERS = 16
UPLOADS = 160
FILE_BYTES = 3 * MIB
QUOTA = UPLOADERS * FILE_BYTES

# Each uploader may also have one batch on its way.
MOST_BYTES = 2 * QUOTA + UPLOADERS * FILE_BYTES


def delete(root, ann):
    call(ann, "DELETE", f"/teams/red/files/{upload(ann, 'red', os.urandom(FILE_BYTES))}", status=204)


def clean_up(root, ann):
    call(root, "POST", "/admin/cleanups", {"files": [upload(ann, "red", os.urandom(FILE_BYTES))]}, 204)


def break_off(root, ann):
    with begin(ann, "POST", "/teams/red/files?name=export", 2 * FILE_BYTES) as connection:
        connection.sendall(os.urandom(FILE_BYTES))
        connection.shutdown(socket.SHUT_WR)
        assert connection.recv(12) == b"HTTP/1.1 408"


def most_held(discard):
    with server() as root, concurrent.futures.ThreadPoolExecutor(UPLOADERS) as pool:
        ann = join(root, "ann", "red", QUOTA)
        runs, most = [pool.submit(discard, root, ann) for _ in range(UPLOADS)], 0
        while not all(run.done() for run in runs):
            usage = call(root, "GET", "/admin/usage")
            most = max(most, usage["stored_bytes"] + usage["reclaiming_bytes"])
            time.sleep(0.2)
        for run in runs:
            run.result()
        return most


held = {discard.__name__: most_held(discard) for discard in [delete, clean_up, break_off]}
too_much = {way: f"{most // MIB} MiB" for way, most in held.items() if most > MOST_BYTES}
assert not too_much, f"a quota of {QUOTA // MIB} MiB held {too_much}"
