#!/usr/bin/env python3
"""However many transfers one member opens and stalls, another team's still work.

This needs the built server, since it's about memory.
"""
import contextlib, os, resource, time
from harness import MIB, begin, begin_download, call, join, log_in, server, upload

_, most_open_files = resource.getrlimit(resource.RLIMIT_NOFILE)
resource.setrlimit(resource.RLIMIT_NOFILE, (most_open_files, most_open_files))


def stall_upload(bo, _):
    connection = begin(bo, "POST", "/teams/blue/files?name=stalled", 4 * MIB)
    connection.settimeout(0.05)
    with contextlib.suppress(OSError):  # The server may refuse it, or leave it unread.
        connection.sendall(bytes(2 * MIB - 1))
    return connection


def stall_download(bo, id):
    time.sleep(0.002)
    return begin(bo, "GET", f"/teams/blue/files/{id}")


def crowd_out(stall):
    with server(STET_MEMORY="512M") as root, contextlib.ExitStack() as stalled:
        ann, bo = join(root, "ann", "red", 1000 * MIB), join(root, "bo", "blue", 1000 * MIB)
        content = os.urandom(30 * MIB)
        anns, bos = upload(ann, "red", content), upload(bo, "blue", bytes(30 * MIB))

        # Ann's download is under way throughout, and she makes other calls meanwhile.
        with begin_download(ann, "red", anns) as download:
            received = b""
            for _ in range(18):
                for _ in range(100):
                    stalled.enter_context(stall(bo, bos))
                received += download.read(200_000)
                upload(ann, "red", os.urandom(3 * MIB))
                call(root, "GET", "/admin/usage")
            assert received + download.read() == content
        log_in("ann")


failures = {}
for stall in [stall_upload, stall_download]:
    try:
        crowd_out(stall)
    except Exception as failure:
        failures[stall.__name__] = failure
assert not failures, failures
