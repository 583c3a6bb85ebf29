#!/usr/bin/env python3
"""However many transfers one member opens and stalls, another team's still work.

This needs the built server, since it's about memory.
"""
import contextlib, os, resource
from harness import MIB, begin, call, join, server, upload

_, most_open_files = resource.getrlimit(resource.RLIMIT_NOFILE)
resource.setrlimit(resource.RLIMIT_NOFILE, (most_open_files, most_open_files))


def stall_upload(bo):
    connection = begin(bo, "POST", "/teams/blue/files?name=stalled", 4 * MIB)
    connection.settimeout(0.05)
    with contextlib.suppress(OSError):  # The server may refuse it, or leave it unread.
        connection.sendall(bytes(2 * MIB - 1))
    return connection


with server(STET_MEMORY="512M") as root, contextlib.ExitStack() as stalled:
    ann, bo = join(root, "ann", "red", 1000 * MIB), join(root, "bo", "blue", 0)
    for _ in range(18):
        for _ in range(100):
            stalled.enter_context(stall_upload(bo))
        upload(ann, "red", os.urandom(3 * MIB))
