#!/usr/bin/env python3
"""An offer of a large file works, and takes no longer than sending it.

This needs the built server, since computing takes no time in a scene, and meets no limit there.
"""
import os, time
from harness import MIB, call, digest_of, download, join, offer, server, upload

with server() as root:
    ann = join(root, "ann", "red", 1000 * MIB)
    content = os.urandom(256 * MIB)
    digest = digest_of(content)

    began = time.monotonic()
    sent = upload(ann, "red", content)
    uploaded = time.monotonic()
    offered = offer(ann, "red", digest)["id"]
    assert time.monotonic() - uploaded < uploaded - began

    call(ann, "DELETE", f"/teams/red/files/{sent}", status=204)
    while call(root, "GET", "/admin/usage")["reclaiming_bytes"] > 0:
        time.sleep(0.1)
    assert download(ann, "red", offered) == content
