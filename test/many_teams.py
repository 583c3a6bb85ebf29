#!/usr/bin/env python3
"""An upload gets 201 however many other teams hold its content.

This needs the built server, since computing takes no time in a scene, and meets no limit there.
"""
import concurrent.futures
from random import Random
from harness import add_team, call, join, server, upload

CHUNK = Random(92).randbytes(4200)[:4188]

with server() as root:
    ann, bo = join(root, "ann", "red", 1 << 30), join(root, "bo", "blue", 0)

    def add_holder(number):
        add_team(root, f"other-{number}", len(CHUNK), ["bo"])
        upload(bo, f"other-{number}", CHUNK)

    for numbers in [range(1000), range(1000, 3000)]:
        with concurrent.futures.ThreadPoolExecutor(16) as pool:
            list(pool.map(add_holder, numbers))
        for _ in range(10):
            upload(ann, "red", CHUNK * 1000)

        team = f"amys-{numbers.stop}"
        amy = join(root, f"amy{numbers.stop}", team, 12_000_000)
        upload(amy, team, Random(1).randbytes(5_000_000) + CHUNK * 1500)
        assert call(amy, "GET", "/teams")["teams"][0]["used_bytes"] == 11_282_000
