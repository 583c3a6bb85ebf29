#!/usr/bin/env python3
"""One more row, or one less, adds little to what a large repetitive export has stored."""
from random import Random
from harness import call, download, join, server, upload


def orders():
    states, places = ["paid", "delivered", "cancelled"], ["north", "south"]
    rows = [f"{a},warehouse-{b},standard shipping\n".encode() for a in states for b in places]
    return Random(1).choices(rows, k=200_000)


def zeros_and_ones():
    random = Random(2)
    columns = [random.randrange(1000) for _ in range(5000)]
    return [b"0," * column + b"1" + b",0" * (999 - column) + b"\n" for column in columns]


def doubled(rows, at):
    return rows[: at + 1] + rows[at:]


def growth(rows, size, edited_rows):
    original, edited = b"".join(rows), b"".join(edited_rows)
    assert len(original) == size
    with server() as root:
        ann = join(root, "ann", "red", 3 * size)
        upload(ann, "red", original)
        before = call(root, "GET", "/admin/usage")["stored_bytes"]
        assert download(ann, "red", upload(ann, "red", edited)) == edited
        return call(root, "GET", "/admin/usage")["stored_bytes"] - before


few, wide = orders(), zeros_and_ones()
added = [growth(few, 8_467_510, edited) for edited in [doubled(few, 0), few[1:], doubled(few, 100_000)]]
added.append(growth(wide, 10_000_000, doubled(wide, 0)))
assert max(added) <= 500_000, added
