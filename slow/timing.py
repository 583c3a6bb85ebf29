#!/usr/bin/env python3
"""Plays a member who uses a clock to guess whether another team holds their content.

Usage: slow/timing.py PROGRAM [TRIES]

Each attack is tried on content that another team holds, and on new content. For each, this prints
the median times, and how often the held content was the faster of a pair, which is 50% if the member
learns nothing. It fails if any is outside 20% to 80%. Run it on a quiet machine.

An attack that repeats a short request keeps one `Client`, since connecting would swamp what it times.
"""
import concurrent.futures, os, random, statistics, sys, time

sys.path.append(os.path.join(os.path.dirname(__file__), "..", "test"))
from harness import MIB, Client, call, digest_of, join, offer, server, upload


def time_of(action):
    started = time.monotonic()
    action()
    return time.monotonic() - started


def slowest_write_during(token, action):
    """Every write waits for the one before it, even if it's then refused."""
    client, slowest = Client(token), 0
    probe = lambda: client.call("DELETE", "/teams/blue/files/none", status=404)
    probe()
    with concurrent.futures.ThreadPoolExecutor(1) as pool:
        running = pool.submit(action)
        while not running.done():
            slowest = max(slowest, time_of(probe))
        running.result()
    return slowest


def one_upload(token, contents):
    return time_of(lambda: upload(token, "blue", contents[0]))


def uploads_at_once(token, contents):
    with concurrent.futures.ThreadPoolExecutor(len(contents)) as pool:
        return time_of(lambda: list(pool.map(lambda one: upload(token, "blue", one), contents)))


def writes_beside_an_upload(token, contents):
    return slowest_write_during(token, lambda: upload(token, "blue", contents[0]))


def time_until_counted(token, contents):
    client = Client(token)
    used = lambda: client.call("GET", "/teams")["teams"][0]["used_bytes"]
    before = used()
    with concurrent.futures.ThreadPoolExecutor(1) as pool:
        started = time.monotonic()
        running = pool.submit(upload, token, "blue", contents[0])
        while not running.done() and used() == before:
            pass
        return time.monotonic() - started


def writes_beside_a_sweep(token, contents):
    id = upload(token, "blue", contents[0])
    time.sleep(0.1)

    def delete():
        call(token, "DELETE", f"/teams/blue/files/{id}", status=204)
        time.sleep(0.1)

    return slowest_write_during(token, delete)


def download_times(token, content, count):
    client, path = Client(token), f"/teams/blue/files/{upload(token, 'blue', content)}"
    return [time_of(lambda: client.read("GET", path)) for _ in range(count)]


def first_download(token, contents):
    return download_times(token, contents[0], 1)[0]


def fastest_download(token, contents):
    """A download can be repeated at no cost, which takes out most of the noise."""
    return min(download_times(token, contents[0], 15))


def offer_time(token, content, status):
    digest = digest_of(content)
    return time_of(lambda: offer(token, "blue", digest, status))


def fastest_refused_offer(token, contents):
    return min(offer_time(token, contents[0], 404) for _ in range(15))


def offer_after_an_upload(token, contents):
    upload(token, "blue", contents[0])
    return offer_time(token, contents[0], 201)


# Each has the number of files that it uses, and their size.
ATTACKS = [
    (one_upload, 1, 2 * MIB),
    (uploads_at_once, 8, 4 * MIB),
    (writes_beside_an_upload, 1, 2 * MIB),
    (writes_beside_an_upload, 1, 20_000),
    (time_until_counted, 1, 2 * MIB),
    (writes_beside_a_sweep, 1, 4 * MIB),
    (first_download, 1, 2 * MIB),
    (fastest_download, 1, 2 * MIB),
    (fastest_download, 1, 300_000),
    (fastest_refused_offer, 1, 2 * MIB),
    (offer_after_an_upload, 1, 2 * MIB),
]


def is_masked(holder, guesser, attack, count, size, tries):
    # The other team uploads first, and the order is random, so that no try follows from another.
    plan = [(held, [os.urandom(size) for _ in range(count)]) for held in [True, False] * tries]
    random.shuffle(plan)
    with concurrent.futures.ThreadPoolExecutor(4) as pool:
        held_contents = [one for held, contents in plan if held for one in contents]
        list(pool.map(lambda one: upload(holder, "red", one), held_contents))
    time.sleep(2)

    times = {True: [], False: []}
    for held, contents in plan:
        times[held].append(attack(guesser, contents))
        time.sleep(0.05)

    faster = statistics.mean(held < new for held in times[True] for new in times[False])
    held_ms, new_ms = (1000 * statistics.median(times[held]) for held in [True, False])
    print(
        f"{attack.__name__}, {count} of {size} bytes: held {held_ms:.1f} ms, new {new_ms:.1f} ms, "
        f"held faster in {faster:.0%} of pairs",
        flush=True,
    )
    return 0.2 <= faster <= 0.8


def main(program, tries="30"):
    with server(program) as root:
        holder, guesser = join(root, "ann", "red", 1 << 40), join(root, "bo", "blue", 1 << 40)
        if not all([is_masked(holder, guesser, *attack, int(tries)) for attack in ATTACKS]):
            sys.exit("a member can tell held content from new")


if __name__ == "__main__":
    main(*sys.argv[1:])
