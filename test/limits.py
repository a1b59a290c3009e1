#!/usr/bin/env python3
"""Runs the built server with every quota full, and kills it to see that a commit was kept.

An argument sets the number of tables that are replayed.
"""
import sys
import time
from concurrent.futures import ThreadPoolExecutor

from harness import Client, add_all_points, commit_large_setup, points_at, serving, shut_down

AXES = TABLES = LIMITS = 1000
AXIS_SIZE, POINTS = 64, 100_000
REPLAYED = int(sys.argv[1]) if len(sys.argv) > 1 else 50


class TimedClient(Client):
    """This waits longer for a reply, and prints which requests were slow."""

    def __init__(self):
        super().__init__(timeout=300)

    def expect(self, reply, *words):
        began = time.monotonic()
        super().expect(reply, *words)
        if (took := time.monotonic() - began) > 0.1:
            print(f"{words[0][:40]} took {took:.2f} s")


def fill(client):
    """Every table shares one load axis, and no limit's two tables have a speed in common."""
    client.expect("OK 0", "BEGIN")
    client.expect("OK", "AXIS map load", *range(0, AXIS_SIZE * 1000, 1000))
    for i in range(AXES - 1):
        client.expect("OK", f"AXIS rpm{i} speed", *range(i, AXIS_SIZE * 1000, 1000))
    for i in range(TABLES):
        base = -2_000_000_000 + i * 1_000_000
        cells = (base + row * row * 100 + column for row in range(AXIS_SIZE) for column in range(AXIS_SIZE))
        client.expect("OK", f"TABLE t{i} rpm{i % (AXES - 1)} map", *cells)
        client.expect("OK", f"SLOPE t{i} speed 1 1000")
        client.expect("OK", f"SLOPE t{i} load 20 1")
    for i in range(LIMITS - 1):
        client.expect("OK", f"LIMIT t{i} t{i + 1} 1000")
    client.expect("OK", "LIMIT t0 t2 1000")
    for extra in ["AXIS extra speed 1 2", "TABLE extra rpm0 map 0", "LIMIT t0 t3 0"]:
        client.expect("ERR full", extra)
    client.expect("OK 1", "COMMIT")


def move_and_replay(client, other):
    client.expect("OK 1", "BEGIN")
    client.expect(f"OK {TABLES}", "MOVE map 1000 1500")
    client.expect("OK 4096", "SMOOTH t999 * *")
    for first in range(0, POINTS, 5000):
        pairs = (f"{i // 2} {1000 + i % 2 * 100}" for i in range(first, first + 5000))
        client.expect(f"OK {first + 5000}", "POINTS", *pairs)
    client.expect("ERR full", "POINTS 9 9")

    began = time.monotonic()
    client.send("REPLAY", *(f"t{i}" for i in range(REPLAYED)))
    other.expect("OK -1999999900", "LOOKUP t0 0 1000")
    assert client.receive() == f"OK 10000 {REPLAYED * POINTS}"
    print(f"REPLAY of {REPLAYED} tables took {time.monotonic() - began:.2f} s")
    lines = [line for skip in range(0, 11_000, 1000) for line in client.ask("PAGE", skip, 1000).rows]
    sizes = [abs(int(line.split()[-1])) for line in lines]
    assert len(set(lines)) == 10_000 and sizes == sorted(sizes, reverse=True)

    client.expect("LIST 0", "CHECK")
    client.expect("OK 2", "COMMIT")


def reshape_and_drift(client):
    """In the end no table has a point that it began with, so DRIFT has the most to look at."""
    client.expect("OK 2", "BEGIN")
    for command, reason in [("INSERT", "size"), ("REMOVE", "no_point"), ("RESPACE", "size")]:
        client.expect(f"ERR {reason}", command, "map", *range(1, 12_000))
    client.expect(f"OK {TABLES}", "REMOVE map", *range(2000, AXIS_SIZE * 1000, 1000))
    client.expect(f"OK {TABLES}", "INSERT map", *range(2000, AXIS_SIZE * 1000, 1000))
    client.expect(f"OK {TABLES}", "RESPACE map", *range(1, AXIS_SIZE * 1000, 1000))
    for i in range(TABLES):
        client.expect("OK", f"REGRID t{i} rpm{(i + 1) % (AXES - 1)} map")

    began = time.monotonic()
    lines = [line.split() for line in client.ask("DRIFT").rows]
    print(f"DRIFT took {time.monotonic() - began:.2f} s")
    assert [line[0] for line in lines] == [line.split()[0] for line in client.ask("TABLES").rows]
    # The last row is now held at the second, which is 396,650 lower, or 25 less in the smoothed t999.
    # The new speeds cost a fraction more.
    for table, _, load, change in lines:
        assert (load, change) == ("63000", "-396626" if table == "t999" else "-396651"), (table, load, change)
    client.expect("OK", "ABORT")


def revert_every_table(client):
    client.expect("OK 2", "BEGIN")
    loads = client.ask("AXES").rows[0].split()[2:]
    client.expect(f"OK {TABLES}", "RESPACE map 0 1")
    client.expect("ERR changed axis map", "REVERT t0")
    client.expect(f"OK {TABLES}", "RESPACE map", *loads)
    began = time.monotonic()
    for i in range(TABLES):
        client.expect("OK", f"REVERT t{i}")
    print(f"{TABLES} REVERTs took {time.monotonic() - began:.2f} s")
    client.expect("LIST 0", "DRIFT")
    client.expect("OK", "ABORT")

    client.expect("OK 2", "BEGIN")
    for i in range(TABLES):
        client.expect("OK 4096", f"SET t{i} * * 0")
        client.expect("OK", f"REVERT t{i}")
    client.expect("OK 2", "COMMIT")


def serve_others_during(request, reply, *rows):
    """Each request takes as long as thousands of lookups, so many of those have to get past it."""
    busy, other = TimedClient(), TimedClient()
    busy.expect("OK 2", "BEGIN")
    busy.expect(f"OK {TABLES}", "MOVE map 2000 2001")
    busy.expect("OK", "RANGE t0 0 0")
    busy.expect("OK 5000", points_at(5000))
    busy.send("\n".join([request] * 10))
    with ThreadPoolExecutor() as pool:
        replies = pool.submit(lambda: [busy.receive() for _ in range(10)])
        lookups = 0
        while lookups < 100 and not replies.done():
            assert other.ask("LOOKUP t0 0 1500") == "OK -1999999750"
            lookups += 1
        assert replies.result() == [reply] * 10, replies.result()
        assert [found.rows for found in replies.result()] == [list(rows)] * 10
    assert lookups == 100, f"only {lookups} lookups were answered during ten of {request}"


def race_for_one_table():
    clients = [TimedClient() for _ in range(50)]
    for client in clients:
        client.expect("OK 2", "BEGIN")
        client.expect("OK 4096", "SCALE t500 * * 1.0001")
    for client in clients:
        client.send("COMMIT")
    replies = sorted(client.receive() for client in clients)
    assert replies == ["ERR conflict table t500"] * 49 + ["OK 3"], replies


def commit_before_a_replay(client):
    """The replay takes seconds, and the three requests before it a small part of one."""
    commit_large_setup(client)
    add_all_points(client)
    client.expect("OK 1", "BEGIN")
    client.expect("OK 1", "SET t0 0 0 2")

    began = time.monotonic()
    client.send("COMMIT\nBEGIN\nMOVE rpm 10 11\nREPLAY")
    assert [client.receive() for _ in range(3)] == ["OK 2", "OK 2", f"OK {TABLES}"]
    answered = time.monotonic() - began
    assert client.receive() == "OK 2 2"
    replayed = time.monotonic() - began
    assert answered < replayed / 2, f"the first replies took {answered:.2f} s, and the last {replayed:.2f} s"


with serving("data"):
    client = TimedClient()
    fill(client)
    move_and_replay(client, TimedClient())
    reshape_and_drift(client)
    revert_every_table(client)
    serve_others_during("MOVE map 1500 1500", f"OK {TABLES}")
    serve_others_during(f"RESPACE map {' '.join(map(str, range(AXIS_SIZE)))}", f"OK {TABLES}")
    serve_others_during("DRIFT", f"LIST {TABLES}", *sorted(f"t{i} {i % (AXES - 1)} 2000 1" for i in range(TABLES)))
    serve_others_during("CHECK", "LIST 1", "range t0 0 0 -2000000000")
    serve_others_during("COMMIT", "ERR range t0 0 0 -2000000000")
    serve_others_during("REPLAY", "OK 0 0")
    race_for_one_table()
    client.expect("BYE too_long", "POINTS", "1 " * 40_000)

# That server was killed, and this one has to have its commits.
with serving("data") as server:
    client = TimedClient()
    client.expect("OK -1999999750", "LOOKUP t0 0 1500")
    client.expect("OK 3", "BEGIN")
    shut_down(server)

with serving("pipelined"):
    commit_before_a_replay(TimedClient())
