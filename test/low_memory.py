#!/usr/bin/env python3
"""Runs the built server out of memory and of connections. It has to refuse, and lose no session.

An argument sets how many random requests a client sends.
"""
import random
import sys
from concurrent.futures import ThreadPoolExecutor

from harness import (
    FULL_AXIS, Client, add_all_points, commit_full_size_tables, commit_large_setup, points_at, serving, shut_down,
)

MEMORY = "64M"
CONNECTIONS = 4  # Half of the memory is for connections, at 8 MiB each.
TABLES = 500  # These take about a seventh of the memory.
REQUESTS = int(sys.argv[1]) if len(sys.argv) > 1 else 200


def ask_all(clients, request):
    """Sends a request from every client before any reply is read."""
    for client in clients:
        client.send(request)
    return [client.receive() for client in clients]


def add_tables(client, count, value=2_000_000_000):
    """Begins a session, and returns the number of tables that there was memory for."""
    client.expect("OK 1", "BEGIN")
    for i in range(count):
        if (reply := client.ask(f"TABLE t{i} rpm map {value}")) != "OK":
            assert reply == "ERR full", reply
            return i
    return count


with serving("refusals", MEMORY):
    small, large, hog, last_hog = clients = [Client() for _ in range(CONNECTIONS)]
    commit_full_size_tables(small, ["spark"])
    for client in clients:
        client.expect("OK 1", "LOOKUP spark 0 0")
    assert Client().receive() == "BYE full"

    small.expect("OK 1", "BEGIN")
    small.expect("OK 4096", "SET spark * * 2000000000")
    assert add_tables(large, TABLES) == TABLES
    large.expect("OK 4096", "SET spark * * 9")
    assert add_tables(hog, 999) == 999
    assert 200 < add_tables(last_hog, 999) < 999

    # With no room, whatever would add data is refused, and reads go on.
    small.expect("ERR full", "SET spark * * 3")
    large.expect("ERR full", "POINTS 1 1")
    large.expect("ERR unsaved", "COMMIT")
    small.expect("OK 2000000000", "LOOKUP spark 0 0")

    # A revert adds none.
    large.expect("OK", "REVERT spark")
    large.expect("OK 1", "LOOKUP spark 0 0")

    # Drops go on too. These make room for a small edit, but not for resampling many tables.
    for i in range(200):
        last_hog.expect("OK", f"DROP TABLE t{i}")
    large.expect("OK 4096", "SET t0 * * 5")
    hog.expect("ERR full", "MOVE rpm 10 11")

    # Once there's room, the sessions carry on from where they were.
    last_hog.expect("OK", "ABORT")
    hog.expect("OK", "ABORT")
    small.expect("OK 2", "COMMIT")
    large.expect("OK 3", "COMMIT")

with serving("refusals", MEMORY) as server:
    reader = Client()
    reader.expect("OK 2000000000", "LOOKUP spark 0 0")
    reader.expect("OK 5", "LOOKUP t0 0 0")
    reader.expect("OK 3", "BEGIN")
    reader.expect(f"OK {TABLES + 1}", "MOVE rpm 10 11")
    shut_down(server)

# This has memory for four versions of the calibration, and fewer still while one is being saved.
with serving("idle", "128M"):
    editor, *readers = [Client() for _ in range(6)]
    commit_full_size_tables(editor, ["spark"])
    assert add_tables(editor, 999, value=1) == 999
    editor.expect("OK 2", "COMMIT")

    # Whatever a client did last, it keeps no old version alive unless it has a session open.
    for requests in [
        ["LOOKUP spark 0 0", "SHOW spark", "RULES spark", "AXES", "TABLES"],
        ["BEGIN", "SET spark * * 2", "POINTS 1 1", "REPLAY", "CHECK", "ABORT"],
        ["BEGIN", "SET spark * * 3", "POINTS 1 1", "REPLAY", "CHECK", "COMMIT"],
    ]:
        for reader in readers:
            reader.carry_out(*requests)
            editor.carry_out("BEGIN", "MOVE rpm 10 10", "COMMIT")

    # Moves that arrive together can't all count on the same spare memory.
    for reader in readers:
        reader.carry_out("BEGIN")
    assert set(ask_all(readers, "MOVE rpm 10 11")) == {"OK 1000", "ERR full"}
    assert set(ask_all(readers, "ABORT")) == {"OK"}

# A reshape needs room for its result, which here is ten times the size of the old tables.
with serving("growth", MEMORY):
    first, *_ = clients = [Client() for _ in range(CONNECTIONS)]
    commit_full_size_tables(first, ["spark"])
    assert add_tables(first, 999, value=1) == 999
    first.carry_out("RESPACE map 0 1", "COMMIT")
    for request in ["INSERT map", "RESPACE map 0 1"]:
        request += "".join(f" {point}" for point in range(2, 64))
        for client in clients:
            client.carry_out("BEGIN", "SET spark * * 7")
        replies = ask_all(clients, request)
        assert set(replies) == {"OK 1000", "ERR full"}, replies
        assert ask_all(clients, "SHOW spark") == ["LIST 3" if reply == "ERR full" else "LIST 65" for reply in replies]
        assert set(ask_all(clients, "LOOKUP spark 0 0")) == {"OK 7"}

        # Those that were accepted didn't take more than there was, so a small edit still fits.
        first.expect("OK", "REGRID spark rpm map")
        clients[replies.index("OK 1000")].carry_out("ABORT", "BEGIN")
        clients[replies.index("ERR full")].expect("OK 1000", request)
        assert set(ask_all(clients, "ABORT")) == {"OK"}

# A revert onto an edited axis copies its table, so it needs room.
with serving("reverts", MEMORY):
    first, *_ = clients = [Client() for _ in range(CONNECTIONS)]
    commit_full_size_tables(first, ["spark"])
    assert add_tables(first, 999, value=1) == 999
    first.expect("OK 2", "COMMIT")
    replies = set()
    for client in clients:
        client.carry_out("BEGIN", "SET spark * * 7", "RESPACE map 0 1", "AXIS small load 0 1")
        client.carry_out("REGRID spark rpm small", *(f"REGRID t{i} rpm small" for i in range(999)))
        client.expect("OK 0", "RESPACE map", FULL_AXIS)
    for client in clients:
        for i in range(999):
            replies.add(reply := client.ask(f"REVERT t{i}"))
        client.expect("LIST 65" if reply == "OK" else "LIST 3", "SHOW t998")
    assert replies == {"OK", "ERR full"}, replies
    assert set(ask_all(clients, "LOOKUP spark 0 0")) == {"OK 7"}


def fill_every_connection(connections, axes):
    """Each client holds axes, and as much as it can of limits, points, a report and tables."""
    first, *_ = clients = [Client() for _ in range(connections)]
    commit_full_size_tables(first, ["spark"])
    add_tables(first, 32)
    first.carry_out(*(f"AXIS {i:064} load {' '.join(map(str, range(64)))}" for i in range(axes - 2)))
    first.carry_out(*(f"LIMIT t{a} t{b} 0" for a in range(32) for b in range(32) if a != b))
    first.expect("OK 2", "COMMIT")
    for client in clients:
        add_all_points(client)
        client.carry_out("BEGIN", "SET spark * * 7")
        client.expect("OK 10000 100000", "REPLAY")
    replies = {client.ask(f"TABLE {i:064} rpm map 1") for client in clients for i in range(960)}
    assert replies == {"OK", "ERR full"}, replies

    # Whatever they all ask for now is answered or refused, and their drafts are kept.
    for request, answers in [
        ("AXES", {f"LIST {axes}"}),
        ("SHOW spark", {"LIST 65"}),
        ("RULES t0", {"LIST 63"}),
        ("CHECK", {"LIST 0", "ERR full"}),
        ("REPLAY", {"OK 10000 100000", "ERR full"}),
        (f"MOVE {0:064} 63 64", {"OK 0", "ERR full"}),
        (f"REMOVE {0:064} 1", {"OK 0", "ERR full"}),
        ("REGRID spark rpm map", {"OK", "ERR full"}),
        ("DRIFT", {"LIST 1", "ERR full"}),
    ]:
        replies = ask_all(clients, request)
        assert set(replies) <= answers, f"{request} gave {replies}"
        assert set(ask_all(clients, "LOOKUP spark 0 0")) == {"OK 7"}
        for client, reply in zip(clients, replies):
            if request == "REPLAY" and reply != "ERR full":
                client.expect("LIST 1000", "PAGE 0 1000")


with serving("few_axes", MEMORY):
    fill_every_connection(CONNECTIONS, axes=10)

with serving("all_axes", "256M"):  # NOTES.md asks for this much if every quota may be full.
    fill_every_connection(16, axes=1000)


def offer_points(client, loads):
    """Sends 5,000 points for each load, and returns the number that there was memory for."""
    count = 0
    for load in range(loads):
        reply = client.ask(points_at(load))
        assert reply in (f"OK {count + 5000}", "ERR full"), f"load {load} gave {reply}"
        count += 0 if reply == "ERR full" else 5000
    return count


def edit_tables(count):
    client = Client()
    client.carry_out("BEGIN")
    replies = {client.ask(f"SET t{i} * * 2") for i in range(count)}
    assert replies <= {"OK 4096", "ERR full"}, replies
    return client


# Adding points takes far more memory for a moment than they need afterward.
with serving("new_points", MEMORY):
    first = Client()
    commit_large_setup(first)
    first.carry_out("BEGIN", "SET t0 * * 7")
    others = [edit_tables(1000), edit_tables(200)]
    offer_points(first, 20)
    first.expect("OK 7", "LOOKUP t0 0 0")

# So does a long line, even if it adds nothing.
with serving("repeated_points", MEMORY):
    first = Client()
    commit_large_setup(first)
    first.carry_out("BEGIN", "SET t0 * * 7")
    assert offer_points(first, 13) == 65_000
    others = [edit_tables(1000), edit_tables(200)]
    assert first.ask("DRIFT") in ("LIST 1", "ERR full")
    assert first.ask("REPLAY", *["t0"] * 20_000) in ("OK 10000 65000", "ERR full")
    pages = first.ask("PAGE 0 1000")
    assert first.ask("POINTS", *["0 0"] * 16_000) in ("OK 65000", "ERR full")
    first.expect("OK 7", "LOOKUP t0 0 0")
    first.expect(pages, "PAGE 0 1000")

with serving("points_at_full_quotas", "256M"):
    first = Client()
    commit_large_setup(
        first,
        *(f"AXIS a{i} load {FULL_AXIS}" for i in range(998)),
        *(f"LIMIT t{i} t{(i + 1) % 1000} 0" for i in range(1000)),
    )
    clients = [first] + [Client() for _ in range(15)]
    for i, client in enumerate(clients):
        client.expect("OK 1", "BEGIN")
        if i < 7:
            client.expect("OK 1000", "MOVE rpm 10 11")
    for client in clients[:2]:
        offer_points(client, 20)
    assert ask_all(clients[:2], "ABORT") == ["OK", "OK"]


def name(number):
    return f"{number:064}"


WIDEST_POINTS = " ".join(map(str, range(10_000, 10_640, 10)))


def draw_request(rng):
    """Returns any command but ABORT, at about its largest."""
    number = rng.randrange(1000)
    part, following, load = name(number), name(number + 1), rng.randrange(20)
    return rng.choice([
        "AXES", "TABLES", f"SHOW {part}", f"RULES {part}", "BEGIN", "CHECK", "DRIFT", "PAGE 0 1000",
        f"AXIS {part} load {WIDEST_POINTS}",
        f"TABLE {part} rpm map 0",
        f"SET {part} * *" + " -2000000000" * 4096,
        f"SET {part} * *" + " 1" * 32_000,
        f"SCALE {part} * * 1",
        f"SMOOTH {part} * *",
        "MOVE rpm 10010 10010",
        f"RESPACE map {WIDEST_POINTS}",
        f"REMOVE {part} 10010",
        f"INSERT {part}" + " 1" * 32_000,
        f"REGRID {part} rpm {following}",
        f"RANGE {part} -2000000000 0",
        f"SLOPE {part} load 1 1",
        f"LIMIT {part} {following} 0",
        f"DROP LIMIT {part} {following}",
        f"DROP TABLE {part}",
        f"DROP AXIS {part}",
        f"REVERT {part}",
        *[points_at(load)] * 6,
        "POINTS" + " 0 0" * 16_000,
        "REPLAY" + " t" * 32_000,
        "DRIFT" + " t" * 32_000,
        rng.choice(["CLEAR", "COMMIT"]),
    ])


def keep_busy(client, seed):
    """Every request has to be answered, and a refused one has to leave the client's work alone."""
    rng, points, refusals = random.Random(seed), set(), 0

    def work():
        return [client.ask(request) for request in ["BEGIN", "LOOKUP t 0 0", "PAGE 0 1"]]

    in_session = client.ask("BEGIN") != "ERR full"
    for _ in range(REQUESTS):
        if not in_session:
            reply = client.ask("BEGIN")
            assert reply.startswith(("OK", "ERR full")), f"BEGIN gave {reply}"
            if in_session := reply != "ERR full":
                assert client.ask("SET t * *", rng.randrange(1000)) in ("OK 4096", "ERR full")
        elif rng.randrange(40) == 0:
            client.expect("OK", "ABORT")
            in_session = False
        else:
            before, request = work(), draw_request(rng)
            reply = client.ask(request)
            assert reply.startswith(("OK", "LIST", "ERR")), f"{request[:20]} gave {reply}"
            assert reply != "ERR busy" and (reply != "ERR uncertain" or request == "COMMIT"), reply
            if reply.startswith("ERR"):
                refusals += reply == "ERR full" and not request.startswith(("AXIS ", "TABLE ", "LIMIT"))
                assert (after := work()) == before, f"{request[:20]} turned {before} into {after}"
            elif request.startswith("POINTS"):
                numbers = request.split()[1:]
                points.update(zip(numbers[::2], numbers[1::2]))
                assert reply == f"OK {len(points)}", f"{reply} for {len(points)} points"
            elif request == "CLEAR":
                points.clear()
            elif request == "COMMIT":
                in_session = False
    return refusals


# Every quota is full, every name is as long as it can be, and every connection is busy.
for memory, connections in [(MEMORY, CONNECTIONS), ("256M", 16)]:
    with serving(f"busy_{memory}", memory):
        first, *_ = clients = [Client() for _ in range(connections)]
        first.carry_out("BEGIN", f"AXIS rpm speed {WIDEST_POINTS}", f"AXIS map load {WIDEST_POINTS}")
        first.carry_out(*(f"AXIS {name(i)} load {WIDEST_POINTS}" for i in range(998)), "COMMIT", "BEGIN")
        first.carry_out("TABLE t rpm map 0")
        for i in range(999):
            first.carry_out(f"TABLE {name(i)} rpm map -2000000000", *["COMMIT", "BEGIN"] * (i % 200 == 0))
        first.carry_out(*(f"LIMIT {name(i)} {name(i + 1)} 0" for i in range(998)), "COMMIT")

        # Most of the clients start with sessions that use up the memory.
        hogs = clients[connections // 4:]
        for client in hogs:
            client.carry_out("BEGIN")
        replies = {client.ask(f"SLOPE {name(i)} load 1 1") for client in hogs for i in range(999)}
        assert replies == {"OK", "ERR full"}, replies
        with ThreadPoolExecutor(connections) as pool:
            refusals = sum(pool.map(keep_busy, clients, range(connections)))
        print(f"{refusals} requests were refused for lack of memory in {memory}")
        assert refusals > 0

# A commit that there's no room to save mustn't use up what the others need to read a long line.
with serving("large_commit", "128M"):
    first, *_ = clients = [Client() for _ in range(4)]
    commit_full_size_tables(first, ["spark"])
    assert add_tables(first, 999) == 999
    first.expect("OK 2", "COMMIT")
    assert set(ask_all(clients, "BEGIN")) == {"OK 2"}
    replies = {client.ask(f"SLOPE t{i} load 1 1") for client in clients for i in range(999)}
    assert replies == {"OK", "ERR full"}, replies
    with ThreadPoolExecutor() as pool:
        commits = pool.submit(lambda: {first.ask("COMMIT") for _ in range(40)})
        while not commits.done():
            other = Client()  # One that has read a long line before still has the room for it.
            other.expect("OK 1", "LOOKUP spark 0 0")
            assert other.ask("POINTS" + " 0 0" * 16_000) in ("OK 1", "ERR full")
            other.expect("OK 1", "LOOKUP spark 0 0")
            other.close()
        assert commits.result() == {"ERR unsaved"}, commits.result()
