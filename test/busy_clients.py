#!/usr/bin/env python3
"""Has every client send random requests at once, while the built server is short of memory.

An argument sets how many requests a client sends.
"""
import random
import sys
from concurrent.futures import ThreadPoolExecutor

from harness import Client, points_at, serving

REQUESTS = int(sys.argv[1]) if len(sys.argv) > 1 else 200
WIDEST_POINTS = " ".join(map(str, range(10_000, 10_640, 10)))


def name(number):
    return f"{number:064}"


def draw_request(rng):
    """Returns any command but ABORT, at about its largest."""
    number = rng.randrange(1000)
    part, following, load = name(number), name(number + 1), rng.randrange(20)
    return rng.choice([
        "AXES", "TABLES", f"SHOW {part}", f"RULES {part}", "BEGIN", "CHECK", "DRIFT", "PAGE 0 1000",
        f"AXIS {part} load {WIDEST_POINTS}",
        f"TABLE {part} rpm map 0",
        f"SET {part} * *" + " -2000000000" * 4096,
        f"SET {part} * *" + " 1" * 32_000,
        f"SCALE {part} * * 1",
        f"SMOOTH {part} * *",
        "MOVE rpm 10010 10010",
        f"RESPACE map {WIDEST_POINTS}",
        f"REMOVE {part} 10010",
        f"INSERT {part}" + " 1" * 32_000,
        f"REGRID {part} rpm {following}",
        f"RANGE {part} -2000000000 0",
        f"SLOPE {part} load 1 1",
        f"LIMIT {part} {following} 0",
        f"DROP LIMIT {part} {following}",
        f"DROP TABLE {part}",
        f"DROP AXIS {part}",
        f"REVERT {part}",
        *[points_at(load)] * 6,
        "POINTS" + " 0 0" * 16_000,
        "REPLAY" + " t" * 32_000,
        "DRIFT" + " t" * 32_000,
        rng.choice(["CLEAR", "COMMIT"]),
    ])


def keep_busy(client, seed):
    """Every request has to be answered, and a refused one has to leave the client's work alone."""
    rng, points, refusals = random.Random(seed), set(), 0

    def work():
        return [client.ask(request) for request in ["BEGIN", "LOOKUP t 0 0", "PAGE 0 1"]]

    in_session = client.ask("BEGIN") != "ERR full"
    for _ in range(REQUESTS):
        if not in_session:
            reply = client.ask("BEGIN")
            assert reply.startswith(("OK", "ERR full")), f"BEGIN gave {reply}"
            if in_session := reply != "ERR full":
                assert client.ask("SET t * *", rng.randrange(1000)) in ("OK 4096", "ERR full")
        elif rng.randrange(40) == 0:
            client.expect("OK", "ABORT")
            in_session = False
        else:
            before, request = work(), draw_request(rng)
            reply = client.ask(request)
            assert reply.startswith(("OK", "LIST", "ERR")), f"{request[:20]} gave {reply}"
            assert reply != "ERR busy" and (reply != "ERR uncertain" or request == "COMMIT"), reply
            if reply.startswith("ERR"):
                refusals += reply == "ERR full" and not request.startswith(("AXIS ", "TABLE ", "LIMIT"))
                assert (after := work()) == before, f"{request[:20]} turned {before} into {after}"
            elif request.startswith("POINTS"):
                numbers = request.split()[1:]
                points.update(zip(numbers[::2], numbers[1::2]))
                assert reply == f"OK {len(points)}", f"{reply} for {len(points)} points"
            elif request == "CLEAR":
                points.clear()
            elif request == "COMMIT":
                in_session = False
    return refusals


def run_busy_clients(memory, connections):
    """Every quota is full, every name is as long as it can be, and every connection is busy."""
    with serving(f"busy_{memory}", memory):
        first, *_ = clients = [Client() for _ in range(connections)]
        first.carry_out("BEGIN", f"AXIS rpm speed {WIDEST_POINTS}", f"AXIS map load {WIDEST_POINTS}")
        first.carry_out(*(f"AXIS {name(i)} load {WIDEST_POINTS}" for i in range(998)), "COMMIT", "BEGIN")
        first.carry_out("TABLE t rpm map 0")
        for i in range(999):
            first.carry_out(f"TABLE {name(i)} rpm map -2000000000", *["COMMIT", "BEGIN"] * (i % 200 == 0))
        first.carry_out(*(f"LIMIT {name(i)} {name(i + 1)} 0" for i in range(998)), "COMMIT")

        # Most of the clients start with sessions that use up the memory.
        hogs = clients[connections // 4:]
        for client in hogs:
            client.carry_out("BEGIN")
        replies = {client.ask(f"SLOPE {name(i)} load 1 1") for client in hogs for i in range(999)}
        assert replies == {"OK", "ERR full"}, replies
        with ThreadPoolExecutor(connections) as pool:
            refusals = sum(pool.map(keep_busy, clients, range(connections)))
        print(f"{refusals} requests were refused for lack of memory in {memory}")
        assert refusals > 0


# Half of the memory is for connections, at 8 MiB each.
run_busy_clients("64M", 4)
run_busy_clients("256M", 16)
