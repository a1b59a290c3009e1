#!/usr/bin/env python3
"""Runs the built server out of memory and of connections. It has to refuse, and lose no session."""
from concurrent.futures import ThreadPoolExecutor

from harness import (
    FULL_AXIS, Client, add_all_points, commit_full_size_tables, commit_large_setup, points_at, serving, shut_down,
)

MEMORY = "64M"
CONNECTIONS = 4  # Half of the memory is for connections, at 8 MiB each.
TABLES = 500  # These take about a seventh of the memory.


def main():
    refusals_keep_sessions()
    idle_clients_keep_no_old_version()
    reshape_needs_room_for_its_result()
    revert_onto_edited_axis_needs_room()
    fill_every_connection(MEMORY, CONNECTIONS, axes=10)
    fill_every_connection("256M", 16, axes=1000)  # README.md says that this is enough for full quotas.
    new_points_keep_the_session()
    long_lines_keep_the_session()
    points_at_full_quotas_keep_the_session()
    large_commit_leaves_room_for_others()


def refusals_keep_sessions():
    """Connections, edits and a commit are refused, and the sessions are still committed in the end."""
    with serving("refusals", MEMORY):
        small, large, hog, last_hog = clients = [Client() for _ in range(CONNECTIONS)]
        commit_full_size_tables(small, ["spark"])
        for client in clients:
            client.expect("OK 1", "LOOKUP spark 0 0")
        assert Client().receive() == "BYE full"

        small.expect("OK 1", "BEGIN")
        small.expect("OK 4096", "SET spark * * 2000000000")
        assert add_tables(large, TABLES) == TABLES
        large.expect("OK 4096", "SET spark * * 9")
        assert add_tables(hog, 999) == 999
        assert 200 < add_tables(last_hog, 999) < 999

        # With no room, whatever would add data is refused, and reads go on.
        small.expect("ERR full", "SET spark * * 3")
        large.expect("ERR full", "POINTS 1 1")
        large.expect("ERR unsaved", "COMMIT")
        small.expect("OK 2000000000", "LOOKUP spark 0 0")

        # A revert adds none.
        large.expect("OK", "REVERT spark")
        large.expect("OK 1", "LOOKUP spark 0 0")

        # Drops go on too. These make room for a small edit, but not for resampling many tables.
        for i in range(200):
            last_hog.expect("OK", f"DROP TABLE t{i}")
        large.expect("OK 4096", "SET t0 * * 5")
        hog.expect("ERR full", "MOVE rpm 10 11")

        # Once there's room, the sessions carry on from where they were.
        last_hog.expect("OK", "ABORT")
        hog.expect("OK", "ABORT")
        small.expect("OK 2", "COMMIT")
        large.expect("OK 3", "COMMIT")

    with serving("refusals", MEMORY) as server:
        reader = Client()
        reader.expect("OK 2000000000", "LOOKUP spark 0 0")
        reader.expect("OK 5", "LOOKUP t0 0 0")
        reader.expect("OK 3", "BEGIN")
        reader.expect(f"OK {TABLES + 1}", "MOVE rpm 10 11")
        shut_down(server)


def idle_clients_keep_no_old_version():
    """This has memory for four versions of the calibration, and fewer still while one is being saved."""
    with serving("idle", "128M"):
        editor, *readers = [Client() for _ in range(6)]
        commit_full_size_tables(editor, ["spark"])
        assert add_tables(editor, 999, value=1) == 999
        editor.expect("OK 2", "COMMIT")

        # Whatever a client did last, it keeps no old version alive unless it has a session open.
        for requests in [
            ["LOOKUP spark 0 0", "SHOW spark", "RULES spark", "AXES", "TABLES"],
            ["BEGIN", "SET spark * * 2", "POINTS 1 1", "REPLAY", "CHECK", "ABORT"],
            ["BEGIN", "SET spark * * 3", "POINTS 1 1", "REPLAY", "CHECK", "COMMIT"],
        ]:
            for reader in readers:
                reader.carry_out(*requests)
                editor.carry_out("BEGIN", "MOVE rpm 10 10", "COMMIT")

        # Moves that arrive together can't all count on the same spare memory.
        for reader in readers:
            reader.carry_out("BEGIN")
        assert set(ask_all(readers, "MOVE rpm 10 11")) == {"OK 1000", "ERR full"}
        assert set(ask_all(readers, "ABORT")) == {"OK"}


def reshape_needs_room_for_its_result():
    """The result here is ten times the size of the old tables."""
    with serving("growth", MEMORY):
        first, *_ = clients = [Client() for _ in range(CONNECTIONS)]
        commit_full_size_tables(first, ["spark"])
        assert add_tables(first, 999, value=1) == 999
        first.carry_out("RESPACE map 0 1", "COMMIT")
        for request in ["INSERT map", "RESPACE map 0 1"]:
            request += "".join(f" {point}" for point in range(2, 64))
            for client in clients:
                client.carry_out("BEGIN", "SET spark * * 7")
            replies = ask_all(clients, request)
            assert set(replies) == {"OK 1000", "ERR full"}, replies
            assert ask_all(clients, "SHOW spark") == ["LIST 3" if reply == "ERR full" else "LIST 65" for reply in replies]
            assert set(ask_all(clients, "LOOKUP spark 0 0")) == {"OK 7"}

            # Those that were accepted didn't take more than there was, so a small edit still fits.
            first.expect("OK", "REGRID spark rpm map")
            clients[replies.index("OK 1000")].carry_out("ABORT", "BEGIN")
            clients[replies.index("ERR full")].expect("OK 1000", request)
            assert set(ask_all(clients, "ABORT")) == {"OK"}


def revert_onto_edited_axis_needs_room():
    """Such a revert copies its table."""
    with serving("reverts", MEMORY):
        first, *_ = clients = [Client() for _ in range(CONNECTIONS)]
        commit_full_size_tables(first, ["spark"])
        assert add_tables(first, 999, value=1) == 999
        first.expect("OK 2", "COMMIT")
        replies = set()
        for client in clients:
            client.carry_out("BEGIN", "SET spark * * 7", "RESPACE map 0 1", "AXIS small load 0 1")
            client.carry_out("REGRID spark rpm small", *(f"REGRID t{i} rpm small" for i in range(999)))
            client.expect("OK 0", "RESPACE map", FULL_AXIS)
        for client in clients:
            for i in range(999):
                replies.add(reply := client.ask(f"REVERT t{i}"))
            client.expect("LIST 65" if reply == "OK" else "LIST 3", "SHOW t998")
        assert replies == {"OK", "ERR full"}, replies
        assert set(ask_all(clients, "LOOKUP spark 0 0")) == {"OK 7"}


def fill_every_connection(memory, connections, axes):
    """Each client holds axes, and as much as it can of limits, points, a report and tables."""
    with serving(f"filled_{memory}", memory):
        first, *_ = clients = [Client() for _ in range(connections)]
        commit_full_size_tables(first, ["spark"])
        add_tables(first, 32)
        first.carry_out(*(f"AXIS {i:064} load {' '.join(map(str, range(64)))}" for i in range(axes - 2)))
        first.carry_out(*(f"LIMIT t{a} t{b} 0" for a in range(32) for b in range(32) if a != b))
        first.expect("OK 2", "COMMIT")
        for client in clients:
            add_all_points(client)
            client.carry_out("BEGIN", "SET spark * * 7")
            client.expect("OK 10000 100000", "REPLAY")
        replies = {client.ask(f"TABLE {i:064} rpm map 1") for client in clients for i in range(960)}
        assert replies == {"OK", "ERR full"}, replies

        # Whatever they all ask for now is answered or refused, and their drafts are kept.
        for request, answers in [
            ("AXES", {f"LIST {axes}"}),
            ("SHOW spark", {"LIST 65"}),
            ("RULES t0", {"LIST 63"}),
            ("CHECK", {"LIST 0", "ERR full"}),
            ("REPLAY", {"OK 10000 100000", "ERR full"}),
            (f"MOVE {0:064} 63 64", {"OK 0", "ERR full"}),
            (f"REMOVE {0:064} 1", {"OK 0", "ERR full"}),
            ("REGRID spark rpm map", {"OK", "ERR full"}),
            ("DRIFT", {"LIST 1", "ERR full"}),
        ]:
            replies = ask_all(clients, request)
            assert set(replies) <= answers, f"{request} gave {replies}"
            assert set(ask_all(clients, "LOOKUP spark 0 0")) == {"OK 7"}
            for client, reply in zip(clients, replies):
                if request == "REPLAY" and reply != "ERR full":
                    client.expect("LIST 1000", "PAGE 0 1000")


def new_points_keep_the_session():
    """Adding points takes far more memory for a moment than they need afterward."""
    with serving("new_points", MEMORY):
        first = Client()
        commit_large_setup(first)
        first.carry_out("BEGIN", "SET t0 * * 7")
        others = [edit_tables(1000), edit_tables(200)]
        offer_points(first, 20)
        first.expect("OK 7", "LOOKUP t0 0 0")


def long_lines_keep_the_session():
    """A long line takes much memory for a moment, even if it adds nothing."""
    with serving("repeated_points", MEMORY):
        first = Client()
        commit_large_setup(first)
        first.carry_out("BEGIN", "SET t0 * * 7")
        assert offer_points(first, 13) == 65_000
        others = [edit_tables(1000), edit_tables(200)]
        assert first.ask("DRIFT") in ("LIST 1", "ERR full")
        assert first.ask("REPLAY", *["t0"] * 20_000) in ("OK 10000 65000", "ERR full")
        pages = first.ask("PAGE 0 1000")
        assert first.ask("POINTS", *["0 0"] * 16_000) in ("OK 65000", "ERR full")
        first.expect("OK 7", "LOOKUP t0 0 0")
        first.expect(pages, "PAGE 0 1000")


def points_at_full_quotas_keep_the_session():
    """Two clients add all the points that they can, while seven sessions each hold a copy of every table."""
    with serving("points_at_full_quotas", "256M"):
        first = Client()
        commit_large_setup(
            first,
            *(f"AXIS a{i} load {FULL_AXIS}" for i in range(998)),
            *(f"LIMIT t{i} t{(i + 1) % 1000} 0" for i in range(1000)),
        )
        clients = [first] + [Client() for _ in range(15)]
        for i, client in enumerate(clients):
            client.expect("OK 1", "BEGIN")
            if i < 7:
                client.expect("OK 1000", "MOVE rpm 10 11")
        for client in clients[:2]:
            offer_points(client, 20)
        assert ask_all(clients[:2], "ABORT") == ["OK", "OK"]


def large_commit_leaves_room_for_others():
    """A commit that there's no room to save mustn't use up what the others need to read a long line."""
    with serving("large_commit", "128M"):
        first, *_ = clients = [Client() for _ in range(4)]
        commit_full_size_tables(first, ["spark"])
        assert add_tables(first, 999) == 999
        first.expect("OK 2", "COMMIT")
        assert set(ask_all(clients, "BEGIN")) == {"OK 2"}
        replies = {client.ask(f"SLOPE t{i} load 1 1") for client in clients for i in range(999)}
        assert replies == {"OK", "ERR full"}, replies
        with ThreadPoolExecutor() as pool:
            commits = pool.submit(lambda: {first.ask("COMMIT") for _ in range(40)})
            while not commits.done():
                other = Client()  # One that has read a long line before still has the room for it.
                other.expect("OK 1", "LOOKUP spark 0 0")
                assert other.ask("POINTS" + " 0 0" * 16_000) in ("OK 1", "ERR full")
                other.expect("OK 1", "LOOKUP spark 0 0")
                other.close()
            assert commits.result() == {"ERR unsaved"}, commits.result()


def ask_all(clients, request):
    """Sends a request from every client before any reply is read."""
    for client in clients:
        client.send(request)
    return [client.receive() for client in clients]


def add_tables(client, count, value=2_000_000_000):
    """Begins a session, and returns the number of tables that there was memory for."""
    client.expect("OK 1", "BEGIN")
    for i in range(count):
        if (reply := client.ask(f"TABLE t{i} rpm map {value}")) != "OK":
            assert reply == "ERR full", reply
            return i
    return count


def offer_points(client, loads):
    """Sends 5,000 points for each load, and returns the number that there was memory for."""
    count = 0
    for load in range(loads):
        reply = client.ask(points_at(load))
        assert reply in (f"OK {count + 5000}", "ERR full"), f"load {load} gave {reply}"
        count += 0 if reply == "ERR full" else 5000
    return count


def edit_tables(count):
    client = Client()
    client.carry_out("BEGIN")
    replies = {client.ask(f"SET t{i} * * 2") for i in range(count)}
    assert replies <= {"OK 4096", "ERR full"}, replies
    return client


main()
