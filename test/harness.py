"""What the scripts in this folder share. It has no #! line, so the test runner doesn't run it.

The test runner sets PROGRAM and PORT, and starts each script in an empty folder.
"""
import contextlib
import os
import socket
import subprocess

PROGRAM, PORT = os.environ["PROGRAM"], int(os.environ["PORT"])
FULL_AXIS = " ".join(map(str, range(0, 640, 10)))  # An axis can't have more points than these 64.


@contextlib.contextmanager
def serving(folder, memory=None):
    """Runs the server, and kills it afterward unless it has been shut down."""
    server = subprocess.Popen(
        [PROGRAM, "--port", str(PORT), "--data", folder],
        stdout=subprocess.PIPE,
        env={**os.environ, "STET_MEMORY": memory} if memory else None,
    )
    try:
        assert server.stdout.readline().startswith(b"listening on")
        yield server
    finally:
        server.kill()
        server.wait()


def shut_down(server):
    server.terminate()
    assert server.wait(30) == 0


class Reply(str):
    """A reply's first line. If that's `LIST n`, then `rows` has the n lines after it."""

    rows: list


class Client:
    def __init__(self, timeout=60):
        self.stream = socket.create_connection(("127.0.0.1", PORT), timeout).makefile("rw")

    def close(self):
        self.stream.close()

    def send(self, *words):
        self.stream.write(" ".join(map(str, words)) + "\n")
        self.stream.flush()

    def receive(self):
        reply = Reply(self.stream.readline().strip())
        count = int(reply[5:]) if reply.startswith("LIST ") else 0
        reply.rows = [self.stream.readline().strip() for _ in range(count)]
        return reply

    def ask(self, *words):
        self.send(*words)
        return self.receive()

    def expect(self, reply, *words):
        found = self.ask(*words)
        assert found == reply, f"{str(words)[:80]} gave {found}"

    def carry_out(self, *requests):
        for request in requests:
            found = self.ask(request)
            assert found.startswith(("OK", "LIST")), f"{request} gave {found}"


def commit_full_size_tables(client, names, *more):
    """Commits revision 1, with the named tables on the axes rpm and map, and any more edits."""
    client.expect("OK 0", "BEGIN")
    tables = (f"TABLE {name} rpm map 1" for name in names)
    for request in [f"AXIS rpm speed {FULL_AXIS}", f"AXIS map load {FULL_AXIS}", *tables, *more]:
        client.expect("OK", request)
    client.expect("OK 1", "COMMIT")


def commit_large_setup(client, *more):
    commit_full_size_tables(client, (f"t{i}" for i in range(1000)), *more)


def points_at(load):
    """Returns a request that adds 5,000 operating points."""
    return "POINTS " + " ".join(f"{speed} {load}" for speed in range(5000))


def add_all_points(client):
    for load in range(20):
        client.expect(f"OK {5000 * (load + 1)}", points_at(load))
