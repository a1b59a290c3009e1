#!/usr/bin/env python3
"""Backs up the built server's data and restores it, with the commands that README.md gives.

The test runner sets PROGRAM and PORT.
"""
import os
import socket
import subprocess

PROGRAM, PORT = os.environ["PROGRAM"], int(os.environ["PORT"])


def serve(*exchanges):
    """Starts the server, checks the reply to each request, and stops it."""
    server = subprocess.Popen([PROGRAM, "--port", str(PORT), "--data", "data"], stdout=subprocess.PIPE)
    try:
        assert server.stdout.readline().startswith(b"listening on")
        with socket.create_connection(("127.0.0.1", PORT), timeout=60) as client, client.makefile() as replies:
            for request, reply in exchanges:
                client.sendall(f"{request}\n".encode())
                found = replies.readline().strip()
                assert found == reply, f"{request} gave {found}"
        server.terminate()
        assert server.wait(30) == 0
    finally:
        server.kill()


serve(
    ("BEGIN", "OK 0"),
    ("AXIS rpm speed 1000 2000 4000", "OK"),
    ("AXIS map load 200 600", "OK"),
    ("TABLE spark rpm map 100 200 300 50 120 260", "OK"),
    ("TABLE knock rpm map 320", "OK"),
    ("RANGE spark 0 400", "OK"),
    ("LIMIT spark knock 10", "OK"),
    ("COMMIT", "OK 1"),
)
subprocess.run("cp -Rp data backup-1", shell=True, check=True)
serve(("BEGIN", "OK 1"), ("SET spark 1000 200 90", "OK 1"), ("COMMIT", "OK 2"))

subprocess.run("mv data replaced-1 && cp -Rp backup-1 data", shell=True, check=True)
serve(
    ("BEGIN", "OK 1"),
    ("LOOKUP spark 1000 200", "OK 100"),
    ("SET spark 1000 200 80", "OK 1"),
    ("COMMIT", "OK 2"),
)
serve(("LOOKUP spark 1000 200", "OK 80"))
