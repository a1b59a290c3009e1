#!/usr/bin/env python3
"""Backs up the built server's data and restores it, with the commands that README.md gives."""
import subprocess

from harness import Client, serving, shut_down


def serve(*exchanges):
    """Starts the server, checks the reply to each request, and stops it."""
    with serving("data") as server:
        client = Client()
        for request, reply in exchanges:
            client.expect(reply, request)
        client.close()
        shut_down(server)


serve(
    ("BEGIN", "OK 0"),
    ("AXIS rpm speed 1000 2000 4000", "OK"),
    ("AXIS map load 200 600", "OK"),
    ("TABLE spark rpm map 100 200 300 50 120 260", "OK"),
    ("TABLE knock rpm map 320", "OK"),
    ("RANGE spark 0 400", "OK"),
    ("LIMIT spark knock 10", "OK"),
    ("COMMIT", "OK 1"),
)
subprocess.run("cp -Rp data backup-1", shell=True, check=True)
serve(("BEGIN", "OK 1"), ("SET spark 1000 200 90", "OK 1"), ("COMMIT", "OK 2"))

subprocess.run("mv data replaced-1 && cp -Rp backup-1 data", shell=True, check=True)
serve(
    ("BEGIN", "OK 1"),
    ("LOOKUP spark 1000 200", "OK 100"),
    ("SET spark 1000 200 80", "OK 1"),
    ("COMMIT", "OK 2"),
)
serve(("LOOKUP spark 1000 200", "OK 80"))
