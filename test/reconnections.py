#!/usr/bin/env python3
"""Has 500 stations connect again and again, with room for about 700 connections.

The old connections are never read, written or closed, as after a network fault. The runner sets
PROGRAM and PORT.
"""
import json
import os
import resource
import socket
import subprocess
import time

MOST_FILES = 1_024
PORT = int(os.environ["PORT"])
STATION_TOKEN, PLANNER_TOKEN = os.urandom(16).hex(), os.urandom(16).hex()
NAMES = [f"s{number}" for number in range(500)]
connections = []


def try_to_connect(greeting, request):
    """Returns the lines of the reply to `request`, or None if the server is full."""
    client = socket.create_connection(("127.0.0.1", PORT), timeout=30)
    client.sendall(f"{greeting}\n".encode())
    with client.makefile() as replies:
        if (reply := replies.readline()) != "OK\n":
            assert reply == "ERR full\n", reply
            client.close()
            return None
        connections.append(client)
        client.sendall(f"{request}\n".encode())
        lines = []
        while (line := replies.readline()) != "OK\n":
            assert line and not line.startswith("ERR"), line
            lines.append(line)
        return lines


def connect_everyone():
    deadline = time.monotonic() + 30
    waiting = NAMES
    while True:
        waiting = [
            name
            for name in waiting
            if try_to_connect(f"STATION {name} {STATION_TOKEN}", "BUSY") is None
        ]
        if not waiting and (live := try_to_connect(f"PLANNER {PLANNER_TOKEN}", "NOW")):
            assert sum(" busy " in line for line in live) == len(NAMES), live
            return
        assert time.monotonic() < deadline, f"{len(waiting)} stations and a planner are locked out"
        time.sleep(1)


with open("factory.json", "w") as file:
    factory = {"time_zone": "UTC", "shift_changes": ["06:00"], "contact_timeout_seconds": 600}
    json.dump({**factory, "stations": [{"name": name} for name in NAMES]}, file)

_, own_limit = resource.getrlimit(resource.RLIMIT_NOFILE)
resource.setrlimit(resource.RLIMIT_NOFILE, (own_limit, own_limit))
server = subprocess.Popen(
    [os.environ["PROGRAM"], "--listen", f"127.0.0.1:{PORT}", "--factory", "factory.json"],
    env={
        **os.environ,
        "STATION_TOKENS": f"floor:{STATION_TOKEN}",
        "PLANNER_TOKENS": f"ann:{PLANNER_TOKEN}",
    },
    stdout=subprocess.PIPE,
    preexec_fn=lambda: resource.setrlimit(resource.RLIMIT_NOFILE, (MOST_FILES, MOST_FILES)),
)
try:
    assert server.stdout.readline().startswith(b"listening"), "the server didn't start"
    for _ in range(4):
        connect_everyone()
finally:
    server.kill()
    server.wait()
