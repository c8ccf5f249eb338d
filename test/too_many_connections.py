#!/usr/bin/env python3
"""Gives the built server few file descriptors, and connects planners until it's full.

The runner sets PROGRAM and PORT.
"""
import json
import os
import resource
import socket
import subprocess
import time

MOST_FILES = 256
PORT = int(os.environ["PORT"])
STATION_TOKEN, PLANNER_TOKEN = os.urandom(16).hex(), os.urandom(16).hex()


def request(client, line):
    client.sendall(f"{line}\n".encode())
    with client.makefile() as replies:
        return replies.readline()


def connect(greeting):
    client = socket.create_connection(("127.0.0.1", PORT), timeout=30)
    return client, request(client, greeting)


def fill_with_planners():
    planners = []
    for _ in range(MOST_FILES):
        client, reply = connect(f"PLANNER {PLANNER_TOKEN}")
        if reply != "OK\n":
            assert reply == "ERR full\n", reply
            return planners
        planners.append(client)
    raise AssertionError("the server was never full")


def wait_for_room():
    for _ in range(100):
        _, reply = connect(f"PLANNER {PLANNER_TOKEN}")
        if reply == "OK\n":
            return
        assert reply == "ERR full\n", reply
        time.sleep(0.2)
    raise AssertionError("a closed connection made no room")


with open("factory.json", "w") as file:
    json.dump({"time_zone": "UTC", "shift_changes": ["06:00"], "stations": [{"name": "etch"}]}, file)

server = subprocess.Popen(
    [os.environ["PROGRAM"], "--listen", f"127.0.0.1:{PORT}", "--factory", "factory.json"],
    env={
        **os.environ,
        "STATION_TOKENS": f"floor:{STATION_TOKEN}",
        "PLANNER_TOKENS": f"ann:{PLANNER_TOKEN}",
    },
    stdout=subprocess.PIPE,
    preexec_fn=lambda: resource.setrlimit(resource.RLIMIT_NOFILE, (MOST_FILES, MOST_FILES)),
)
try:
    assert server.stdout.readline().startswith(b"listening"), "the server didn't start"
    station, reply = connect(f"STATION etch {STATION_TOKEN}")
    assert reply == "OK\n", reply

    planners = fill_with_planners()
    print(f"full at {len(planners) + 1} connections")
    assert len(planners) >= MOST_FILES // 2
    assert request(station, "BUSY") == "OK\n", "a station lost its place"

    planners.pop().close()
    wait_for_room()
finally:
    server.kill()
    server.wait()
