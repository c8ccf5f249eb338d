#!/usr/bin/env python3
"""Has 500 stations connect again and again, with room for about 700 connections.

The old connections are never read, written or closed, as after a network fault.
"""
import socket
import time

from built_server import HOST, PLANNER_TOKEN, PORT, STATION_TOKEN, running_server, write_factory

MOST_FILES = 1_024
NAMES = [f"s{number}" for number in range(500)]
connections = []


def try_to_connect(greeting, request):
    """Returns the lines of the reply to `request`, or None if the server is full."""
    client = socket.create_connection((HOST, PORT), timeout=30)
    client.sendall(f"{greeting}\n".encode())
    with client.makefile() as replies:
        if (reply := replies.readline()) != "OK\n":
            assert reply == "ERR full\n", reply
            client.close()
            return None
        connections.append(client)
        client.sendall(f"{request}\n".encode())
        lines = []
        while (line := replies.readline()) != "OK\n":
            assert line and not line.startswith("ERR"), line
            lines.append(line)
        return lines


def connect_everyone():
    deadline = time.monotonic() + 30
    waiting = NAMES
    while True:
        waiting = [
            name
            for name in waiting
            if try_to_connect(f"STATION {name} {STATION_TOKEN}", "BUSY") is None
        ]
        if not waiting and (live := try_to_connect(f"PLANNER {PLANNER_TOKEN}", "NOW")):
            assert sum(" busy " in line for line in live) == len(NAMES), live
            return
        assert time.monotonic() < deadline, f"{len(waiting)} stations and a planner are locked out"
        time.sleep(1)


write_factory([{"name": name} for name in NAMES], contact_timeout_seconds=600)
with running_server(MOST_FILES):
    for _ in range(4):
        connect_everyone()
