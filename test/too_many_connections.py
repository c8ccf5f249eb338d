#!/usr/bin/env python3
"""Gives the built server few file descriptors, and connects planners until it's full."""
import socket
import time

from built_server import HOST, PLANNER_TOKEN, PORT, STATION_TOKEN, running_server, write_factory

MOST_FILES = 256


def request(client, line):
    client.sendall(f"{line}\n".encode())
    with client.makefile() as replies:
        return replies.readline()


def connect(greeting):
    client = socket.create_connection((HOST, PORT), timeout=30)
    return client, request(client, greeting)


def fill_with_planners():
    planners = []
    for _ in range(MOST_FILES):
        client, reply = connect(f"PLANNER {PLANNER_TOKEN}")
        if reply != "OK\n":
            assert reply == "ERR full\n", reply
            return planners
        planners.append(client)
    raise AssertionError("the server was never full")


def wait_for_room():
    for _ in range(100):
        _, reply = connect(f"PLANNER {PLANNER_TOKEN}")
        if reply == "OK\n":
            return
        assert reply == "ERR full\n", reply
        time.sleep(0.2)
    raise AssertionError("a closed connection made no room")


write_factory([{"name": "etch"}])
with running_server(MOST_FILES):
    station, reply = connect(f"STATION etch {STATION_TOKEN}")
    assert reply == "OK\n", reply

    planners = fill_with_planners()
    print(f"full at {len(planners) + 1} connections")
    assert len(planners) >= MOST_FILES // 2
    assert request(station, "BUSY") == "OK\n", "a station lost its place"

    planners.pop().close()
    wait_for_room()
