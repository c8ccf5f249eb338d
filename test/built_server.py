"""Starts the built server for the scripts in this folder. Their runner sets PROGRAM and PORT."""
import contextlib
import json
import os
import resource
import subprocess

HOST, PORT = "127.0.0.1", int(os.environ["PORT"])
STATION_TOKEN, PLANNER_TOKEN = os.urandom(16).hex(), os.urandom(16).hex()


def write_factory(stations, **fields):
    factory = {"time_zone": "UTC", "shift_changes": ["06:00"], "stations": stations, **fields}
    with open("factory.json", "w") as file:
        json.dump(factory, file)


def limit_open_files(count):
    resource.setrlimit(resource.RLIMIT_NOFILE, (count, count))


@contextlib.contextmanager
def running_server(most_files=None):
    """Yields the server's process once it's listening, and kills it afterward.

    The script may open as many files as the machine allows, and by default so may the server.
    """
    _, allowed = resource.getrlimit(resource.RLIMIT_NOFILE)
    limit_open_files(allowed)
    server = subprocess.Popen(
        [os.environ["PROGRAM"], "--listen", f"{HOST}:{PORT}", "--factory", "factory.json"],
        env={
            **os.environ,
            "STATION_TOKENS": f"floor:{STATION_TOKEN}",
            "PLANNER_TOKENS": f"ann:{PLANNER_TOKEN}",
        },
        stdout=subprocess.PIPE,
        preexec_fn=lambda: limit_open_files(most_files or allowed),
    )
    try:
        assert server.stdout.readline().startswith(b"listening"), "the server didn't start"
        yield server
    finally:
        server.kill()
        server.wait()
