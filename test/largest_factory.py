#!/usr/bin/env python3
"""Runs the built server on the largest factory that it allows.

Every station connects and reports as fast as it can, across a change of shift, and then the server
is killed and started again. LOAD_SECONDS makes a longer run.
"""
import asyncio
import os
import random
import time
from datetime import datetime, timedelta, timezone

from built_server import HOST, PLANNER_TOKEN, PORT, STATION_TOKEN, running_server, write_factory

STATIONS, EXITS_EACH = 5_000, 10
LOAD_SECONDS = int(os.environ.get("LOAD_SECONDS", 8))
NAMES = [f"station-{number}-".ljust(64, "x") for number in range(STATIONS)]
AREAS = [f"area-{number}-".ljust(64, "x") for number in range(100)]
CONDITIONS = ["busy", "broken", "starved", "blocked", "unknown"]
REPORTS = ["BUSY", "BROKEN", "STARVED", "BLOCKED", "BLOCKED", "MAINTENANCE"]


def draw_stations():
    stations = []
    for number, name in enumerate(NAMES):
        exits = [other for other in random.sample(NAMES, EXITS_EACH + 1) if other != name]
        area = AREAS[number % len(AREAS)]
        stations.append({"name": name, "exits": exits[:EXITS_EACH], "area": area})
    return stations


async def request(client, line):
    """Returns the words of each line before the closing OK."""
    reader, writer = client
    writer.write(f"{line}\n".encode())
    lines = []
    while (words := (await reader.readline()).decode().split()) != ["OK"]:
        assert words and words[0] != "ERR", f"{line.split()[0]} got {words}"
        lines.append(words)
    return lines


async def connect(greeting):
    client = await asyncio.open_connection(HOST, PORT, limit=1 << 20)
    await request(client, greeting)
    return client


async def report_until(client, deadline):
    count = 0
    while time.time() < deadline:
        await request(client, random.choice(REPORTS))
        count += 1
    await request(client, "BLOCKED")
    return count + 1


async def wait_until_counted(planner, moment):
    while True:
        heading = (await request(planner, "SHIFT"))[0]
        if datetime.fromisoformat(heading[3].removeprefix("counted_until=")) >= moment:
            return
        await asyncio.sleep(1)


def milliseconds(words):
    pairs = (word.split("=") for word in words if "=" in word)
    return {name: int(value.replace(".", "")) for name, value in pairs}


def check_finished_shift(lines, station_count, charge):
    """`charge` is the kind of line, and its field, that has the idle time traced to a station."""
    _, start, end, status = lines[0]
    assert status == "finished"
    stations = [milliseconds(words) for words in lines if words[0] == "station"]
    assert len(stations) == station_count
    for times in stations:
        total = sum(times[condition] for condition in CONDITIONS) + times.get("maintenance", 0)
        assert total == 24 * 3_600_000 and times.get("maintenance") != 0, times

    idle = sum(times["starved"] + times["blocked"] for times in stations)
    kind, field = charge
    charged = sum(milliseconds(words)[field] for words in lines if words[0] == kind)
    assert 0 < idle == charged + sum(milliseconds(lines[-1]).values())

    periods = [words for words in lines if words[0] in ("bottleneck", "no_bottleneck")]
    assert [start] + [words[2] for words in periods] == [words[1] for words in periods] + [end]


async def read_finished_shift(planner):
    """Checks the plain report and those of the first and last areas, and returns their hashes."""
    hashes = []
    for prefix in ["", f"AREA {AREAS[0]} ", f"AREA {AREAS[-1]} "]:
        lines = await request(planner, prefix + FINISHED_SHIFT)
        if prefix:
            check_finished_shift(lines, STATIONS // len(AREAS), ("held_up_by", "idle"))
        else:
            check_finished_shift(lines, STATIONS, ("station", "idle_caused"))
        hashes.append(hash(tuple(map(tuple, lines))))
    return hashes


async def run_stations(server):
    stations = []
    for first in range(0, STATIONS, 250):
        greetings = [f"STATION {name} {STATION_TOKEN}" for name in NAMES[first : first + 250]]
        group = await asyncio.gather(*map(connect, greetings))
        await asyncio.gather(*(request(client, "STARVED") for client in group))
        stations += group

    # The load goes on until after the change of shift.
    began = time.time()
    deadline = max(began + LOAD_SECONDS, SHIFT_CHANGE.timestamp() + 1)
    reports = sum(await asyncio.gather(*(report_until(client, deadline) for client in stations)))
    ended = datetime.now(timezone.utc)

    planner = await connect(f"PLANNER {PLANNER_TOKEN}")
    live = await request(planner, "NOW")
    assert any(words[0] == "gridlock" for words in live)
    assert not any(words[0] == "bottleneck" for words in live)

    await wait_until_counted(planner, ended)
    lag = time.time() - ended.timestamp()
    print(f"{reports / (ended.timestamp() - began):.0f} reports a second, counted {lag:.1f} s later")
    shift = await read_finished_shift(planner)
    server.kill()
    return shift


async def read_after_restart(shift):
    planner = await connect(f"PLANNER {PLANNER_TOKEN}")
    assert await read_finished_shift(planner) == shift
    live = (await request(planner, "NOW"))[1:]
    assert live[: len(AREAS)] == [["area", area, "no_bottleneck"] for area in AREAS]
    assert all(words[2] == "unknown" for words in live[len(AREAS) :])


random.seed(1)
SHIFT_CHANGE = datetime.now(timezone.utc).replace(microsecond=0) + timedelta(seconds=10)
FINISHED_SHIFT = f"SHIFT {(SHIFT_CHANGE - timedelta(seconds=1)).isoformat()}"
write_factory(draw_stations(), shift_changes=[f"{SHIFT_CHANGE:%H:%M:%S}"])

with running_server() as server:
    shift = asyncio.run(asyncio.wait_for(run_stations(server), 10 * LOAD_SECONDS + 100))

with running_server() as server:
    asyncio.run(asyncio.wait_for(read_after_restart(shift), 60))
    server.terminate()
    assert server.wait(30) == 0, "the server didn't stop cleanly"
