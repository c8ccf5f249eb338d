// What's confirmed, shown and counted when saves fail.
import random
import sim
import tasks
import server/scenarios { checkpoint, move_clock, set_disk_fault, wait }
import ../main { main_in_whole_seconds, restart_with, station_token, with_server }
import ./helpers/answers { expect_area_adds_up, expect_whole_shift, field, starting }
import ./helpers/clients {
  ask, brief, connect, connect_all, etch_seconds, live_lines, report, report_at, send,
}
import ./helpers/clocks {
  finish_first_shift, first_shift, is_about, time_since, wait_for, wait_until,
}
import ./helpers/factories { FactoryFile, furnace_factory, plain_factory, Station }

with scenarios

test "a report that can't be saved doesn't get OK" {
  with_server(plain_factory, () => {
    connect("etch")
    set_disk_fault(:full)
    expect send("etch", "BUSY") == "ERR down"
  })
}

// The store takes a moment to notice that a disk works again.
fn connect_when_possible(station: Str) {
  expect scenarios.becomes_true(10s, () => {
    if send(station, "STATION {station} {station_token}") == "OK" { return true }
    scenarios.close(station)
    false
  })
}

test "a station that's cut off by a failing disk is unknown from then on" {
  with_server(plain_factory, () => {
    connect("etch")
    report("etch", "BUSY")
    wait(2s)
    set_disk_fault(each(:full, :error))
    expect send("etch", "STARVED") == "ERR down"
    expect live_lines().all(line => line.ends_with(" unknown"))

    // After the repair, either another station or the counting is first to move the server's time.
    wait(10s)
    set_disk_fault(:ok)
    if each(false, true) { connect_when_possible("wash") }
    wait(10s)
    expect live_lines().all(line => line.ends_with(" unknown"))
    finish_first_shift()
    expect_whole_shift(ask(first_shift))
    expect etch_seconds("busy") == 2 and etch_seconds("as_bottleneck") == 2
  })
}

test "stations that come back at once after a disk fault are each counted from their own times" {
  with_server(plain_factory, () => {
    stations = ["robot", "etch", "wash"]
    for station in stations {
      connect(station)
      report(station, "BUSY")
    }

    set_disk_fault(:full)
    for station in stations {
      wait(2s)
      scenarios.close(station)
    }

    wait(5s)
    set_disk_fault(:ok)
    simulate(only: [], () => {
      _ = tasks.map(stations, station => {
        connect_when_possible(station)
        report(station, "BROKEN")
      })
    })

    expect live_lines().count(line => line.contains(" broken ")) == 3
    wait(6s)
    lines = ask("SHIFT")
    expect stations.map(name => field(lines, "station {name}", "busy") / 1000) == [2, 4, 6]
  })
}

// A station's own view of its connection. The server's time for each step is somewhere between the
// step's start and its end, so the time that it was in contact is only known within those bounds.
data Line { station: Text, is_open: Bool = false, at_least: Int = 0, at_most: Int = 0 }

// Sends a report, connecting first if need be. Any reply but OK ends the connection.
fn Line.try_report(edit self) {
  is_signed_in = @is_open or send(@station, "STATION {@station} {station_token}") == "OK"
  @is_open = is_signed_in and send(@station, "BUSY") == "OK"
  if not @is_open { scenarios.close(@station) }
}

fn Line.hang_up(edit self) {
  if @is_open { scenarios.close(@station) }
  @is_open = false
}

test "however the disk comes and goes, a station is known just while it's in contact" (seed: u32) {
  with_server(plain_factory, () => {
    var rng = random.new(u64(seed))
    var lines = [Line { station: "robot" }, Line { station: "etch" }, Line { station: "wash" }]
    for _ in 0..12 {
      began = checkpoint().at
      were_open = lines.map(line => line.is_open)
      edit line = lines[rng.below(lines.size)]
      match rng.below(8) {
        0 => set_disk_fault(if rng.below(2) == 0 { :full } else { :error })
        1 => set_disk_fault(:ok)
        2 | 3 => line.hang_up()
        else => line.try_report()
      }

      wait(200ms)
      live = live_lines()
      settled = checkpoint().at
      wait(1500ms)
      for id, edit it in lines {
        expect live.has("station {it.station} unknown") != it.is_open
        step = settled - began
        pause = if it.is_open { checkpoint().at - settled } else { 0 }
        it.at_least += pause + if it.is_open and were_open[id] { step } else { 0 }
        it.at_most += pause + if it.is_open or were_open[id] { step } else { 0 }
      }
    }

    for edit line in lines { line.hang_up() }
    wait(2s)
    set_disk_fault(:ok)
    finish_first_shift()
    shift = ask(first_shift)
    expect_whole_shift(shift)
    for line in lines {
      expect line.at_least <= field(shift, "station {line.station}", "busy") <= line.at_most
    }
  })
}

// ## A fault at each write in turn

// This runs many times, each with a different fault inside `simulate`: a crash, a power loss, a
// full disk or a failed sync, at each write and sync in turn.
test "whatever fails while a shift is being finished, its confirmed reports are counted once" {
  with_server(plain_factory, () => {
    move_clock(5h - 4s)
    connect("etch")
    report("etch", "BUSY")
    wait(2s)
    report("etch", "STARVED")
    simulate(() => wait(4s))

    wait(6s)
    lines = ask(first_shift)
    expect_whole_shift(lines)
    expect field(lines, "station etch", "busy") / 1000 == 2
    expect lines.count(line => line.starts_with("bottleneck ")) == 1
  })
}

test "whatever fails while a shift is being finished, its areas are counted once" {
  set_time_limit(120s)
  with_server(furnace_factory, main_in_whole_seconds, () => {
    wait_for("21:59:55")
    connect_all(["robot", "etch"])
    report_at("21:59:56", [("robot", "BUSY"), ("etch", "STARVED")])
    report_at("21:59:58", [("robot", "STARVED")])

    // If a change can't read a row, the store stops that turn of counting, and the next one goes
    // on.
    sim.allow_panics(1)
    simulate(() => wait(4s))

    wait(6s)
    for area in ["transport", "wet"] { expect_area_adds_up(ask("AREA {area} {first_shift}")) }
    expect starting(brief("AREA transport {first_shift}"), "bottleneck ")
      == ["bottleneck 21:59:56 21:59:58 robot idle_caused=2"]
    expect starting(brief("AREA wet {first_shift}"), "held_up_by ") == ["held_up_by robot idle=2"]
  })
}

test "whatever fails while a report is being saved, a confirmed one is kept" {
  with_server(plain_factory, () => {
    began = checkpoint().at
    connect("etch")
    report("etch", "BUSY")
    wait(2s)
    reply = simulate(() => send("etch", "STARVED"))

    scenarios.close("etch")
    connected_for = checkpoint().at - began
    finish_first_shift()
    expect_whole_shift(ask(first_shift))
    if reply == "OK" { expect etch_seconds("busy") >= 2 }
    expect field(ask(first_shift), "station etch", "busy") <= min(connected_for, 30s.ms())
  })
}

// ## Many hang-ups at once

// Restarts with this many more stations and a contact timeout of 600 s, and returns their names.
fn add_stations(count: Size) -> List<Text> {
  names = List.filled_by(count, n => "s{n}")
  stations = names.map(name => Station { name }) + plain_factory.stations
  restart_with(FactoryFile { contact_timeout_seconds: 600, stations })
  names
}

// The stations report BUSY, and hang up `apart` from each other while the disk is full.
fn expect_each_cut_off_at_its_hang_up(count: Size, apart: Duration) {
  names = add_stations(count)
  reported = names.map(name => {
    connect(name)
    began = checkpoint()
    report(name, "BUSY")
    began
  })

  set_disk_fault(:full)
  busy_times = tasks.map_index(count, n => {
    wait(apart * n)
    busy_time = time_since(reported[n])
    scenarios.close(names[n])
    busy_time
  })

  all_unknown = (names + ["stocker", "robot", "etch", "wash"]).map(it => "station {it} unknown")
  for pause in [10ms, 100s] {
    wait(pause)
    expect live_lines() == all_unknown
  }

  set_disk_fault(:ok)
  wait(30s)
  expect live_lines() == all_unknown

  shift = ask("SHIFT")
  for n, name in names {
    expect is_about(field(shift, "station {name}", "busy"), busy_times[n])
  }
}

// Their ends are saved 100 at a time.
test "however many stations a full disk cuts off, each is unknown from its own hang-up" {
  set_time_limit(120s)
  with_server(
    plain_factory,
    () => expect_each_cut_off_at_its_hang_up(each(1, 100, 101, 150, 301), each(50ms, 0s)),
  )
}

test "however many are cut off, in whatever way and on whatever disk, none waits for the rest" (
  seed: u32,
) {
  set_time_limit(120s)
  with_server(plain_factory, () => {
    var rng = random.new(u64(seed))
    names = add_stations(1 + rng.below(60))
    plans = names.map(name => (name, 1s + 1ms * rng.below(1_000), rng.below(2) == 0))
    _ = tasks.map(names, name => connect(name))
    began = checkpoint()
    _ = tasks.map(names, name => report(name, "BUSY"))

    is_failing = rng.below(3) > 0
    set_disk_fault(
      if not is_failing { :slow(300ms) } else if rng.below(2) == 0 { :full } else { :error }
    )
    busy_times = tasks.map(plans, ((name, at, reports_first)) => {
      wait_until(began, at)
      if is_failing and reports_first { expect send(name, "STARVED") == "ERR down" }
      busy_time = time_since(began)
      scenarios.close(name)
      expect busy_time < at + 1s
      busy_time
    })

    wait(10ms)
    expect live_lines().all(line => line.ends_with(" unknown"))
    set_disk_fault(:ok)
    wait(11s)
    shift = ask("SHIFT")
    for n, (name, at, _) in plans {
      expect at - 10ms <= 1ms * field(shift, "station {name}", "busy") <= busy_times[n] + 10ms
    }
  })
}

test "a stream of hang-ups doesn't hold up another station's report" {
  with_server(plain_factory, () => {
    names = add_stations(100)
    _ = tasks.map(names + ["etch"], name => connect(name))
    set_disk_fault(:slow(200ms))
    _ = tasks.map_index(names.size, n => {
      wait(50ms * n)
      scenarios.close(names[n])
      began = checkpoint()
      if n == 10 { report("etch", "BUSY") }
      expect time_since(began) < 1.5s
    })
  })
}
