// Starting again with a factory file that has been changed.
import random
import server/scenarios { kill, move_clock, power_loss, send_sigterm, start, wait }
import ../main { main_in_whole_seconds, restart_with, station_token, with_server, write_factory }
import ./helpers/answers {
  expect_area_adds_up, expect_whole_shift, field, in_whole_seconds, shown_time, span_of, starting,
  stations_in,
}
import ./helpers/clients {
  ask, brief, connect, connect_all, hang_up_at, refusal, report, report_at, send,
}
import ./helpers/clocks { finish_first_shift, first_shift, on_first_day, set_clock, wait_for }
import ./helpers/factories { example_factory, FactoryFile, furnace_factory, plain_factory, Station }
import ./helpers/furnace {
  first_area_reports, lock_robot_and_etch, play_breakdown, play_change_of_shift, play_gridlock,
}

with scenarios

// ## Stations

test "stations keep their times when others are added, removed or moved in mid-shift" {
  with_server(plain_factory, () => {
    for station in ["etch", "wash"] { connect(station) }
    report("wash", "BROKEN")
    report("etch", "BUSY")
    wait(3s)
    restart_with(FactoryFile {
      stations: [Station { name: "etch", exits: ["oven"] }, Station { name: "oven" }],
    })

    expect send("washer", "STATION wash {station_token}") == "ERR no_such_station"
    expect send("etcher", "STATION etch {station_token}") == "OK"
    connect("oven")
    report("oven", "BUSY")
    report("etcher", "BLOCKED oven")
    wait(2s)
    for connection in ["etcher", "oven"] { scenarios.close(connection) }
    finish_first_shift()

    lines = ask(first_shift)
    expect_whole_shift(lines)
    expect lines.filter(it => it.starts_with("station ")).map(it => in_whole_seconds(it)) == [
      "station etch busy=3 broken=0 starved=0 blocked=2 unknown=28794 as_bottleneck=0 idle_caused=0",
      "station oven busy=2 broken=0 starved=0 blocked=0 unknown=28797 as_bottleneck=2 idle_caused=2",
      "station stocker busy=0 broken=0 starved=0 blocked=0 unknown=28800 as_bottleneck=0 idle_caused=0",
      "station robot busy=0 broken=0 starved=0 blocked=0 unknown=28800 as_bottleneck=0 idle_caused=0",
      "station wash busy=0 broken=3 starved=0 blocked=0 unknown=28796 as_bottleneck=3 idle_caused=0",
    ]
    expect ask("SHIFT").count(line => line.starts_with("station ")) == 2
  })
}

test "a gridlock keeps its stations' names when they're moved or removed in mid-shift" {
  with_server(plain_factory, () => {
    for station in ["robot", "etch"] {
      connect(station)
      report(station, "BLOCKED")
    }

    wait(1s)
    restart_with(FactoryFile {
      stations: [
        Station { name: "oven", exits: ["etch"] },
        Station { name: "etch", exits: ["oven"] },
      ],
    })

    for station in ["oven", "etch"] {
      expect send("new-{station}", "STATION {station} {station_token}\nBLOCKED") == "OK\nOK"
    }

    wait(6s)
    gridlocks = ask("SHIFT").filter(line => line.starts_with("gridlock "))
    expect gridlocks.map(line => line.words().list()[3..].join(" ")) == ["robot etch", "oven etch"]
  })
}

// ## Areas

test "a move shows live at once and in reports from the next shift, and a new station joins at once" {
  with_server(furnace_factory, main_in_whole_seconds, () => {
    play_breakdown()
    play_gridlock()
    play_change_of_shift()
    finished = first_area_reports()

    wait_for("22:01:00")
    kill()
    var changed = copy furnace_factory
    changed.stations[3] = Station { name: "wash", area: "clean" }
    changed.stations[4] = Station { name: "oven", area: "bake" }  // in place of the furnace
    write_factory(changed)
    start([])
    connect_all(["wash", "oven"])
    report_at("22:02:00", [("wash", "BUSY"), ("oven", "BUSY")])
    expect starting(ask("NOW"), "area ") == [
      "area transport no_bottleneck",
      "area wet no_bottleneck",
      "area clean bottleneck=wash",
      "area bake bottleneck=oven",
    ]

    hang_up_at("22:02:10", ["wash", "oven"])
    for name in ["busy", "as_bottleneck"] {
      expect field(ask("AREA wet SHIFT"), "station wash", name) == 30_000
    }

    expect field(ask("AREA diffusion SHIFT"), "station furnace", "busy") == 20_000
    expect brief("AREA bake SHIFT")[..2]
      == ["no_bottleneck 22:00:00 22:02:00", "bottleneck 22:02:00 22:02:10 oven idle_caused=0"]
    for query in ["AREA clean SHIFT", "AREA diffusion NOW", "AREA bake {first_shift}"] {
      expect refusal(query) == "no_such_area"
    }

    move_clock(8h)
    wait(6s)
    expect stations_in(ask("AREA clean SHIFT")) == ["wash"]
    expect stations_in(ask("AREA wet SHIFT")) == ["etch"]
    expect refusal("AREA diffusion SHIFT") == "no_such_area"
    expect first_area_reports() == finished
  })
}

test "after a stop across a change of shift, a new name is in both shifts and a move in the second" {
  with_server(example_factory, main_in_whole_seconds, () => {
    wait_for("21:59:39")
    connect("wash")
    report_at("21:59:40", [("wash", "BUSY")])
    wait_for("21:59:50")
    send_sigterm()

    var changed = copy example_factory
    changed.stations[0] = Station { name: "store", exits: ["robot"] }  // in place of the stocker
    changed.stations[3] = Station { name: "wash", area: "clean" }
    write_factory(changed)
    wait_for("22:00:10")
    start([])
    wait(6s)

    finished = ask(first_shift)
    expect_whole_shift(finished)
    expect stations_in(finished) == ["store", "robot", "etch", "wash", "stocker"]
    for name in ["store", "stocker"] {
      expect field(finished, "station {name}", "unknown") == 8h.ms()
    }

    wet = ask("AREA wet {first_shift}")
    expect stations_in(wet) == ["etch", "wash"] and field(wet, "station wash", "busy") == 10_000
    expect refusal("AREA clean {first_shift}") == "no_such_area"

    expect stations_in(ask("SHIFT")) == ["store", "robot", "etch", "wash"]
    expect stations_in(ask("AREA wet SHIFT")) == ["etch"]
    expect stations_in(ask("AREA clean SHIFT")) == ["wash"]
  })
}

test "a finished shift's area reports stay the same, whatever is done to the file" {
  with_server(furnace_factory, main_in_whole_seconds, () => {
    play_breakdown()
    play_gridlock()
    finish_first_shift()
    finished = first_area_reports()
    for file in [
      plain_factory,
      FactoryFile { ..furnace_factory, shift_changes: ["07:00", "19:00"] },
      FactoryFile { ..furnace_factory, time_zone: "Asia/Tokyo" },
    ] {
      restart_with(file)
      expect first_area_reports() == finished
    }

    for query in [first_shift, "AREA wet SHIFT"] { expect ask(query)[0].contains("+09:00") }
  })
}

test "an area keeps its gridlocks and who held it up, when stations are reordered or removed" {
  with_server(furnace_factory, main_in_whole_seconds, () => {
    play_breakdown()
    lock_robot_and_etch()
    hang_up_at("17:01:10", ["robot", "etch", "wash", "furnace"])
    restart_with(FactoryFile {
      stations: [
        Station { name: "etch", area: "diffusion" },
        Station { name: "furnace", area: "wet" },
      ],
    })

    wet = brief("AREA wet SHIFT")
    expect stations_in(wet) == ["etch", "wash"]
    expect starting(wet, "held_up_by ") == ["held_up_by etch idle=20", "held_up_by robot idle=20"]
    for area in ["transport", "wet"] {
      expect starting(brief("AREA {area} SHIFT"), "gridlock ")
        == ["gridlock 17:01:00 17:01:10 robot etch"]
    }

    expect starting(ask("AREA diffusion SHIFT"), "gridlock ").is_empty()
  })
}

// A factory of these stations and areas, in which each station passes boxes to the next.
fn ring_factory(entries: [(Text, Text?)]) -> FactoryFile {
  stations = List.filled_by(entries.size, at => {
    (name, area) = entries[at]
    Station { name, exits: [entries[(at + 1) % entries.size].0], area: some(area) }
  })

  FactoryFile { ..example_factory, stations }
}

test "however the file changes in a shift, each area keeps its stations and adds up" (seed: u32) {
  with_server(plain_factory, () => {
    var rng = random.new(u64(seed))
    var entered_with = Map<Text, Text?>()
    choices: [Text?] = [none, "wet", "wet", "dry"]
    for round in 0..4 {
      var names: List<Text> = ["a", "b", "c", "d", "e"]
      rng.shuffle(edit names)
      names.truncate(2 + rng.below(3))
      entries = names.map(name => (name, choices[rng.below(choices.size)]))
      restart_with(ring_factory(entries))
      for (name, area) in entries {
        _ = entered_with.get_or_insert(name, area)
        connect(name)
      }

      for _ in 0..10 {
        report(names[rng.below(names.size)], ["BUSY", "BROKEN", "STARVED", "BLOCKED"][rng.below(4)])
      }

      for name in names { scenarios.close(name) }
      if round == 3 { finish_first_shift() }
      for area in ["wet", "dry"] {
        members = entered_with.keys().filter(name => entered_with[name] == area).sorted()
        if members.is_empty() {
          expect refusal("AREA {area} {first_shift}") == "no_such_area"
        } else {
          lines = ask("AREA {area} {first_shift}")
          expect stations_in(lines).sorted() == members
          expect_area_adds_up(lines)
        }
      }
    }
  })
}

// ## The schedule

test "a new schedule begins when the running shift ends" {
  with_server(plain_factory, () => {
    restart_with(FactoryFile { ..plain_factory, shift_changes: ["07:00", "19:00"] })
    finish_first_shift()
    expect_whole_shift(ask(first_shift))
    expect in_whole_seconds(ask("SHIFT")[0])
      .starts_with("shift 2027-03-01T22:00:00 2027-03-02T07:00:00")
  })
}

// The local start and end of the shift that includes a time of day on 1 March.
fn hours_of_shift(time_of_day: Str) -> Text {
  words = ask("SHIFT {on_first_day(time_of_day)}")[0].words().map(word => Text(word))
  "{words[1][11..16]} to {words[2][11..16]}"
}

test "a shift that has just begun keeps its end, and a new schedule applies after it" {
  with_server(example_factory, autostart: false, () => {
    set_clock("13:59:57")
    start([])
    connect("etch")
    report_at("13:59:58", [("etch", "BUSY")])
    report_at("14:00:01", [("etch", "BROKEN")])
    if each(false, true) { kill() } else { send_sigterm() }
    write_factory(FactoryFile { ..example_factory, shift_changes: ["02:00", "14:00"] })
    start([])
    expect hours_of_shift("14:00:01") == "14:00 to 22:00"

    wait_for("22:00:06")
    expect hours_of_shift("14:00:01") == "14:00 to 22:00"
    expect hours_of_shift("22:00:00") == "22:00 to 02:00"
  })
}

test "a shift that begins while the server is stopped follows the new schedule" {
  with_server(example_factory, autostart: false, () => {
    set_clock("13:59:57")
    start([])
    connect("etch")
    report_at("13:59:58", [("etch", "BUSY")])
    wait_for("13:59:59")
    send_sigterm()
    write_factory(FactoryFile { ..example_factory, shift_changes: ["02:00", "14:00"] })
    wait_for("14:00:02")
    start([])
    expect hours_of_shift("14:00:01") == "14:00 to 02:00"
  })
}

fn draw_schedule(edit rng: random.Rng) -> FactoryFile {
  shift_changes = List.filled_by(1 + rng.below(5), _ => "{rng.below(24).zero_pad(2)}:00")
  zones = ["Asia/Taipei", "Asia/Kolkata", "America/New_York"]
  FactoryFile { ..example_factory, shift_changes, time_zone: zones[rng.below(zones.size)] }
}

test "however the schedule is changed, no start moves a shift that had begun by the last save" (
  seed: u32,
) {
  set_time_limit(120s)
  with_server(example_factory, main_in_whole_seconds, () => {
    var rng = random.new(u64(seed))
    var spans = Map<Moment, (Moment, Moment)>()
    for _ in 0..4 {
      // The time goes on to the very end of a shift, or through several that aren't counted yet.
      began = shown_time(ask("NOW"))
      to_end = span_of(ask("SHIFT {began}")).1 - began
      move_clock(min(if rng.below(2) == 0 { to_end } else { 1m * rng.below(1_380) }, 23h))
      now = shown_time(ask("NOW"))
      connect("etch")
      for moment in [began + (now - began) / 2, now] {
        spans[moment] = span_of(ask("SHIFT {moment}"))
      }

      match rng.below(3) {
        0 => kill()
        1 => power_loss()
        else => send_sigterm()
      }

      scenarios.close("etch")
      write_factory(draw_schedule(edit rng))
      move_clock(1h * rng.below(3))
      start([])
      for moment, span in spans { expect span_of(ask("SHIFT {moment}")) == span }
    }
  })
}
