// What SHIFT says, and which shift it's about.
import random
import tasks
import server/scenarios { checkpoint, move_clock, wait, write_bytes }
import ../main { main_that_compacts, planner_token, restart_with, with_server }
import ./helpers/answers {
  expect_area_adds_up, expect_equal_totals, expect_whole_shift, in_whole_seconds, span_of, starting,
  total_time,
}
import ./helpers/clients { ask, connect, connect_all, etch_seconds, report, send }
import ./helpers/clocks { finish_first_shift, first_shift }
import ./helpers/factories { FactoryFile, furnace_factory, plain_factory }

with scenarios

test "a finished shift has its bottlenecks, its gridlocks and each station's times" {
  with_server(plain_factory, () => {
    for station in ["robot", "etch"] { connect(station) }
    report("etch", "BUSY")
    report("robot", "BLOCKED etch")
    wait(10s)
    report("etch", "BROKEN")
    wait(4s)
    report("etch", "BLOCKED")
    wait(2s)
    report("etch", "STARVED")
    wait(1s)
    scenarios.close("etch")
    wait(3s)
    scenarios.close("robot")
    finish_first_shift()

    lines = ask(first_shift)
    expect_whole_shift(lines)
    expect lines.map(line => in_whole_seconds(line)) == [
      "shift 2027-03-01T14:00:00 2027-03-01T22:00:00 finished",
      "no_bottleneck 2027-03-01T14:00:00 2027-03-01T17:00:00",
      "bottleneck 2027-03-01T17:00:00 2027-03-01T17:00:14 etch idle_caused=14",
      "no_bottleneck 2027-03-01T17:00:14 2027-03-01T22:00:00",
      "gridlock 2027-03-01T17:00:14 2027-03-01T17:00:16 robot etch",
      "station stocker busy=0 broken=0 starved=0 blocked=0 unknown=28800 as_bottleneck=0 idle_caused=0",
      "station robot busy=0 broken=0 starved=0 blocked=20 unknown=28779 as_bottleneck=0 idle_caused=0",
      "station etch busy=10 broken=4 starved=1 blocked=2 unknown=28782 as_bottleneck=14 idle_caused=14",
      "station wash busy=0 broken=0 starved=0 blocked=0 unknown=28800 as_bottleneck=0 idle_caused=0",
      "other_idle gridlock=4 unknown=3 outside=0 circle=2",
    ]
  })
}

test "a planner's reports add up while several stations are reporting at once" {
  with_server(plain_factory, () => {
    stations = ["stocker", "robot", "etch", "wash"]
    for station in stations { connect(station) }
    simulate(only: [], () => {
      _ = tasks.map(stations[..] + ["planner"], client => {
        for line in ["BUSY", "BLOCKED", "BROKEN", "STARVED"] {
          if client == "planner" { expect_equal_totals(ask("SHIFT")) } else { report(client, line) }
          wait(2s)
        }
      })
    })

    finish_first_shift()
    expect_whole_shift(ask(first_shift))
    expect ["busy", "blocked", "broken"].map(name => etch_seconds(name)) == [2, 2, 2]
  })
}

// ## Finding a shift

test "a shift is found by any moment in it, and the running one says how far it's counted" {
  with_server(plain_factory, () => {
    finish_first_shift()
    expect ask("SHIFT 2027-03-01T06:00:00Z") == ask("SHIFT 2027-03-01T21:59:59.999+08:00")
    for query in ["SHIFT", "SHIFT 2027-03-01T22:00:00+08:00"] {
      expect ask(query)[0].starts_with(
        "shift 2027-03-01T22:00:00.000+08:00 2027-03-02T06:00:00.000+08:00 counted_until=2027-03-01T22:00:05."
      )
    }

    for moment in ["2027-03-01T05:59:59Z", "2027-03-02T06:00:00+08:00", "0000-01-01T00:00:00Z"] {
      expect send(moment, "PLANNER {planner_token}\nSHIFT {moment}") == "OK\nERR no_such_shift"
    }

    expect send("other", "PLANNER {planner_token}\nSHIFT yesterday") == "OK\nERR bad_time"
  })
}

test "a shift that has begun is found before any of it has been counted" {
  with_server(plain_factory, () => {
    move_clock(5h + 1s)
    lines = ask("SHIFT 2027-03-01T22:00:00+08:00")
    expect in_whole_seconds(lines[0])
      == "shift 2027-03-01T22:00:00 2027-03-02T06:00:00 counted_until=2027-03-01T22:00:00"
    expect lines.size == 6 and total_time(lines, "etch") == 0

    for moment in ["2027-03-01T05:59:59Z", "2027-03-02T06:00:00+08:00", "9999-12-31T23:59:59Z"] {
      expect send(moment, "PLANNER {planner_token}\nSHIFT {moment}") == "OK\nERR no_such_shift"
    }
  })
}

test "every moment so far is in a shift, whose start and end don't depend on when it's asked for" (
  minutes: u16,
  seed: u32,
) {
  with_server(plain_factory, () => {
    var rng = random.new(u64(seed))
    began = checkpoint().at
    if rng.below(2) == 0 {
      restart_with(FactoryFile { ..plain_factory, shift_changes: ["07:00", "19:00"] })
    }

    // The server follows a jump of a day at most, so it's shown this one in three parts.
    jump = 1m * (minutes % 3_000) + 5h * rng.below(2)
    for _ in 0..3 {
      _ = ask("NOW")
      move_clock(jump / 3)
    }

    now = checkpoint().at
    moments = [now, began + rng.below(now - began + 1)].map(ms => Moment.from_ms(ms))
    spans = moments.map(moment => span_of(ask("SHIFT {moment}")))
    for at, (from, to) in spans { expect from <= moments[at] < to }

    wait(6s)
    expect moments.map(moment => span_of(ask("SHIFT {moment}"))) == spans
  })
}

// ## Reports of several pages

test "a report with several pages of gridlocks lists each once" {
  with_server(plain_factory, () => {
    for station in ["robot", "etch"] { connect(station) }
    report("robot", "BLOCKED")
    for _ in 0..40 {
      report("etch", "BLOCKED")
      report("etch", "BUSY")
    }

    finish_first_shift()
    lines = ask(first_shift)
    expect_whole_shift(lines)
    expect lines.count(line => line.starts_with("gridlock ")) == 40
    expect lines.count(line => line.starts_with("bottleneck ")) == 40
    expect ask("SHIFT").count(line => line.contains("bottleneck ") or line.starts_with("gridlock "))
      == 1
  })
}

test "a report with several pages of bottlenecks lists each once" {
  with_server(plain_factory, () => {
    connect("etch")
    for _ in 0..520 {
      report("etch", "BUSY")
      report("etch", "STARVED")
    }

    finish_first_shift()
    lines = ask(first_shift)
    expect_whole_shift(lines)
    expect lines.count(line => line.starts_with("bottleneck ")) == 520
  })
}

// Like `ask`, but it reads nothing until after the pause. The server waits once 64 KB is unread.
fn ask_slowly(query: Str, pause: fn()) -> List<Text> {
  expect send("slow", "PLANNER {planner_token}") == "OK"
  expect write_bytes("slow", "{query}\n", 0s).bytes().is_empty()
  pause()
  lines = write_bytes("slow", "", 10s).bytes().utf8_lossy().lines().map(line => Text(line))
  scenarios.close("slow")
  expect lines.last() == "OK"
  copy lines[..lines.size - 1]
}

test "a planner that pauses in a long report gets all of it" {
  with_server(plain_factory, main_that_compacts, () => {
    connect("etch")
    for _ in 0..520 {
      report("etch", "BUSY")
      report("etch", "STARVED")
    }

    finish_first_shift()
    expect ask_slowly(first_shift, () => wait(50s)) == ask(first_shift)
  })
}

test "a report is as of when it was asked for, whatever happens while it's being read" {
  with_server(plain_factory, main_that_compacts, () => {
    for station in ["robot", "etch"] { connect(station) }
    for _ in 0..400 {
      for line in ["BUSY", "BLOCKED"] { report("etch", line) }
      report("robot", "BLOCKED")
    }

    // This leaves a period, and perhaps a gridlock, going on when the report is asked for.
    last_line = each("BUSY", "BLOCKED")
    report("etch", last_line)
    wait(1s)
    heading = ask("SHIFT")[0]
    expect scenarios.becomes_true(6s, () => ask("SHIFT")[0] != heading)

    expected = ask("SHIFT")
    expect expected == ask_slowly("SHIFT", () => {
      match each(0..3) {
        0 => report("etch", last_line)
        1 => for line in ["STARVED", "BLOCKED", "BUSY"] { report("etch", line) }
        else => move_clock(5h)
      }

      wait(50s)
    })
  })
}

test "an area's report of several pages is as of when it was asked for, and lists each line once" {
  with_server(furnace_factory, main_that_compacts, () => {
    finish_first_shift()
    connect_all(["robot", "etch"])
    report("robot", "BLOCKED etch")
    for _ in 0..520 {
      for line in ["BLOCKED", "BUSY"] { report("etch", line) }
    }

    heading = ask("SHIFT")[0]
    expect scenarios.becomes_true(6s, () => ask("SHIFT")[0] != heading)
    expected = ask("AREA wet SHIFT")
    expect_area_adds_up(expected)
    expect starting(expected, "bottleneck ").size == 520
      and starting(expected, "gridlock ").size == 520
    expect expected == ask_slowly("AREA wet SHIFT", () => {
      match each(0..3) {
        0 => {}
        1 => for line in ["STARVED", "BLOCKED", "BUSY"] { report("etch", line) }
        else => move_clock(8h)
      }

      wait(50s)
    })
  })
}
