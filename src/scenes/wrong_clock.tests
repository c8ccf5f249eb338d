// The server's time and its warning, when the machine's clock is wrong.
import random
import tasks
import server/scenarios {
  checkpoint, move_clock, power_loss, send_sigterm, set_disk_fault, start, wait,
}
import ../main { restart_with, with_server }
import ./helpers/answers {
  expect_equal_totals, expect_whole_shift, field, in_whole_seconds, shown_time, span_of, spell,
  total_time,
}
import ./helpers/clients { ask, connect, etch_seconds, live_lines, report }
import ./helpers/clocks {
  finish_first_shift, first_shift, is_about, machine_time, time_since, wait_until,
}
import ./helpers/factories { plain_factory }

with scenarios

fn has_warning(live: [Text]) -> Bool { live.any(line => line.starts_with("clock_warning ")) }

// How many times the log has said that the warning begins, and that it ends.
fn logged_warnings(since: scenarios.Checkpoint) -> List<Int> {
  ["begins", "ends"].map(word => since.log_lines().count(it => it.contains("clock warning {word}")))
}

// Wash works for 15 real seconds, and for the last 10 of them etch works and the robot is blocked.
// Returns what NOW says as they all hang up.
fn wash_before_etch() -> List<Text> {
  stations = ["wash", "etch", "robot"]
  for station in stations { connect(station) }
  began = checkpoint()
  report("wash", "BUSY")
  wait_until(began, 5s)
  _ = tasks.all(() => report("etch", "BUSY"), () => report("robot", "BLOCKED"))
  wait_until(began, 15s)
  (live, _) = tasks.all(
    () => ask("NOW"),
    () => {
      wait(5ms)
      for station in stations { scenarios.close(station) }
    },
  )

  expect live.has("bottleneck wash") and live.has("station robot blocked cause=station:wash")
  live
}

// ## A clock that's behind

fn expect_wash_counted_slowly() {
  live = wash_before_etch()
  expect live[1].starts_with("clock_warning machine=2027-03-01T16:00:")
  expect is_about(spell(live, "wash"), 14.85s) and is_about(spell(live, "etch"), 9.9s)

  wait(6s)
  shift = ask("SHIFT")
  for (name, expected) in [("busy", 14.85s), ("as_bottleneck", 14.85s), ("idle_caused", 9.9s)] {
    expect is_about(field(shift, "station wash", name), expected)
  }
}

test "after the clock is set back, the server goes on counting at 99% of real speed" {
  with_server(plain_factory, () => {
    move_clock(-1h)
    expect_wash_counted_slowly()
  })
}

test "if the clock is set back while the server is stopped, its time goes on from where it stopped" {
  with_server(plain_factory, () => {
    wait(each(0s, 4s))
    stopped = machine_time()
    send_sigterm()
    move_clock(-1h)
    began = checkpoint()
    start([])
    expect stopped <= shown_time(ask("NOW")) <= stopped + time_since(began)
    expect_wash_counted_slowly()
  })
}

test "no time is counted twice if the clock is set back" {
  with_server(plain_factory, () => {
    connect("etch")
    report("etch", "BUSY")
    wait(8s)
    report("etch", "STARVED")
    move_clock(-5s)
    report("etch", "BROKEN")
    wait(8s)
    scenarios.close("etch")
    wait(6s)
    finish_first_shift()
    expect_whole_shift(ask(first_shift))
    expect ["busy", "starved", "broken"].map(name => etch_seconds(name)) == [8, 0, 8]
  })
}

test "a shift ends by the server's time, and stays as it was if the clock is set back again" {
  with_server(plain_factory, () => {
    connect("etch")
    move_clock(span_of(ask("SHIFT")).1 - 10s - machine_time())
    began = checkpoint()
    report("etch", "BUSY")
    move_clock(-1h)
    wait_until(began, 20s)
    expect is_about(spell(ask("NOW"), "etch"), 19.8s)

    lines = ask(first_shift)
    expect_whole_shift(lines)
    expect is_about(field(lines, "station etch", "busy"), 10s)
    expect is_about(field(lines, "station etch", "unknown"), 28_790s)

    move_clock(-1h)
    restart_with(plain_factory)
    wait(6s)
    expect ask(first_shift) == lines
  })
}

test "ten seconds are worked off in 1,000, and the warning ends halfway" {
  with_server(plain_factory, () => {
    connect("etch")
    began = checkpoint()
    report("etch", "BUSY")
    move_clock(-10s)
    for (elapsed, ahead, logged) in [(400s, 6s, [1, 0]), (600s, 4s, [1, 1]), (1_100s, 0s, [1, 1])] {
      while time_since(began) < elapsed - 25s {
        wait(20s)
        report("etch", "BUSY")
      }

      wait_until(began, elapsed)
      machine = machine_time()
      live = ask("NOW")
      expect is_about((shown_time(live) - machine).ms(), ahead)
      expect is_about(spell(live, "etch"), elapsed - 10s + ahead)
      expect has_warning(live) == (ahead == 6s) and logged_warnings(began) == logged
      report("etch", "BUSY")
    }
  })
}

// ## A clock that's ahead

test "the server jumps to a clock that's up to a day ahead, and the gap is unknown" {
  with_server(plain_factory, () => {
    (jump, expected) = each((23h, "now 2027-03-02T16:00:00"), (24h, "now 2027-03-02T17:00:00"))
    move_clock(jump)
    expect in_whole_seconds(ask("NOW")[0]) == expected
    expect not has_warning(ask("NOW"))

    wait(6s)
    for moment in ["01T17", "02T01", "02T09"] {
      lines = ask("SHIFT 2027-03-{moment}:00:00+08:00")
      expect_whole_shift(lines)
      expect lines.count(line => line.contains(" unknown=28800.000 ")) == 4
    }
  })
}

test "a clock that's over a day ahead is ignored until a restart, and then the gap is unknown" {
  with_server(plain_factory, () => {
    move_clock(25h)
    wait(1m)
    expect in_whole_seconds(ask("NOW")[0]) == "now 2027-03-01T17:01:00"
    expect live_lines()[0] == "clock_warning machine=2027-03-02T18:01:00"

    restart_with(plain_factory)
    expect in_whole_seconds(ask("NOW")[0]) == "now 2027-03-02T18:01:00"
    expect not has_warning(ask("NOW"))
    wait(6s)
    for query in [first_shift, "SHIFT 2027-03-02T09:00:00+08:00", "SHIFT"] {
      lines = ask(query)
      expect 4h.ms() < total_time(lines, "etch") == field(lines, "station etch", "unknown")
    }
  })
}

test "a clock that was briefly a year ahead leaves no trace, even after a restart" {
  with_server(plain_factory, () => {
    connect("etch")
    began = checkpoint()
    report("etch", "BUSY")
    move_clock(24h * 365)
    wait_until(began, 10s)
    live = ask("NOW")
    expect in_whole_seconds(live[0]) == "now 2027-03-01T17:00:10"
    expect in_whole_seconds(live[1]) == "clock_warning machine=2028-02-29T17:00:10"
    expect is_about(spell(live, "etch"), 10s)
    expect ask(first_shift)[0].contains(" counted_until=")

    move_clock(-24h * 365)
    expect not has_warning(ask("NOW"))
    scenarios.close("etch")
    restart_with(plain_factory)
    restarted = wash_before_etch()
    expect is_about(spell(restarted, "wash"), 15s) and is_about(spell(restarted, "etch"), 10s)
  })
}

// ## Either way

test "each warning is logged in time, even with no clients and a disk that has stalled" {
  with_server(plain_factory, () => {
    began = checkpoint()
    set_disk_fault(each(:ok, :full, :slow(45s)))
    for done, error in [-1h, 25h] {
      move_clock(error)
      wait(10s)
      expect logged_warnings(began) == [done + 1, done]
      move_clock(-error)
      wait(10s)
      expect logged_warnings(began) == [done + 1, done + 1]
    }
  })
}

test "the server goes on when the clock is decades behind, or centuries ahead" {
  with_server(plain_factory, () => {
    move_clock(24h * 365 * each(-57, 230))
    expect has_warning(wash_before_etch())
  })
}

// An error either way, or none. Each is well clear of the limits of 5 s, 30 s and 24 hours.
fn draw_clock_error(edit rng: random.Rng, largest: Duration) -> Duration {
  errors = [0s, 50ms, 3s, 8s, 1h, 23h, 25h, largest]
  errors[rng.below(errors.size)] * if rng.below(2) == 0 { 1 } else { -1 }
}

test "whatever the clock does, the server's time moves on, and the spells with it" (seed: u32) {
  with_server(plain_factory, () => {
    var rng = random.new(u64(seed))
    for station in ["wash", "etch"] { connect(station) }
    for _ in 0..8 {
      for station in ["wash", "etch"] { report(station, "BUSY") }
      began = checkpoint()
      before = ask("NOW")
      error = draw_clock_error(edit rng, 24h * 365)
      move_clock(shown_time(before) + error - Moment.from_ms(began.at))
      pause = 1s + 1ms * rng.below(10_000)
      wait_until(began, pause)

      after = ask("NOW")
      passed = shown_time(after) - shown_time(before)
      expected = if error > 24h { pause } else { pause + max(error, -pause / 100) }
      expect is_about(passed.ms(), expected)
      expect has_warning(after) == (error < -5s or error > 24h)
      if passed > 30s {
        expect after.count(line => line.ends_with(" unknown")) == 4
      } else {
        expect after.has("bottleneck wash")
        expect spell(after, "wash") == spell(before, "wash") + passed.ms()
      }
    }
  })
}

test "whatever the clock does between restarts, shifts finish, add up and stay so" (seed: u32) {
  with_server(plain_factory, () => {
    var rng = random.new(u64(seed))
    var finished = Map<Text, List<Text>>()
    move_clock(5h - 3s)
    for _ in 0..4 {
      connect("etch")
      report("etch", "BUSY")
      move_clock(draw_clock_error(edit rng, 50h))
      wait(10s)
      running = ask("SHIFT")
      expect_equal_totals(running)
      expect ask(first_shift)[0].ends_with(" finished")
      for query in [first_shift, "SHIFT {span_of(running).0 - 1ms}"] {
        expect_whole_shift(finished.get_or_insert(query, ask(query)))
      }

      scenarios.close("etch")
      if rng.below(2) == 0 {
        if rng.below(2) == 0 { power_loss() } else { send_sigterm() }
        move_clock(draw_clock_error(edit rng, 50h))
        start([])
      }
    }

    for query, lines in finished { expect ask(query) == lines }
  })
}
