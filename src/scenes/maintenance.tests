// Planned maintenance, in the live views and the shift reports.
import server/scenarios { kill, move_clock, start, wait }
import ../main { main_in_whole_seconds, station_token, with_server }
import ./helpers/answers { expect_whole_shift, field, starting }
import ./helpers/clients { ask, brief, connect, connect_all, hang_up_at, report_at, send }
import ./helpers/clocks { finish_first_shift, first_shift, wait_for }
import ./helpers/factories { example_factory, spare_factory }

with scenarios

fn take_spare_out() {
  expect send("spare", "STATION spare {station_token}\nBROKEN") == "OK\nOK"
  connect_all(["stocker", "robot", "etch", "wash"])
  report_at("17:00:10", [
    ("etch", "BUSY"),
    ("robot", "BLOCKED"),
    ("stocker", "BLOCKED"),
    ("wash", "STARVED"),
  ])
  report_at("17:00:20", [("spare", "MAINTENANCE")])
}

fn spare_maintenance(query: Str) -> Duration {
  1ms * field(ask(query), "station spare", "maintenance")
}

test "the live views pass over a station in maintenance, and its next spell starts afresh" {
  with_server(spare_factory, main_in_whole_seconds, () => {
    take_spare_out()
    wait_for("17:00:30")
    wet: List<Text> = [
      "station etch busy spell=20.000",
      "station spare maintenance",
      "station wash starved cause=station:etch",
    ]
    live = ask("NOW")
    expect live[1..6] == [
      "bottleneck etch",
      "area transport no_bottleneck",
      "area wet bottleneck=etch",
      "station stocker blocked cause=station:etch",
      "station robot blocked cause=station:etch",
    ]
    expect live[6..] == wet
    area = ask("AREA wet NOW")
    expect area[1] == "bottleneck etch" and area[2..] == wet

    report_at("17:00:50", [("spare", "BUSY")])
    wait_for("17:00:55")
    later = ask("NOW")
    expect later.has("station spare busy spell=5.000") and later.has("bottleneck etch")
  })
}

test "a shift's reports have a station's maintenance, through hang-ups, silence and a crash" {
  with_server(spare_factory, main_in_whole_seconds, () => {
    take_spare_out()
    report_at("17:00:50", [("spare", "BUSY")])
    hang_up_at("17:01:00", ["stocker", "robot", "etch", "spare", "wash"])
    for query in ["SHIFT", "AREA wet SHIFT"] {
      expect starting(brief(query), "bottleneck ") == [
        "bottleneck 17:00:00 17:00:20 spare idle_caused=30",
        "bottleneck 17:00:20 17:01:00 etch idle_caused=120",
      ]
      mentions = ask(query).filter(line => line.contains("maintenance"))
      expect mentions.size == 1
      expect mentions[0].starts_with("station spare busy=10.000 broken=20.000 ")
      expect mentions[0].ends_with(" as_bottleneck=20.000 idle_caused=30.000 maintenance=30.000")
    }

    expect starting(ask("AREA wet SHIFT"), "held_up_by ")
      == ["held_up_by etch idle=40.000", "held_up_by spare idle=10.000"]

    // The robot's other exit is out of contact.
    connect_all(["spare", "robot"])
    report_at("17:02:00", [("spare", "MAINTENANCE"), ("robot", "BLOCKED")])
    live = ask("NOW")
    expect live.has("station robot blocked cause=unknown")
      and starting(live, "bottleneck ").is_empty()
    hang_up_at("17:02:10", ["spare", "robot"])
    expect spare_maintenance("SHIFT") == 40s
    expect field(ask("SHIFT"), "other_idle", "unknown") == 10_000

    // The report expires like any other.
    wait_for("17:59:59")
    connect("spare")
    report_at("18:00:00", [("spare", "MAINTENANCE")])
    wait(10m + 1s)
    expect ask("NOW").has("station spare unknown")
    hang_up_at("18:10:02", ["spare"])
    expect spare_maintenance("SHIFT") == 640s

    // Each shift has its own part.
    wait_for("21:59:44")
    connect("spare")
    report_at("21:59:45", [("spare", "MAINTENANCE")])
    hang_up_at("22:00:20", ["spare"])
    wait_for("22:01:00")
    kill()
    start([])
    for query in [first_shift, "AREA wet {first_shift}"] {
      expect starting(ask(query), "station spare ") == [
        "station spare busy=10.000 broken=20.000 starved=0.000 blocked=0.000 unknown=28115.000"
          + " as_bottleneck=20.000 idle_caused=30.000 maintenance=655.000",
      ]
    }

    expect spare_maintenance("SHIFT") == 20s and starting(ask("SHIFT"), "bottleneck ").is_empty()

    move_clock(8h)
    wait(6s)
    expect ask("SHIFT").all(line => not line.contains("maintenance"))
  })
}

test "maintenance goes on for as long as it's repeated" {
  with_server(spare_factory, main_in_whole_seconds, () => {
    connect("spare")
    for at in ["17:00:01", "17:09:01", "17:18:01"] { report_at(at, [("spare", "MAINTENANCE")]) }
    hang_up_at("17:20:01", ["spare"])
    expect spare_maintenance("SHIFT") == 20m
  })
}

test "a station may name a neighbor that's in maintenance, and waits on it once it's back" {
  with_server(spare_factory, main_in_whole_seconds, () => {
    take_spare_out()
    report_at("17:00:30", [("robot", "BLOCKED spare"), ("wash", "STARVED spare")])
    expect ask("NOW").count(line => line.ends_with(" cause=station:etch")) == 3

    report_at("17:00:50", [("spare", "BUSY")])
    expect ask("NOW").count(line => line.ends_with(" cause=station:spare")) == 3
  })
}

test "once a station with no spare is in maintenance, the time that it costs is outside" {
  with_server(example_factory, main_in_whole_seconds, () => {
    stations = ["stocker", "robot", "etch", "wash"]
    connect_all(stations)
    report_at("17:00:10", [
      ("robot", "BROKEN"),
      ("stocker", "BLOCKED"),
      ("etch", "STARVED robot"),
      ("wash", "STARVED"),
    ])
    report_at("17:00:20", [("robot", "MAINTENANCE")])
    hang_up_at("17:00:50", stations)
    finish_first_shift()

    expect_whole_shift(ask(first_shift))
    shift = brief(first_shift)
    expect starting(shift, "bottleneck ") == ["bottleneck 17:00:10 17:00:20 robot idle_caused=30"]
    expect starting(shift, "station robot ") == [
      "station robot busy=0 broken=10 starved=0 blocked=0 unknown=28760"
        + " as_bottleneck=10 idle_caused=30 maintenance=30",
    ]
    expect shift.last() == "other_idle gridlock=0 unknown=0 outside=90 circle=0"

    wet = ask("AREA wet {first_shift}")
    expect starting(wet, "held_up_by ") == ["held_up_by robot idle=20.000"]
    expect wet.last() == "other_idle gridlock=0.000 unknown=0.000 outside=60.000 circle=0.000"
  })
}
