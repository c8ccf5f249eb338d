// The areas' live views and shift reports.
import tasks
import server/scenarios { move_clock, wait }
import ../main { main_in_whole_seconds, planner_token, restart_with, with_server }
import ./helpers/answers { expect_area_adds_up, field, starting }
import ./helpers/clients { ask, brief, connect_all, live_lines, report, send }
import ./helpers/clocks { finish_first_shift, first_shift, wait_for }
import ./helpers/factories { furnace_factory }
import ./helpers/furnace {
  break_etch_beside_furnace, lock_robot_and_etch, play_breakdown, play_change_of_shift,
  play_gridlock,
}

with scenarios

// ## Live views

test "NOW names each area's bottleneck, and an area's live view has just its own stations" {
  with_server(furnace_factory, main_in_whole_seconds, () => {
    break_etch_beside_furnace()
    wait_for("17:00:20")
    expect ask("AREA wet NOW") == [
      "now 2027-03-01T17:00:20.000+08:00",
      "bottleneck etch",
      "station etch broken spell=10.000",
      "station wash starved cause=station:etch",
    ]
    expect ask("AREA transport NOW")[1..] == ["station robot blocked cause=station:etch"]
    expect live_lines() == [
      "bottleneck furnace",
      "area transport no_bottleneck",
      "area wet bottleneck=etch",
      "area diffusion bottleneck=furnace",
      "station stocker blocked cause=station:etch",
      "station robot blocked cause=station:etch",
      "station etch broken spell=10",
      "station wash starved cause=station:etch",
      "station furnace busy spell=20",
    ]
  })
}

test "a gridlock is shown whole in the live view of each area that it reaches" {
  with_server(furnace_factory, main_in_whole_seconds, () => {
    lock_robot_and_etch()
    for area in ["wet", "transport"] { expect ask("AREA {area} NOW")[1] == "gridlock robot etch" }
    expect ask("AREA diffusion NOW")[1..] == ["station furnace starved cause=outside"]
    expect live_lines()[2..4] == ["area diffusion no_bottleneck", "gridlock robot etch"]
  })
}

test "an area's live view has the clock warning" {
  with_server(furnace_factory, main_in_whole_seconds, () => {
    move_clock(-1h)
    expect ask("AREA wet NOW")[1].starts_with("clock_warning machine=2027-03-01T16:00:")
  })
}

test "an area can be called after its main tool" {
  with_server(furnace_factory, main_in_whole_seconds, () => {
    var renamed = copy furnace_factory
    for edit station in renamed.stations {
      if station.area == "wet" { station.area = "etch" }
    }

    restart_with(renamed)
    expect ask("AREA etch NOW")[1..] == ["station etch unknown", "station wash unknown"]
  })
}

// ## Shift reports

test "an area's report has its own bottlenecks, and the stations that held it up" {
  with_server(furnace_factory, main_in_whole_seconds, () => {
    play_breakdown()
    expect ask("AREA wet SHIFT")[0] == ask("SHIFT")[0]
    running = brief("AREA wet SHIFT")
    finish_first_shift()
    finished = brief("AREA wet {first_shift}")
    expect running[..4] == finished[..4] and running[7..] == finished[7..]
    expect finished == [
      "no_bottleneck 14:00:00 17:00:10",
      "bottleneck 17:00:10 17:00:30 etch idle_caused=60",
      "no_bottleneck 17:00:30 17:00:35",
      "bottleneck 17:00:35 17:00:45 wash idle_caused=0",
      "no_bottleneck 17:00:45 22:00:00",
      "station etch busy=0 broken=20 starved=15 blocked=0 unknown=28765 as_bottleneck=20 idle_caused=60",
      "station wash busy=10 broken=0 starved=25 blocked=0 unknown=28765 as_bottleneck=10 idle_caused=0",
      "held_up_by robot idle=20",
      "held_up_by etch idle=20",
      "other_idle gridlock=0 unknown=0 outside=0 circle=0",
    ]
    expect brief("AREA transport {first_shift}") == [
      "no_bottleneck 14:00:00 17:00:30",
      "bottleneck 17:00:30 17:00:45 robot idle_caused=35",
      "no_bottleneck 17:00:45 22:00:00",
      "station robot busy=15 broken=0 starved=0 blocked=20 unknown=28765 as_bottleneck=15 idle_caused=35",
      "held_up_by etch idle=20",
      "other_idle gridlock=0 unknown=0 outside=0 circle=0",
    ]

    plain = ask(first_shift)
    expect starting(plain, "bottleneck ").map(line => line.words().list()[3]) == ["furnace"]
    expect field(plain, "station etch", "as_bottleneck") == 0
  })
}

test "a gridlock is listed whole in the report of each area that it reaches" {
  with_server(furnace_factory, main_in_whole_seconds, () => {
    play_breakdown()
    play_gridlock()
    for area in ["wet", "transport"] {
      lines = brief("AREA {area} SHIFT")
      expect starting(lines, "gridlock ") == ["gridlock 17:01:00 17:01:10 robot etch"]
      expect lines.last() == "other_idle gridlock=10 unknown=0 outside=0 circle=0"
    }

    expect starting(brief("AREA wet SHIFT"), "held_up_by ")
      == ["held_up_by etch idle=25", "held_up_by robot idle=20"]

    diffusion = brief("AREA diffusion SHIFT")
    expect starting(diffusion, "gridlock ").is_empty()
      and starting(diffusion, "held_up_by ").is_empty()
    expect diffusion.last() == "other_idle gridlock=0 unknown=0 outside=15 circle=0"
  })
}

test "an area's period that spans a change of shift is listed in both, each with its own part" {
  with_server(furnace_factory, main_in_whole_seconds, () => {
    play_breakdown()
    play_gridlock()
    play_change_of_shift()
    expect ask("AREA wet {first_shift}")[0].ends_with(" finished")
    expect brief("AREA wet {first_shift}").last_where(line => line.contains("bottleneck "))
      == "bottleneck 21:59:50 22:00:00 wash idle_caused=0"

    running = brief("AREA wet SHIFT")
    expect running[0] == "bottleneck 22:00:00 22:00:20 wash idle_caused=0"
    expect starting(running, "held_up_by ").is_empty()
  })
}

test "an area's report has only zeros for a shift that the counting hasn't reached" {
  with_server(furnace_factory, main_in_whole_seconds, () => {
    play_breakdown()
    move_clock(5h)
    expect brief("AREA transport SHIFT 2027-03-01T22:00:00+08:00") == [
      "station robot busy=0 broken=0 starved=0 blocked=0 unknown=0 as_bottleneck=0 idle_caused=0",
      "other_idle gridlock=0 unknown=0 outside=0 circle=0",
    ]
  })
}

test "the areas' reports add up while their planners and stations are all at work" {
  with_server(furnace_factory, main_in_whole_seconds, () => {
    stations = ["robot", "etch", "wash"]
    connect_all(stations)
    simulate(only: [], () => {
      _ = tasks.map(stations[..] + ["wet", "transport"], client => {
        for line in ["BUSY", "BLOCKED", "BROKEN", "STARVED"] {
          if stations.has(client) {
            report(client, line)
          } else {
            reply = send(client, "PLANNER {planner_token}\nAREA {client} SHIFT")
            expect_area_adds_up(reply.lines()[1..].map(it => Text(it)))
            scenarios.close(client)
          }

          wait(2s)
        }
      })
    })
  })
}
