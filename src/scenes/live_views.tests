// What NOW shows.
import server/scenarios { wait }
import ../main { with_server }
import ./helpers/clients { ask, connect, live_lines, report }
import ./helpers/factories { plain_factory }

with scenarios

test "a planner sees each station's condition, and which has the longest spell" {
  with_server(plain_factory, () => {
    for station in ["robot", "etch", "wash"] { connect(station) }
    report("etch", "BUSY")
    wait(5s)
    report("wash", "BUSY")
    report("robot", "BLOCKED etch")
    report("etch", "BROKEN")
    wait(2s)
    expect live_lines() == [
      "bottleneck etch",
      "station stocker unknown",
      "station robot blocked cause=station:etch",
      "station etch broken spell=7",
      "station wash busy spell=2",
    ]

    report("etch", "STARVED")
    expect live_lines().has("bottleneck wash")
  })
}

test "a circle of blocked stations is shown as gridlock" {
  with_server(plain_factory, () => {
    for station in ["stocker", "robot", "etch"] {
      connect(station)
      report(station, "BLOCKED")
    }

    expect live_lines() == [
      "gridlock robot etch",
      "station stocker blocked cause=gridlock",
      "station robot blocked cause=gridlock",
      "station etch blocked cause=gridlock",
      "station wash unknown",
    ]

    report("robot", "BLOCKED wash")
    expect live_lines().all(line => not line.contains("gridlock"))
  })
}

test "a station that waits at the factory's edge is shown as waiting on the outside" {
  with_server(plain_factory, () => {
    connect("stocker")
    report("stocker", "STARVED")
    expect live_lines().has("station stocker starved cause=outside")
  })
}

test "times are shown by the factory's clocks" {
  with_server(plain_factory, () => {
    expect ask("NOW")[0].cut('.').0 == "now 2027-03-01T17:00:00"
    expect ask("NOW")[0].ends_with("+08:00")
  })
}
