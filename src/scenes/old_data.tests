// Data that older versions of the server wrote still opens, and gives the reports that it gave
// then.
import server/scenarios { move_clock, start, wait }
import ../main { main_in_whole_seconds, with_server }
import ./helpers/answers { field, stations_in }
import ./helpers/clients { ask, connect, hang_up_at, refusal, report_at }
import ./helpers/clocks { first_shift }
import ./helpers/factories { furnace_factory, spare_factory }
import ./helpers/furnace { first_area_reports }

with scenarios

// Fills the data folder, and goes on to 22:02, which is just after it was last written.
fn restore(files: [(Str, [u8])]) {
  for (name, contents) in files { scenarios.write_file("data/{name}", contents) }
  move_clock(5h + 2m)
}

fn as_file(lines: [Text]) -> Text { lines.join("\n") + "\n" }

// The last version without areas wrote these in a simulated run, with the stations of
// `furnace_factory`. It was killed at 22:01:21, just after etch had been busy for 5 s and before
// that was all counted.
const data_before_areas: [(Str, [u8])] = embed "../../test/before_areas/data/"
const report_before_areas: Str = embed "../../test/before_areas/first_shift.txt"

test "data from before there were areas opens, with its stations in none for the shifts that it has" {
  with_server(furnace_factory, autostart: false, () => {
    restore(data_before_areas)
    start([])
    expect ask("AREA wet NOW")[1..] == ["station etch unknown", "station wash unknown"]
    expect as_file(ask(first_shift)) == report_before_areas

    wait(6s)
    expect field(ask("SHIFT"), "station etch", "busy") / 1000 == 5
    for query in [first_shift, "SHIFT"] { expect refusal("AREA wet {query}") == "no_such_area" }

    move_clock(8h)
    wait(6s)
    expect stations_in(ask("AREA wet SHIFT")) == ["etch", "wash"]
    expect refusal("AREA wet SHIFT 2027-03-01T22:00:00+08:00") == "no_such_area"
  })
}

// The last version without maintenance wrote these in a simulated run of `spare_factory`. It was
// killed at 22:01:13, just after etch had been busy for 12 s and before that was all counted.
const data_before_maintenance: [(Str, [u8])] = embed "../../test/before_maintenance/data/"
const reports_before_maintenance: Str = embed "../../test/before_maintenance/first_shift.txt"

test "data from before there was maintenance opens, and its running shift can have some" {
  with_server(spare_factory, main_in_whole_seconds, autostart: false, () => {
    restore(data_before_maintenance)
    start([])
    connect("spare")
    report_at("22:02:10", [("spare", "MAINTENANCE")])
    hang_up_at("22:02:20", ["spare"])
    for query in ["SHIFT", "AREA wet SHIFT"] {
      expect field(ask(query), "station spare", "maintenance") == 10_000
    }

    expect field(ask("SHIFT"), "station etch", "busy") == 12_000

    lines = ["", "AREA transport ", "AREA wet "].flat_map(prefix => ask("{prefix}{first_shift}"))
    expect as_file(lines) == reports_before_maintenance
  })
}

// The last version that didn't save its schedule wrote these in a simulated run of
// `furnace_factory`. It was killed at 22:01:04, with four confirmed reports that it hadn't counted.
const data_before_schedule: [(Str, [u8])] = embed "../../test/before_schedule/data/"
const reports_before_schedule: Str = embed "../../test/before_schedule/first_shift.txt"

test "data with no saved schedule opens, and the reports that it left waiting are counted once" {
  with_server(furnace_factory, autostart: false, () => {
    restore(data_before_schedule)
    for _ in 0..2 {
      start([])
      wait(6s)
      running = ask("SHIFT")
      expect ["busy", "broken", "starved"].map(name => field(running, "station etch", name))
        == [1_000, 2_000, 0]
      expect field(running, "station robot", "blocked") == 3_000

      finished = ask(first_shift) + first_area_reports().flat_map(lines => lines)
      expect as_file(finished) == reports_before_schedule
    }
  })
}
