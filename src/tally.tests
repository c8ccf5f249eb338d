import ./floor { Condition, Event, Floor, Report }
import ./layout { Entry }

const start = Moment.from_seconds(1_000)

// A line in which a feeds b, and b feeds c.
fn line() -> Layout {
  Layout([
    Entry { name: "a", exits: ["b"] },
    Entry { name: "b", exits: ["c"] },
    Entry { name: "c" },
  ])
}

fn diagnosis_of(conditions: [Condition]) -> Diagnosis {
  var floor = Floor(conditions.size)
  for station, condition in conditions {
    floor.apply(Event { at: start, station, report: Report { condition }, expires: start + 1h })
  }

  waits.diagnose(line(), floor, start)
}

test "time goes to each station's condition, and idle time to its cause as well" {
  var tally = Tally(line(), start, start + 10s)
  tally.count(diagnosis_of([:blocked, :broken, :starved]), start + 1s)
  tally.count(diagnosis_of([:busy, :blocked, :busy]), start + 3s)
  tally.count(diagnosis_of([:starved, :blocked, :unknown]), start + 6s)
  expect not tally.is_finished()

  tally.count(diagnosis_of([:blocked, :starved, :unknown]), start + 10s)
  expect tally.is_finished()
  expect tally.stations == [
    StationTotals {
      name: "a",
      number: 0,
      busy: 2000,
      starved: 3000,
      blocked: 5000,
      as_bottleneck: 2000,
    },
    StationTotals {
      name: "b",
      number: 1,
      broken: 1000,
      starved: 4000,
      blocked: 5000,
      as_bottleneck: 1000,
      idle_caused: 2000,
    },
    StationTotals {
      name: "c",
      number: 2,
      busy: 2000,
      starved: 1000,
      unknown: 7000,
      idle_caused: 2000,
    },
  ]
  expect tally.other_idle == OtherIdle { unknown: 3000, outside: 3000, circle: 8000 }
}

test "maintenance is a part of the shift, and what a station was charged with beforehand stays" {
  var tally = Tally(line(), start, start + 10s)
  tally.count(diagnosis_of([:blocked, :broken, :starved]), start + 1s)
  tally.count(diagnosis_of([:blocked, :maintenance, :starved]), start + 10s)
  expect tally.stations[1] == StationTotals {
    name: "b",
    number: 1,
    broken: 1000,
    maintenance: 9000,
    as_bottleneck: 1000,
    idle_caused: 2000,
  }
}

test "a station keeps its number when the layout changes" {
  var tally = Tally(line(), start, start + 10s)
  tally.change_layout(Layout([Entry { name: "d" }, Entry { name: "c" }, Entry { name: "a" }]))
  expect tally.stations.map(totals => totals.name) == ["d", "c", "a", "b"]
  expect tally.names_by_number() == ["a", "b", "c", "d"]
}

type Letter = a | b | c | d | e

// `Tally.count` finds a station's totals by its position in the layout.
test "the totals follow the order of the latest layout" (layouts: List<List<Letter>>) {
  var tally = Tally(line(), start, start + 10s)
  for letters in layouts {
    names = Set.of(letters + [Letter.e]).keys().map(letter => Text(letter.name))
    tally.change_layout(Layout(names.map(name => Entry { name })))
    expect tally.stations[..names.size].map(totals => Text(totals.name)) == names
  }
}

test "a station stays in the area that it entered the shift with, even if it leaves and comes back" (
  layouts: List<List<(Letter, Letter?)>>,
) {
  var tally =
    Tally(Layout([Entry { name: "a" }, Entry { name: "b", area: "c" }]), start, start + 10s)
  var entered_with = Map<Text, Name?>()
  entered_with["a"] = none
  entered_with["b"] = "c"
  for pairs in layouts {
    entries =
      Map.of_pairs(pairs).map((station, area) => Entry { name: station.name, area: area?.name })
    if entries.is_empty() { continue }
    tally.change_layout(Layout(entries))
    for entry in entries { _ = entered_with.get_or_insert(entry.name, entry.area) }
  }

  for it in tally.stations {
    expect it.area.map(id => tally.areas[id]) == entered_with[it.name]
  }

  expect tally.areas.sorted() == Set.of(entered_with.filter_map((_, area) => area)).keys().sorted()
}
