fn entry(name: Name, exits: List<Name> = []) -> Entry { Entry { name, exits } }

test "a station's feeders are the stations that have it as an exit" {
  layout = Layout([entry("a", ["c"]), entry("b", ["c", "a"]), entry("c")])
  expect layout.stations.map(station => station.exits) == [[2], [2, 0], []]
  expect layout.stations.map(station => station.feeders) == [[1], [], [0, 1]]
  expect layout.find("c") == 2 and layout.find("C") is none
}

test "a layout that makes no sense is refused" {
  expect Layout([]) fails :no_stations
  expect Layout([entry("a"), entry("a")]) fails :repeated_station("a")
  expect Layout([entry("a", ["b"])]) fails :missing_exit("a", "b")
  expect Layout([entry("a", ["a"])]) fails :own_exit("a")
  expect Layout([entry("a", ["b", "b"]), entry("b")]) fails :repeated_exit("a", "b")
  expect Layout(List.filled_by(max_stations + 1, i => entry("s{i}"))) fails :too_large
  expect Layout([entry("a", List.filled(max_exits + 1, "b")), entry("b")]) fails :too_large
}

test "areas are in the order of their first mention, and may share a station's name" {
  layout = Layout([
    Entry { name: "wash", area: "wet" },
    Entry { name: "stocker" },
    Entry { name: "etch", area: "etch" },
    Entry { name: "dry", area: "wet" },
  ])
  expect layout.areas == ["wet", "etch"]
  expect layout.stations.map(station => station.area) == [0, none, 1, 0]
}

test "there may be 100 areas, and no more" {
  entries = List.filled_by(5_000, i => Entry { name: "s{i}", area: "a{i % 100}" })
  expect Layout(entries).areas.size == 100
  expect Layout(entries[1..] + [Entry { name: "extra", area: "a100" }]) fails :too_many_areas
}
