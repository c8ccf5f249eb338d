fn entry(name: Name, exits: List<Name> = []) -> Entry { Entry { name, exits } }

test "a station's feeders are the stations that have it as an exit" {
  layout = Layout([entry("a", ["c"]), entry("b", ["c", "a"]), entry("c")])
  expect layout.stations.map(station => station.exits) == [[2], [2, 0], []]
  expect layout.stations.map(station => station.feeders) == [[1], [], [0, 1]]
  expect layout.find("c") == 2 and layout.find("C") is none
}

test "a layout that makes no sense is refused" {
  expect Layout([]) fails :no_stations
  expect Layout([entry("a"), entry("a")]) fails :repeated_station("a")
  expect Layout([entry("a", ["b"])]) fails :missing_exit("a", "b")
  expect Layout([entry("a", ["a"])]) fails :own_exit("a")
  expect Layout([entry("a", ["b", "b"]), entry("b")]) fails :repeated_exit("a", "b")
  expect Layout(List.filled_by(max_stations + 1, i => entry("s{i}"))) fails :too_large
  expect Layout([entry("a", List.filled(max_exits + 1, "b")), entry("b")]) fails :too_large
}
