fn second(n: Int) -> Moment { Moment.from_seconds(n) }

// Each report is a time in seconds, a station and its condition, and is believed for 30 s.
fn floor_after(reports: [(Int, StationId, Condition)]) -> Floor {
  var floor = Floor(3)
  for (at, station, condition) in reports {
    floor.apply(Event {
      at: second(at),
      station,
      report: Report { condition },
      expires: second(at + 30),
    })
  }

  floor
}

test "a breakdown doesn't end a spell" {
  floor = floor_after([(0, 1, :busy), (1, 0, :busy), (2, 1, :broken), (3, 1, :busy)])
  expect floor.bottleneck(second(4)) == 1
}

test "a wait, maintenance or lost contact ends a spell, however short it is" {
  pause: Condition = each(:starved, :blocked, :unknown, :maintenance)
  floor = floor_after([(0, 1, :busy), (1, 0, :busy), (2, 1, pause), (2, 1, :busy)])
  expect floor.bottleneck(second(4)) == 0
}

test "a report that comes just as the last one expires keeps the spell, and a later one doesn't" {
  expect floor_after([(0, 1, :busy), (9, 0, :busy), (30, 1, :busy)]).bottleneck(second(35)) == 1
  expect floor_after([(0, 1, :busy), (9, 0, :busy), (31, 1, :busy)]).bottleneck(second(35)) == 0
}

test "there's no bottleneck while every station is waiting or silent" {
  floor = floor_after([(0, 0, :busy), (20, 1, :starved), (20, 2, :blocked)])
  expect floor.bottleneck(second(30) - 1ms) == 0
  expect floor.bottleneck(second(30)) is none
}

test "a tie goes to the first station in the layout" {
  expect floor_after([(5, 2, :busy), (5, 1, :broken)]).bottleneck(second(5)) == 1
}

test "an area's bottleneck is chosen in the same way, among its own stations" {
  floor = floor_after([(0, 0, :busy), (5, 2, :busy), (5, 1, :broken)])
  expect floor.area_bottlenecks(second(5), [none, 1, 1], 2) == [none, 1]
  expect floor.area_bottlenecks(second(5), [1, 1, 0], 2) == [2, 0]
  expect floor.area_bottlenecks(second(30), [0, 1, 1], 2) == [none, 1]
}

test "a station in maintenance is no bottleneck, even if no other is active" {
  floor = floor_after([(0, 0, :broken), (5, 0, :maintenance)])
  expect floor.bottleneck(second(5)) is none
  expect floor.area_bottlenecks(second(5), [0, 0, 0], 1) == [none]
}
