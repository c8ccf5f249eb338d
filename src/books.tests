import random
import time
import zone { Zone }
import ./floor { Condition, Report }
import ./layout { Entry, StationId }
import ./model { Machine, Message, Mode }
import ./tally { OtherIdle }

// The tests run in the first minutes of 1970, whose shifts change every 20 s.
fn second(n: Int) -> Moment { Moment.from_seconds(n) }

fn short_shifts() -> Schedule {
  changes = List.filled_by(20, i => time.TimeOfDay.from_ms_since_midnight(20_000 * i))
  Schedule { zone: Zone.new_utc(), changes }
}

// s0 and s1 pass boxes to each other, and so do s2 and s3. s1 also feeds s2.
fn two_loops(area_of: [Name?] = [none, none, none, none]) -> Layout {
  Layout([
    Entry { name: "s0", exits: ["s1"], area: area_of[0] },
    Entry { name: "s1", exits: ["s0", "s2"], area: area_of[1] },
    Entry { name: "s2", exits: ["s3"], area: area_of[2] },
    Entry { name: "s3", exits: ["s2"], area: area_of[3] },
  ])
}

fn event(at: Int, station: StationId, condition: Condition, lasts: Int = 30) -> Event {
  Event { at: second(at), station, report: Report { condition }, expires: second(at + lasts) }
}

fn period(from: Int, to: Int, bottleneck: Name?, idle_seconds: Size = 0) -> Period {
  Period { from: second(from), to: second(to), bottleneck, idle_caused: 1000 * idle_seconds }
}

fn gridlock(from: Int, to: Int, stations: List<StationNumber>) -> Gridlock {
  Gridlock { from: second(from), to: second(to), stations }
}

fn new_books() -> Books { Books(two_loops(), short_shifts(), second(1)) }

fn Books.count_until(edit self, until: Int, events: [Event]) -> Batch {
  @count(two_loops(), short_shifts(), events, second(until))
}

test "the bottleneck moves when its spell ends, or its report expires" {
  var books = new_books()
  batch = books.count_until(19, [
    event(2, 1, :busy),
    event(3, 2, :busy, lasts: 12),
    event(4, 0, :blocked),
    event(5, 1, :broken),
    event(9, 1, :blocked),
    event(9, 0, :starved),
  ])
  expect batch.periods
    == [period(0, 2, none), period(2, 9, "s1", 5), period(9, 15, "s2", 12), period(15, 19, none)]
  expect batch.events_used == 6 and batch.finished_shift is none
}

test "a spell goes on into the next shift, whose periods and gridlocks start afresh" {
  var books = new_books()
  events = [event(1, 1, :busy), event(5, 2, :blocked), event(6, 3, :blocked), event(21, 0, :busy)]
  first = books.count_until(25, events)
  expect first.finished_shift?.counted_until == second(20) and first.events_used == 3
  expect first.periods == [period(0, 1, none), period(1, 20, "s1")]
  expect first.gridlocks == [gridlock(6, 20, [2, 3])]

  next = books.count_until(25, events[3..])
  expect next.periods == [period(20, 25, "s1")]
  expect next.gridlocks == [gridlock(20, 25, [2, 3])]
}

test "a repeated report keeps a spell going, but doesn't fill a gap in contact" {
  var books = new_books()
  batch = books.count_until(19, [0, 4, 9].map(at => event(at, 1, :busy, lasts: 4)))
  expect batch.periods
    == [period(0, 8, "s1"), period(8, 9, none), period(9, 13, "s1"), period(13, 19, none)]
}

test "a wait that names a station leads back to it once its maintenance expires" {
  var books = new_books()
  _ = books.count_until(10, [
    event(0, 0, :busy),
    event(0, 2, :maintenance, lasts: 4),
    Event { ..event(0, 1, :blocked), report: Report { condition: :blocked, waits_on: 2 } },
  ])
  expect books.tally.stations.map(it => it.idle_caused) == [4_000, 0, 0, 0]
  expect books.tally.other_idle == OtherIdle { unknown: 6_000 }
}

test "each gridlock is timed apart from the others" {
  var books = new_books()
  batch = books.count_until(10, [
    event(1, 0, :blocked),
    event(2, 1, :blocked),
    event(3, 2, :blocked),
    event(4, 3, :blocked),
    event(7, 0, :busy),
  ])
  expect batch.gridlocks == [gridlock(2, 7, [0, 1]), gridlock(4, 10, [2, 3])]
}

test "a batch stops when a large gridlock has come and gone too often, and the next goes on" {
  ring = Layout(List.filled_by(1_000, i => Entry { name: "s{i}", exits: ["s{(i + 1) % 1_000}"] }))
  var events = List.filled_by(1_000, id => event(0, id, :blocked))
  for n in 1..=1_200 {
    events.push(Event {
      ..event(0, 0, if n % 2 == 0 { :blocked } else { :busy }),
      at: second(0) + 1ms * n,
    })
  }

  var books = Books(ring, short_shifts(), second(0))
  first = books.count(ring, short_shifts(), events, second(2))
  rest = books.count(ring, short_shifts(), events[first.events_used..], second(2))
  expect first.gridlocks.size == 500 and rest.gridlocks.size == 101
  expect books.tally.counted_until == second(2)
}

// Station 0 is a hub, with a ring of stations on each side. While it's blocked too they're all one
// gridlock, and otherwise each ring is its own.
fn rings_around_hub(count: Size, size: Size) -> Layout {
  var entries = List<Entry>()
  entries.push(Entry { name: "hub", exits: List.filled_by(count, ring => "s{ring}-0") })
  for ring in 0..count {
    for at in 0..size {
      var exits: List<Name> = ["s{ring}-{(at + 1) % size}"]
      if at == 0 { exits.push("hub") }
      entries.push(Entry { name: "s{ring}-{at}", exits })
    }
  }

  Layout(entries)
}

// Every station is blocked, and then the hub is busy in every other millisecond.
fn flapping_hub(layout: Layout, flaps: Size) -> List<Event> {
  List.filled_by(layout.stations.size, id => event(0, id, :blocked))
    + List.filled_by(2 * flaps, n => Event {
      ..event(0, 0, if n % 2 == 0 { :busy } else { :blocked }),
      at: second(0) + 1ms * (n + 1),
    })
}

test "a batch stops when many small gridlocks have come and gone" {
  layout = rings_around_hub(250, 2)
  var books = Books(layout, short_shifts(), second(0))
  batch = books.count(layout, short_shifts(), flapping_hub(layout, 100), second(1))
  expect batch.gridlocks.size <= 10_000
}

test "whatever comes and goes, each batch is small enough to save, and none is lost" (seed: u32) {
  set_time_limit(120s)
  var rng = random.new(u64(seed))
  (count, size) = (1 + rng.below(1 << rng.below(10)), 2 + rng.below(3))
  flaps = 1 + rng.below(12_000 / count)
  layout = rings_around_hub(count, size)
  events = flapping_hub(layout, flaps)

  daily = Schedule { zone: Zone.new_utc(), changes: [time.TimeOfDay.from_ms_since_midnight(0)] }
  var books = Books(layout, daily, second(0)), used = 0
  var periods = Set<Moment>(), gridlocks = Set<(Moment, StationNumber)>()
  while books.tally.counted_until < second(25) {
    batch = books.count(layout, daily, events[used..], second(25))
    expect batch.periods.size + batch.gridlocks.size <= 10_000
    used += batch.events_used
    for row in batch.periods { periods.add(row.from) }
    for row in batch.gridlocks { gridlocks.add((row.from, row.stations[0])) }
  }

  expect periods.size == 2 * flaps + 1 and gridlocks.size == (count + 1) * flaps + 1
}

test "a batch stops when an area's bottleneck has moved too often, though the factory's hasn't" {
  layout = two_loops([none, "wet", none, none])
  events = [event(0, 0, :busy)] + List.filled_by(6_000, n => Event {
    ..event(0, 1, if n % 2 == 0 { :busy } else { :starved }),
    at: second(0) + 1ms * n,
  })

  var books = Books(layout, short_shifts(), second(0))
  first = books.count(layout, short_shifts(), events, second(10))
  rest = books.count(layout, short_shifts(), events[first.events_used..], second(10))
  expect first.area_periods.size == 4_000 and rest.area_periods.size == 1_999
}

// ## Against the model

// Everything that's been counted, with a later row replacing an earlier one as in the store.
type History {
  shifts: List<Tally> = [],
  periods: Map<Moment, Period> = Map(),
  gridlocks: Map<(Moment, StationNumber), Gridlock> = Map(),
  areas: List<List<AreaTally>> = [],  // for each shift
  area_periods: List<AreaPeriod> = [],
}

// Counts the first minute, in batches that end at random seconds.
fn history_of(layout: Layout, events: [Event], edit rng: random.Rng) -> History {
  var books = Books(layout, short_shifts(), second(1)), history = History {}, used = 0, clock = 0
  while history.shifts.size < 3 {
    clock = min(clock + rng.below(15), 60)
    due = events[used..].filter(event => event.at <= second(clock))
    batch = books.count(layout, short_shifts(), due, second(clock))
    used += batch.events_used
    if batch.finished_shift is some(shift) { history.shifts.push(shift) }
    for row in batch.periods { history.periods[row.from] = row }
    for row in batch.gridlocks { history.gridlocks[(row.from, row.stations[0])] = row }
    history.area_periods.extend(batch.area_periods)
    if batch.finished_shift is not none { history.areas.push(batch.finished_areas) }
    for area, it in batch.finished_areas {
      history.area_periods.push(AreaPeriod { area, period: it.period else panic("no period") })
    }
  }

  history
}

fn expect_totals(tally: Tally, frames: [List<Machine>]) {
  causes = frames.flat_map(frame => model.causes(frame))
  for id, totals in tally.stations {
    expect [
      totals.busy,
      totals.broken,
      totals.starved,
      totals.blocked,
      totals.unknown,
      totals.maintenance,
    ] == Mode.all.map(mode => 1000 * frames.count(frame => frame[id].mode == mode))
    expect totals.as_bottleneck == 1000 * frames.count(frame => model.bottleneck(frame) == id)
    expect totals.idle_caused == 1000 * causes.count(cause => cause == "s{id}")
  }

  expect_other_idle(tally.other_idle, causes)
}

fn expect_other_idle(other: OtherIdle, causes: [Text]) {
  expect [other.gridlock, other.unknown, other.outside, other.circle]
    == ["gridlock", "unknown", "outside", "circle"].map(
      word => 1000 * causes.count(it => it == word)
    )
}

fn expected_periods(frames: [List<Machine>], among: [Int] = [0, 1, 2, 3]) -> List<Period> {
  var periods = List<Period>()
  for at, frame in frames {
    name: Name? = model.longest_spell(frame, among).map(id => "s{id}")
    if at % 20 == 0 or periods[periods.size - 1].bottleneck != name {
      periods.push(period(at, at, name))
    }

    edit last = periods[periods.size - 1]
    last.to += 1s
    if name is some(culprit) {
      last.idle_caused += 1000 * model.causes(frame).count(it => it == culprit)
    }
  }

  periods
}

fn expected_gridlocks(frames: [List<Machine>]) -> List<Gridlock> {
  var gridlocks = List<Gridlock>()
  for at, frame in frames {
    for circle in model.gridlocks(frame) {
      stations: List<StationNumber> = circle.map(id => Size(id))
      going_on = gridlocks.find_where(it => it.stations == stations and it.to == second(at))
      if going_on is some(index) and at % 20 != 0 {
        gridlocks[index].to += 1s
      } else {
        gridlocks.push(gridlock(at, at + 1, stations))
      }
    }
  }

  gridlocks
}

fn expect_area_totals(area: AreaTally, members: [Int], frames: [List<Machine>]) {
  causes = frames.flat_map(frame => model.causes_among(frame, members))
  expect_other_idle(area.other_idle, causes)
  for id in 0..4 {
    expect area.time_held_up_by(id) == 1000 * causes.count(cause => cause == "s{id}")
    expect area.time_as_bottleneck(id)
      == 1000 * frames.count(frame => model.longest_spell(frame, members) == id)
  }
}

test "three shifts of random reports agree with a model that goes a second at a time" (seed: u32) {
  var rng = random.new(u64(seed))
  timeout = 1 + rng.below(20)
  modes: [Mode] = [
    :busy,
    :busy,
    :broken,
    :starved,
    :blocked,
    :blocked,
    :blocked,
    :unknown,
    :maintenance,
  ]
  var messages = List<Message>()
  for _ in 0..rng.below(80) {
    mode = modes[rng.below(modes.size)]
    messages.push(Message { second: rng.below(60), station: rng.below(4), mode })
  }

  messages.sort_by(message => message.second)
  events = messages.map(message => {
    condition = Condition.from_name(message.mode.name) else panic("the modes are the conditions")
    if condition is :unknown {
      return Event.lost_contact(second(message.second), message.station)
    }

    event(message.second, message.station, condition, lasts: timeout)
  })

  choices: [Name?] = [none, "wet", "wet", "dry"]
  area_of = List.filled_by(4, _ => choices[rng.below(choices.size)])
  layout = two_loops(area_of)
  history = history_of(layout, events, edit rng)

  exits: [List<Int>] = [[1], [0, 2], [3], [2]]
  frames = model.run(exits.map(it => Machine { exits: it }), messages, timeout, 60)
  for n, shift in history.shifts { expect_totals(shift, frames[20 * n..20 * n + 20]) }
  expect history.periods.values() == expected_periods(frames)
  expect history.gridlocks.values().sorted_by(it => (it.from, it.stations[0]))
    == expected_gridlocks(frames)

  for area, name in layout.areas {
    members = [0, 1, 2, 3].filter(id => area_of[id] == name)
    expect history.area_periods.filter(it => it.area == area).map(it => it.period)
      == expected_periods(frames, members)
    for n in 0..3 {
      expect_area_totals(history.areas[n][area], members, frames[20 * n..20 * n + 20])
    }
  }
}
