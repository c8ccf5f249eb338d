// The lines that planners read. README.md describes them.
import zone { Zone }
import ./areas { AreaTally }
import ./books { Gridlock }
import ./floor { Floor }
import ./layout { AreaId, Layout, Name, StationId }
import ./periods { Period }
import ./tally { AreaNumber, OtherIdle, StationTotals, Tally }
import ./timekeeping { Reading }
import ./waits { Activity, Cause }

// Shows one area, or with none, the whole factory.
pub fn live_view(
  layout: Layout,
  floor: Floor,
  area: AreaId?,
  clocks: Reading,
  time_zone: Zone,
) -> Text {
  now = clocks.time()
  diagnosis = waits.diagnose(layout, floor, now)
  var out = "now {local(time_zone, now)}\n"
  if clocks.warning() is some(machine) {
    out.add("clock_warning machine={local(time_zone, machine)}\n")
  }

  by_area = floor.area_bottlenecks(now, layout.stations.map(it => it.area), layout.areas.size)
  bottleneck = if area is some(chosen) { by_area[chosen] } else { diagnosis.bottleneck }
  if bottleneck is some(id) { out.add("bottleneck {layout.stations[id].name}\n") }
  if area is none {
    for at, name in layout.areas { out.add(area_line(layout, name, by_area[at])) }
  }

  for stations in diagnosis.gridlocks {
    if not stations.any(id => is_shown(layout.stations[id].area, area)) { continue }
    out.add("gridlock {stations.map(id => layout.stations[id].name).join(" ")}\n")
  }

  for id, activity in diagnosis.activities {
    if not is_shown(layout.stations[id].area, area) { continue }
    spell = now - floor.statuses[id].spell_start
    out.add("station {layout.stations[id].name} {describe_activity(layout, activity, spell)}\n")
  }

  out
}

// A reply that isn't about one area shows every station. These are two AreaIds, or two AreaNumbers.
pub fn is_shown(station_area: Size?, chosen: Size?) -> Bool {
  chosen is none or station_area == chosen
}

fn area_line(layout: Layout, name: Name, bottleneck: StationId?) -> Text {
  id = bottleneck else return "area {name} no_bottleneck\n"
  "area {name} bottleneck={layout.stations[id].name}\n"
}

fn describe_activity(layout: Layout, activity: Activity, spell: Duration) -> Text {
  match activity {
    :busy => "busy spell={seconds(spell.ms())}"
    :broken => "broken spell={seconds(spell.ms())}"
    :starved(cause) => "starved cause={describe_cause(layout, cause)}"
    :blocked(cause) => "blocked cause={describe_cause(layout, cause)}"
    :unknown => "unknown"
    :maintenance => "maintenance"
  }
}

// A station's name has a prefix, since it could be any of the other words.
fn describe_cause(layout: Layout, cause: Cause) -> Text {
  match cause {
    :station(id) => "station:{layout.stations[id].name}"
    :gridlock => "gridlock"
    :unknown => "unknown"
    :outside => "outside"
    :circle => "circle"
  }
}

pub fn shift_heading(tally: Tally, time_zone: Zone) -> Text {
  span = describe_span(time_zone, tally.start, tally.end)
  if tally.is_finished() { return "shift {span} finished\n" }
  "shift {span} counted_until={local(time_zone, tally.counted_until)}\n"
}

pub fn period_line(period: Period, time_zone: Zone) -> Text {
  span = describe_span(time_zone, period.from, period.to)
  name = period.bottleneck else return "no_bottleneck {span}\n"
  "bottleneck {span} {name} idle_caused={seconds(period.idle_caused)}\n"
}

pub fn gridlock_line(gridlock: Gridlock, names_by_number: [Name], time_zone: Zone) -> Text {
  names = gridlock.stations.map(number => names_by_number[number])
  "gridlock {describe_span(time_zone, gridlock.from, gridlock.to)} {names.join(" ")}\n"
}

pub fn shift_totals(tally: Tally) -> Text {
  var out = ""
  for it in tally.stations { add_station_line(edit out, it, it.as_bottleneck) }
  add_other_idle_line(edit out, tally.other_idle)
  out
}

pub fn area_totals(tally: Tally, number: AreaNumber, area: AreaTally) -> Text {
  var out = ""
  for it in tally.stations {
    if it.area == number {
      add_station_line(edit out, it, area.time_as_bottleneck(it.number))
    }
  }

  // The sort is stable, so ties stay in the order of the stations.
  var culprits = tally.stations.filter(it => area.time_held_up_by(it.number) > 0)
  culprits.sort_by_int(it => -area.time_held_up_by(it.number))
  for it in culprits {
    out.add("held_up_by {it.name} idle={seconds(area.time_held_up_by(it.number))}\n")
  }

  add_other_idle_line(edit out, area.other_idle)
  out
}

fn add_station_line(edit out: Text, it: StationTotals, as_bottleneck: Size) {
  out.add("station {it.name} busy={seconds(it.busy)} broken={seconds(it.broken)}")
  out.add(" starved={seconds(it.starved)} blocked={seconds(it.blocked)}")
  out.add(" unknown={seconds(it.unknown)} as_bottleneck={seconds(as_bottleneck)}")
  out.add(" idle_caused={seconds(it.idle_caused)}")
  if it.maintenance > 0 { out.add(" maintenance={seconds(it.maintenance)}") }
  out.add("\n")
}

fn add_other_idle_line(edit out: Text, other: OtherIdle) {
  out.add("other_idle gridlock={seconds(other.gridlock)} unknown={seconds(other.unknown)}")
  out.add(" outside={seconds(other.outside)} circle={seconds(other.circle)}\n")
}

fn describe_span(time_zone: Zone, from: Moment, to: Moment) -> Text {
  "{local(time_zone, from)} {local(time_zone, to)}"
}

fn local(time_zone: Zone, moment: Moment) -> Text { time_zone.format("%FT%T%.3f%:z", moment) }

fn seconds(ms: Int) -> Text { "{ms / 1000}.{(ms % 1000).zero_pad(3)}" }
