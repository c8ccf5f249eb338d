// Follows the idle stations' waits through the layout, to find what is holding each of them up.
part proofs/waits

import ./floor { Condition, Floor, looks_alike, Report }
import ./layout { Layout, StationId }
import ./paths { are_the_circles, leads_to, Link, links_from, share_circle }

// Where an idle station's waits end. If they end in several places, the first case here is taken,
// and of several active stations, the one with the longest spell. Waits never lead to a station
// in maintenance, which doesn't count as a feeder or an exit.
pub type Cause =
  | gridlock            // A circle of blocked stations.
  | station(StationId)  // A station that's busy or broken.
  | unknown             // A station that's out of contact.
  | outside             // A station that's starved with no feeders, or blocked with no exits.
  | circle              // Nowhere: they only go around, as on a conveyor loop that's empty.

pub type Activity = busy | broken | starved(Cause) | blocked(Cause) | unknown | maintenance

pub fn Activity.cause(self) -> Cause? {
  match self {
    :starved(cause) | :blocked(cause) => cause
    :busy | :broken | :unknown | :maintenance => none
  }
}

// The whole factory at one moment. Circles that share a station are one gridlock. The activities,
// the gridlocks and each one's stations are all in the order of the layout.
pub type Diagnosis {
  pub readonly activities: List<Activity>,
  pub readonly bottleneck: StationId?,
  pub readonly gridlocks: List<List<StationId>>,
}
  // **A station that's starved, blocked or in maintenance is never the bottleneck.**
  claim if @bottleneck is some(id) { id < @activities.size and @activities[id] is :busy | :broken }

  // **Idle time is never blamed on a station that's waiting too, in maintenance or out of
  // contact.**
  claim every activity in @activities {
    if activity.cause() is some(:station(id)) {
      id < @activities.size and @activities[id] is :busy | :broken
    }
  }

  // **Only blocked stations are ever listed in a gridlock,** which gets their idle time.
  claim every stations in @gridlocks {
    stations.size > 0 and every id in stations {
      id < @activities.size and @activities[id] is :blocked(:gridlock)
    }
  }

pub fn diagnose(layout: Layout, floor: Floor, now: Moment) -> Diagnosis {
  require floor.statuses.size == layout.stations.size
  claim result.activities.size == floor.statuses.size
  claim result.bottleneck == floor.bottleneck(now)

  // Each station is shown as it reported, unless that report has expired.
  claim every id, status in floor.statuses {
    shown_as(
      result.activities[id],
      if now < status.expires { status.report.condition } else { :unknown },
    )
  }

  // **Every circle of blocked stations is a gridlock, and nothing else is.**
  claim are_the_circles(result.gridlocks, floor.statuses.size, blockages_at(layout, floor, now))

  // **An idle station's cause is one that its waits lead to, and they lead to none that's
  // preferred.**
  claim every id, activity in result.activities {
    if activity.cause() is some(cause) { is_cause_of(layout, floor, now, id, cause) }
  }

  claim result.describes(layout, floor, now)

  conditions = floor.statuses.map(status => status.condition_at(now))
  is_blocked = conditions.map(condition => condition is :blocked)
  blockages = list_waits(layout, floor, now, is_blocked).links
  prove blockages == blockages_at(layout, floor, now)
  gridlocks = paths.circles(conditions.size, blockages)
  causes = trace_causes(layout, floor, now, gridlocks)
  activities = List.filled_by(conditions.size, id => activity_of(conditions[id], causes[id]))
  prove every stations in gridlocks {
    every id in stations {
      id < activities.size and activities[id] is :blocked(:gridlock)
    }
  } by {
    gridlock_is_own_cause(layout, floor, now, id, causes[id])
  }

  Diagnosis { activities, bottleneck: floor.bottleneck(now), gridlocks }
}

spec fn shown_as(activity: Activity, condition: Condition) -> Bool {
  (activity, condition) is (:busy, :busy)
    | (:broken, :broken)
    | (:starved(_), :starved)
    | (:blocked(_), :blocked)
    | (:unknown, :unknown)
    | (:maintenance, :maintenance)
}

fn activity_of(condition: Condition, cause: Cause) -> Activity {
  match condition {
    :busy => :busy
    :broken => :broken
    :starved => :starved(cause)
    :blocked => :blocked(cause)
    :unknown => :unknown
    :maintenance => :maintenance
  }
}

// Returns a cause for each station, which only has a meaning if it's idle.
fn trace_causes(
  layout: Layout,
  floor: Floor,
  now: Moment,
  gridlocks: [List<StationId>],
) -> List<Cause> {
  require floor.statuses.size == layout.stations.size
  proved require are_the_circles(gridlocks, floor.statuses.size, blockages_at(layout, floor, now))
  claim result.size == floor.statuses.size
  claim every id, cause in result { is_cause_of(layout, floor, now, id, cause) }

  // No cause is preferred to a gridlock, so the waits that lead on from one needn't be followed.
  // In a large jam, that's most of them.
  var is_followed = List.filled(floor.statuses.size, true)
  for stations in gridlocks {
    for id in stations { is_followed[id] = false }
  }

  prove every id, flag in is_followed { flag or not is_at_edge(layout, floor, now, id) } by {
    circles_are_blocked(layout, floor, now, id)
  }

  waits = list_waits(layout, floor, now, is_followed)
  ends = ranked_ends(layout, floor, now, gridlocks, waits.at_edge)
  goals = ends.map(end => end.station)
  firsts = paths.first_goals(floor.statuses.size, waits.links, goals)
  causes = firsts.map(first => ends.get(first)?.cause else Cause.circle)
  prove every id, cause in causes { is_cause_of(layout, floor, now, id, cause) } by {
    first_end_is_cause(layout, floor, now, ends, is_followed, waits.links, id, firsts[id])
  }

  causes
}

// A link leads from an idle station to a neighbor that it waits on. An idle station that has no
// such neighbor is at the factory's edge.
data Waits { links: List<Link>, at_edge: List<StationId> }

// Lists the waits of the chosen stations.
fn list_waits(layout: Layout, floor: Floor, now: Moment, is_chosen: [Bool]) -> Waits {
  require floor.statuses.size == layout.stations.size and is_chosen.size == layout.stations.size
  claim result.links == links_from(waits_at(layout, floor, now), is_chosen)
  claim every id in result.at_edge { id < is_chosen.size and is_at_edge(layout, floor, now, id) }
  claim every id, chosen in is_chosen {
    if chosen and is_at_edge(layout, floor, now, id) { result.at_edge.has(id) }
  }

  // This is only for speed. Looking up every neighbor would make tracing a tenth slower.
  has_maintenance = floor.has_maintenance(now)

  var links = List<Link>(), at_edge = List<StationId>()
  for id, status in floor.statuses {
    invariant links
      == links_from(range_list(0, id).flat_map(it => waits_of(layout, floor, now, it)), is_chosen)

    spec own = waits_of(layout, floor, now, id)
    spec before = links
    prove links_from(own, is_chosen) == if is_chosen[id] { own } else { [] }
    if not is_chosen[id] { continue }
    condition = status.condition_at(now)
    if condition is not :starved | :blocked { continue }
    if named_neighbor(floor, now, status.report) is some(neighbor) {
      links.push((id, neighbor))
      continue
    }

    station = layout.stations[id]
    neighbors = if condition is :starved { station.feeders } else { station.exits }
    size_before = links.size
    for done, neighbor in neighbors {
      invariant links == before + waits_among(floor, now, id, neighbors[..done])

      if has_maintenance and floor.is_in_maintenance(neighbor, now) { continue }
      links.push((id, neighbor))
    }

    if links.size == size_before { at_edge.push(id) }
  }

  Waits { links, at_edge }
}

// Boxes are routed around a station in maintenance, so naming one is like naming none.
fn named_neighbor(floor: Floor, now: Moment, report: Report) -> StationId? {
  named = try report.waits_on
  if floor.is_in_maintenance(named, now) { none } else { named }
}

// A station at which waits can end, and the cause that they then get.
data End { station: StationId, cause: Cause }

// Lists the ends in the order that `Cause` prefers them.
fn ranked_ends(
  layout: Layout,
  floor: Floor,
  now: Moment,
  gridlocks: [List<StationId>],
  at_edge: [StationId],
) -> List<End> {
  require floor.statuses.size == layout.stations.size
  proved require are_the_circles(gridlocks, floor.statuses.size, blockages_at(layout, floor, now))
  proved require are_at_edge(layout, floor, now, at_edge)
  claim are_the_ends(layout, floor, now, result)
  claim is_ranked(result, floor)

  var active = List<End>(), unknown = List<End>()
  for station, status in floor.statuses {
    invariant every at, end in active {
      end.station < station
        and floor.condition_of(now, end.station) is :busy | :broken
        and end.cause == :station(end.station)
        and every earlier in 0..at { active[earlier].station < end.station }
    }

    invariant every end in unknown {
      end.station < station
        and end.cause is :unknown
        and end_at(layout, floor, now, end.station) == end.cause
    }

    invariant every id in 0..station {
      match end_at(layout, floor, now, id) {
        some(:station(_)) => has_end_at(active, id)
        some(:unknown) => has_end_at(unknown, id)
        else => true
      }
    }

    match status.condition_at(now) {
      :busy | :broken => active.push(End { station, cause: :station(station) })
      :unknown => unknown.push(End { station, cause: :unknown })
      :starved | :blocked | :maintenance => {}
    }
  }

  // The sort is stable, so a tie goes the same way as for the bottleneck.
  active.sort_by_int(end => floor.statuses[end.station].spell_start.micros())
  prove is_ranked(active, floor)
  prove every end in active {
    end.station < floor.statuses.size
      and end.cause is :station(_)
      and end_at(layout, floor, now, end.station) == end.cause
  }

  prove every id in 0..floor.statuses.size {
    if end_at(layout, floor, now, id) is some(:station(_)) { has_end_at(active, id) }
  }

  outside = at_edge.map(station => End { station, cause: :outside })
  prove every end in outside { end_at(layout, floor, now, end.station) is some(:outside) } by {
    circles_are_blocked(layout, floor, now, end.station)
  }

  gridlock_ends(gridlocks) + active + unknown + outside
}

fn gridlock_ends(gridlocks: [List<StationId>]) -> List<End> {
  claim every end in result {
    end.cause is :gridlock and any stations in gridlocks { stations.has(end.station) }
  }

  claim every stations in gridlocks {
    every id in stations { has_end_at(result, id) }
  }

  gridlocks.flat_map(stations => stations.map(station => End { station, cause: :gridlock }))
}

// ## The rules, as README.md gives them

// All that `diagnose` claims, in one term.
pub spec fn Diagnosis.describes(self, layout: Layout, floor: Floor, now: Moment) -> Bool {
  opaque
  @activities.size == floor.statuses.size
    and floor.has_bottleneck(now, @bottleneck)
    and are_the_circles(@gridlocks, floor.statuses.size, blockages_at(layout, floor, now))
    and every id, activity in @activities {
      shown_as(activity, floor.condition_of(now, id))
        and if activity.cause() is some(cause) {
          is_cause_of(layout, floor, now, id, cause)
        } else {
          true
        }
    }
}

// An idle station that didn't name a neighbor waits on all of its feeders, or all of its exits. So
// does one that named a station in maintenance.
spec fn waits_of(layout: Layout, floor: Floor, now: Moment, id: Int) -> [Link] {
  claim every wait in result { wait.0 == id }

  station = layout.stations.get(id) else return []
  match (floor.condition_of(now, id), floor.statuses.get(id)?.report.waits_on) {
    (:starved | :blocked, some(named)) if floor.condition_of(now, named) is not :maintenance => [
      (id, named),
    ]
    (:starved, _) => waits_among(floor, now, id, station.feeders)
    (:blocked, _) => waits_among(floor, now, id, station.exits)
    (:busy | :broken | :unknown | :maintenance, _) => []
  }
}

// The neighbors that are in maintenance are passed over.
spec fn waits_among(floor: Floor, now: Moment, id: Int, neighbors: [StationId]) -> [Link] {
  neighbors.filter(it => floor.condition_of(now, it) is not :maintenance).map(it => (id, it))
}

spec fn waits_at(layout: Layout, floor: Floor, now: Moment) -> [Link] {
  opaque
  range_list(0, floor.statuses.size).flat_map(id => waits_of(layout, floor, now, id))
}

// The waits of the blocked stations.
spec fn blockages_at(layout: Layout, floor: Floor, now: Moment) -> [Link] {
  opaque
  waits_at(layout, floor, now).filter(wait => floor.condition_of(now, wait.0) is :blocked)
}

// The cause that waits get if they end at this station. It's none if they only pass through.
spec fn end_at(layout: Layout, floor: Floor, now: Moment, id: StationId) -> Cause? {
  match floor.condition_of(now, id) {
    :busy | :broken => :station(id)
    :unknown => :unknown
    :blocked if share_circle(blockages_at(layout, floor, now), id, id) => :gridlock
    :starved | :blocked => if waits_of(layout, floor, now, id).is_empty() { :outside } else { none }
    :maintenance => none
  }
}

spec fn is_cause_of(layout: Layout, floor: Floor, now: Moment, id: Int, cause: Cause) -> Bool {
  opaque
  waits = waits_at(layout, floor, now)
  is_reached = any end in 0..floor.statuses.size {
    leads_to(waits, id, end) and end_at(layout, floor, now, end) == cause
  }

  is_passed_over = any end in 0..floor.statuses.size {
    leads_to(waits, id, end)
      and end_at(layout, floor, now, end) is some(other)
      and is_preferred(floor, other, cause)
  }

  (is_reached or cause is :circle) and not is_passed_over
}

spec fn is_preferred(floor: Floor, cause: Cause, other: Cause) -> Bool {
  if (cause, other) is (:station(a), :station(b))
      and floor.statuses.get(a) is some(first)
      and floor.statuses.get(b) is some(second) {
    return first.spell_start < second.spell_start
      or (first.spell_start == second.spell_start and a < b)
  }

  precedence(cause) < precedence(other)
}

spec fn precedence(cause: Cause) -> Int {
  match cause {
    :gridlock => 1
    :station(_) => 2
    :unknown => 3
    :outside => 4
    :circle => 5
  }
}
