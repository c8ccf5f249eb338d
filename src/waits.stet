// Follows the idle stations' waits through the layout, to find what is holding each of them up.
import graph { Graph }
import ./floor { Condition, Floor, Status }
import ./layout { Layout, Station, StationId }

// Where an idle station's waits end. If they end in several places, the first case here is taken,
// and of several active stations, the one with the longest spell.
pub type Cause =
  | gridlock            // A circle of blocked stations.
  | station(StationId)  // A station that's busy or broken.
  | unknown             // A station that's out of contact.
  | outside             // A station that's starved with no feeders, or blocked with no exits.
  | circle              // Nowhere: they only go around, as on a conveyor loop that's empty.

pub type Activity = busy | broken | starved(Cause) | blocked(Cause) | unknown

pub fn Activity.cause(self) -> Cause? {
  match self {
    :starved(cause) | :blocked(cause) => cause
    :busy | :broken | :unknown => none
  }
}

// The whole factory at one moment. Circles that share a station are one gridlock. The activities,
// the gridlocks and each one's stations are all in the order of the layout.
pub type Diagnosis {
  pub readonly activities: List<Activity>,
  pub readonly bottleneck: StationId?,
  pub readonly gridlocks: List<List<StationId>>,
}
  // **A starved or blocked station is never the bottleneck.**
  claim if @bottleneck is some(id) { id < @activities.size and @activities[id] is :busy | :broken }

  // **Idle time is never blamed on a station that's waiting too, or is out of contact.**
  claim every activity in @activities {
    if activity.cause() is some(:station(id)) {
      id < @activities.size and @activities[id] is :busy | :broken
    }
  }

pub fn diagnose(layout: Layout, floor: Floor, now: Moment) -> Diagnosis {
  require floor.statuses.size == layout.stations.size
  claim result.activities.size == floor.statuses.size
  claim result.bottleneck == floor.bottleneck(now)

  // Each station is shown as it reported, unless that report has expired.
  claim every id, status in floor.statuses {
    shown_as(
      result.activities[id],
      if now < status.expires { status.report.condition } else { :unknown },
    )
  }

  conditions = floor.statuses.map(status => status.condition_at(now))
  waits = Graph.filled_by(conditions.size, (edges, id) => {
    add_waits(edit edges, layout.stations[id], conditions[id], floor.statuses[id].report.waits_on)
  })

  gridlocks = find_gridlocks(waits, conditions)
  ends = ranked_ends(waits, conditions, floor.statuses, gridlocks)

  // allow(slow-guard): the check is one pass over the ends, which is less than the search takes.
  reached = waits.first_goal(ends.map(end => end.station))
  activities = List.filled_by(conditions.size, id => {
    activity_of(conditions[id], if reached[id] is some(rank) { ends[rank].cause } else { :circle })
  })

  Diagnosis { activities, bottleneck: floor.bottleneck(now), gridlocks }
}

spec fn shown_as(activity: Activity, condition: Condition) -> Bool {
  (activity, condition) is (:busy, :busy)
    | (:broken, :broken)
    | (:starved(_), :starved)
    | (:blocked(_), :blocked)
    | (:unknown, :unknown)
}

fn activity_of(condition: Condition, cause: Cause) -> Activity {
  match condition {
    :busy => :busy
    :broken => :broken
    :starved => :starved(cause)
    :blocked => :blocked(cause)
    :unknown => :unknown
  }
}

// An idle station that didn't name a neighbor waits on all of its feeders, or all of its exits.
fn add_waits(edit edges: Graph, station: Station, condition: Condition, named: StationId?) {
  if condition is not :starved | :blocked { return }
  if named is some(neighbor) { return edges.add(neighbor) }
  for neighbor in if condition is :starved { station.feeders } else { station.exits } {
    edges.add(neighbor)
  }
}

fn find_gridlocks(waits: Graph, conditions: [Condition]) -> List<List<StationId>> {
  blockages = waits.filter_edges((id, _) => conditions[id] is :blocked)
  var gridlocks = Map<Int, List<StationId>>()
  for id, circle in blockages.cycles() {
    gridlocks.get_or_insert(circle else continue, []).push(id)
  }

  gridlocks.values()
}

// A station at which waits can end, and the cause that they then get.
data End { station: StationId, cause: Cause }

spec fn blames_only_active(cause: Cause, conditions: [Condition]) -> Bool {
  if cause is :station(id) {
    id < conditions.size and conditions[id] is :busy | :broken
  } else {
    true
  }
}

// Lists the ends in the order that `Cause` prefers them.
fn ranked_ends(
  waits: Graph,
  conditions: [Condition],
  statuses: [Status],
  gridlocks: [List<StationId>],
) -> List<End> {
  claim every end in result { blames_only_active(end.cause, conditions) }

  var active = List<End>(), unknown = List<End>(), outside = List<End>()
  for station, condition in conditions {
    invariant every end in active { blames_only_active(end.cause, conditions) }
    invariant every end in unknown { end.cause is :unknown }
    invariant every end in outside { end.cause is :outside }

    match condition {
      :busy | :broken => active.push(End { station, cause: :station(station) })
      :unknown => unknown.push(End { station, cause: :unknown })
      :starved | :blocked => if waits.successors(station).is_empty() {
        outside.push(End { station, cause: :outside })
      }
    }
  }

  // The sort is stable, so a tie goes the same way as for the bottleneck.
  active.sort_by_int(end => statuses[end.station].spell_start.micros())
  gridlocked =
    gridlocks.flat_map(stations => stations.map(station => End { station, cause: :gridlock }))
  gridlocked + active + unknown + outside
}
