// Why `diagnose` keeps the rules at the end of waits.stet.
part of waits

proof fn circles_are_blocked(layout: Layout, floor: Floor, now: Moment, id: Int) {
  claim if share_circle(blockages_at(layout, floor, now), id, id) {
    floor.condition_of(now, id) is :blocked and not waits_of(layout, floor, now, id).is_empty()
  }
}

proof fn gridlock_is_own_cause(
  layout: Layout,
  floor: Floor,
  now: Moment,
  id: StationId,
  cause: Cause,
) {
  require share_circle(blockages_at(layout, floor, now), id, id),
    is_cause_of(layout, floor, now, id, cause)
  claim floor.condition_of(now, id) is :blocked and cause is :gridlock

  paths.leads_to_itself(waits_at(layout, floor, now), id)
}

spec fn is_at_edge(layout: Layout, floor: Floor, now: Moment, id: Int) -> Bool {
  floor.condition_of(now, id) is :starved | :blocked and waits_of(layout, floor, now, id).is_empty()
}

// Whether these are all the stations that are at the factory's edge, and no others.
spec fn are_at_edge(layout: Layout, floor: Floor, now: Moment, ids: [StationId]) -> Bool {
  (every id in ids {
    id < floor.statuses.size and is_at_edge(layout, floor, now, id)
  })
    and every id in 0..floor.statuses.size { ids.has(id) or not is_at_edge(layout, floor, now, id) }
}

spec fn has_end_at(ends: [End], id: Int) -> Bool {
  any end in ends { end.station == id }
}

spec fn are_the_ends(layout: Layout, floor: Floor, now: Moment, ends: [End]) -> Bool {
  (every end in ends {
    end.station < floor.statuses.size and end_at(layout, floor, now, end.station) == end.cause
  })
    and every id in 0..floor.statuses.size {
      end_at(layout, floor, now, id) is none or has_end_at(ends, id)
    }
}

spec fn is_ranked(ends: [End], floor: Floor) -> Bool {
  every j, end in ends {
    every i in 0..j { not is_preferred(floor, end.cause, ends[i].cause) }
  }
}

proof fn first_end_is_cause(
  layout: Layout,
  floor: Floor,
  now: Moment,
  ends: [End],
  is_followed: [Bool],
  followed: [Link],
  id: Int,
  first: Int,
) {
  require are_the_ends(layout, floor, now, ends), is_ranked(ends, floor)
  require is_followed.size == floor.statuses.size
  require every other, flag in is_followed {
    flag or end_at(layout, floor, now, other) is some(:gridlock)
  }

  require followed == links_from(waits_at(layout, floor, now), is_followed)
  require 0 <= first <= ends.size, first == ends.size or leads_to(followed, id, ends[first].station)
  require every earlier in 0..first { not leads_to(followed, id, ends[earlier].station) }

  spec cause = ends.get(first)?.cause else Cause.circle

  claim is_cause_of(layout, floor, now, id, cause)

  waits = waits_at(layout, floor, now)
  if first < ends.size {
    paths.fewer_links(waits, is_followed, id, ends[first].station)
  }

  prove every end in 0..floor.statuses.size {
    if leads_to(followed, id, end) and end_at(layout, floor, now, end) is some(other) {
      not is_preferred(floor, other, cause)
    }
  }

  prove every end in 0..floor.statuses.size {
    if leads_to(waits, id, end) and end_at(layout, floor, now, end) is some(other) {
      not is_preferred(floor, other, cause)
    }
  } by {
    paths.fewer_links(waits, is_followed, id, end)
  }
}

proof fn waits_among_alike(
  floor: Floor,
  now: Moment,
  other: Floor,
  then: Moment,
  id: Int,
  neighbors: [StationId],
) {
  require looks_alike(floor, now, other, then)
  claim waits_among(floor, now, id, neighbors) == waits_among(other, then, id, neighbors)

  prove every it in neighbors { floor.condition_of(now, it) == other.condition_of(then, it) }
}

// A diagnosis only depends on what `looks_alike` compares.
pub proof fn describes_alike(
  diagnosis: Diagnosis,
  layout: Layout,
  floor: Floor,
  now: Moment,
  other: Floor,
  then: Moment,
) {
  require diagnosis.describes(layout, floor, now), looks_alike(floor, now, other, then)
  claim diagnosis.describes(layout, other, then)

  prove every id in 0..floor.statuses.size {
    waits_of(layout, floor, now, id) == waits_of(layout, other, then, id)
  } by {
    if layout.stations.get(id) is some(station) {
      waits_among_alike(floor, now, other, then, id, station.feeders)
      waits_among_alike(floor, now, other, then, id, station.exits)
    }
  }

  prove waits_at(layout, floor, now) == waits_at(layout, other, then)
  prove every wait in waits_at(layout, floor, now) {
    floor.condition_of(now, wait.0) == other.condition_of(then, wait.0)
  }

  prove blockages_at(layout, floor, now) == blockages_at(layout, other, then)

  prove every id in 0..floor.statuses.size {
    end_at(layout, floor, now, id) == end_at(layout, other, then, id)
  }
}

pub proof fn gridlocks_begin_apart(
  diagnosis: Diagnosis,
  layout: Layout,
  floor: Floor,
  now: Moment,
) {
  require diagnosis.describes(layout, floor, now)
  claim every j, stations in diagnosis.gridlocks {
    every i in 0..j { diagnosis.gridlocks[i][0] != stations[0] }
  }
}
