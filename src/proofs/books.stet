// Why `Books.count` keeps its claims.
part of books

// The stretch's diagnosis is right at its start, and no report on this floor expires during it.
spec fn is_steady(stretch: Stretch, layout: Layout, floor: Floor) -> Bool {
  opaque
  stretch.diagnosis.describes(layout, floor, stretch.from) and every now: Moment {
    if stretch.from <= now < stretch.to { looks_alike(floor, stretch.from, floor, now) }
  }
}

// All of the events have been applied, and from `since` on, it's as if each had waited for its
// time.
spec fn has_applied(floor: Floor, first: Floor, events: [Event], since: Moment) -> Bool {
  floor == first.after_all(events) and every now: Moment {
    if now >= since { looks_alike(floor, now, first.as_of(events, now), now) }
  }
}

proof fn applies_one_more(floor: Floor, first: Floor, events: [Event], used: Size, since: Moment) {
  require are_in_order(events), used < events.size, has_applied(floor, first, events[..used], since)
  require every now: Moment {
    if since <= now < events[used].at { looks_alike(floor.after(events[used]), now, floor, now) }
  }

  claim has_applied(floor.after(events[used]), first, events[..used + 1], since)

  event = events[used]
  applied = events[..used + 1]
  prove every now: Moment {
    if now >= since {
      looks_alike(floor.after(event), now, first.as_of(applied, now), now)
    }
  }
}

proof fn later_events_wait(
  stretch: Stretch,
  layout: Layout,
  floor: Floor,
  first: Floor,
  events: [Event],
  used: Size,
) {
  require used <= events.size, has_applied(floor, first, events[..used], stretch.from)
  require is_steady(stretch, layout, floor),
    every at in used..events.size { events[at].at >= stretch.to }
  claim is_true_to(stretch, layout, first, events)
  claim areas.stays_true(floor, first, events, stretch.from, stretch.to)

  prove every now: Moment {
    if stretch.from <= now < stretch.to {
      stretch.diagnosis.describes(layout, first.as_of(events, now), now)
    }
  } by {
    waits.describes_alike(stretch.diagnosis, layout, floor, stretch.from, floor, now)
    waits.describes_alike(stretch.diagnosis, layout, floor, now, first.as_of(events, now), now)
  }
}

// ## Gridlocks

spec fn have_same_numbers(tally: Tally, other: Tally) -> Bool {
  tally.stations.size == other.stations.size
    and every id, it in tally.stations { it.number == other.stations[id].number }
}

spec fn begin_apart(circles: [List<StationNumber>]) -> Bool {
  every j, circle in circles {
    every i in 0..j { circles[i].first() != circle.first() }
  }
}

spec fn continues(gridlock: Gridlock, earlier: Gridlock) -> Bool {
  gridlock.from == earlier.from and gridlock.stations == earlier.stations
}

// The gridlocks that are `open` after a stretch are its circles, and each of those that were open
// `before` has either gone on or `ended`.
spec fn carries_on(
  before: [Gridlock],
  ended: [Gridlock],
  open: [Gridlock],
  circles: [List<StationNumber>],
  from: Moment,
  to: Moment,
) -> Bool {
  opaque
  none_is_made_up = (every it in ended { before.has(it) }) and every it in open {
    it.to == to
      and circles.has(it.stations)
      and (it.from == from or any earlier in before { continues(it, earlier) })
  }

  none_is_lost = (every circle in circles {
    any it in open { it.stations == circle }
  })
    and every earlier in before {
      ended.has(earlier) or any it in open { continues(it, earlier) }
    }

  none_is_made_up and (none_is_lost or not begin_apart(circles))
}

spec fn are_the_gridlocks(gridlocks: [Gridlock], tally: Tally, stretches: [Stretch]) -> Bool {
  opaque
  (every gridlock in gridlocks { lasted(gridlock, tally, stretches) })
    and (lists_all(gridlocks, tally, stretches) or not tally.is_numbered())
}

proof fn lists_one_more(
  listed: [Gridlock],
  before: [Gridlock],
  ended: [Gridlock],
  open: [Gridlock],
  first: Tally,
  tally: Tally,
  stretches: [Stretch],
  latest: Stretch,
) {
  require are_the_gridlocks(listed + before, first, stretches), have_same_numbers(tally, first)
  require carries_on(before, ended, open, circles_in(latest, tally), latest.from, latest.to)
  require if tally.is_numbered() { begin_apart(circles_in(latest, tally)) }
  require latest.from < latest.to, every it in stretches { it.from < it.to <= latest.from }
  require every it in listed { it.to <= latest.from }
  require every it in before { it.from < it.to and it.to == latest.from }
  claim are_the_gridlocks(listed + ended + open, first, stretches + [latest])

  prove every ids in latest.diagnosis.gridlocks { tally.numbers_of(ids) == first.numbers_of(ids) }
  prove circles_in(latest, tally) == circles_in(latest, first)
  prove if first.is_numbered() { tally.is_numbered() }
  prove every it in before { lasted(it, first, stretches + [latest]) }
  prove every it in listed + ended + open { lasted(it, first, stretches + [latest]) }

  if first.is_numbered() { prove lists_all(listed + ended + open, first, [latest]) }
}
