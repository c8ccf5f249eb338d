// Why `Books.count` keeps its claims.
part of books

// The stretch's diagnosis is right at its start, and no report on this floor expires during it.
spec fn is_steady(stretch: Stretch, layout: Layout, floor: Floor) -> Bool {
  opaque
  stretch.diagnosis.describes(layout, floor, stretch.from) and every now: Moment {
    if stretch.from <= now < stretch.to { looks_alike(floor, stretch.from, floor, now) }
  }
}

// All of the events have been applied, and from `since` on, it's as if each had waited for its
// time.
spec fn has_applied(floor: Floor, first: Floor, events: [Event], since: Moment) -> Bool {
  floor == first.after_all(events) and every now: Moment {
    if now >= since { looks_alike(floor, now, first.as_of(events, now), now) }
  }
}

proof fn applies_one_more(floor: Floor, first: Floor, events: [Event], used: Size, since: Moment) {
  require are_in_order(events), used < events.size, has_applied(floor, first, events[..used], since)
  require every now: Moment {
    if since <= now < events[used].at { looks_alike(floor.after(events[used]), now, floor, now) }
  }

  claim has_applied(floor.after(events[used]), first, events[..used + 1], since)

  event = events[used]
  applied = events[..used + 1]
  prove applied == events[..used] + [event]
  prove floor.after(event) == first.after_all(applied)
  prove every now: Moment {
    if now >= since {
      looks_alike(floor.after(event), now, first.as_of(applied, now), now)
    }
  } by {
    if now < event.at {
      prove first.as_of(applied, now) == first.as_of(events[..used], now)
    } else {
      prove applied.filter(it => it.at <= now) == applied
      prove first.as_of(applied, now) == floor.after(event)
    }
  }
}

proof fn later_events_wait(
  stretch: Stretch,
  layout: Layout,
  floor: Floor,
  first: Floor,
  events: [Event],
  used: Size,
) {
  require used <= events.size, has_applied(floor, first, events[..used], stretch.from)
  require is_steady(stretch, layout, floor),
    every at in used..events.size { events[at].at >= stretch.to }
  claim is_true_to(stretch, layout, first, events)

  prove events == events[..used] + events[used..]
  prove every now: Moment {
    if stretch.from <= now < stretch.to {
      stretch.diagnosis.describes(layout, first.as_of(events, now), now)
    }
  } by {
    prove events[used..].filter(event => event.at <= now).is_empty()
    prove first.as_of(events, now) == first.as_of(events[..used], now)
    waits.describes_alike(stretch.diagnosis, layout, floor, stretch.from, floor, now)
    waits.describes_alike(stretch.diagnosis, layout, floor, now, first.as_of(events, now), now)
  }
}
