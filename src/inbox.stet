// What the server has read and not yet saved, in order of time, and which connections are heard.
//
// A sign-in or a report is refused if it can't be saved. The end of a connection can't be refused,
// so it stays until it has been saved, and nothing later is saved before it.
import ./floor { Event, Report }
import ./layout { StationId }

const max_items_per_save = 10_000  // enough for every station at once
const max_overdue_per_save = 100   // The store only finds room for a small change when it's full.

// One connection of a station. Its number is the ticket of its sign-in.
pub data Session { station: StationId, number: Ticket }

// Stands for something whose outcome a task is waiting for.
pub type Ticket = Int
pub type Outcome = waiting | saved | refused

// An item with no event only saves the time, and one with no ticket can't be refused.
data Item { at: Moment, event: Event?, ticket: Ticket? }

// The oldest items, to be saved in one change. They're overdue if an earlier try has failed.
pub data Save { size: Size, events: List<Event>, until: Moment, is_overdue: Bool }

data Link { number: Ticket, has_reported: Bool = false }

pub type Inbox {
  items: List<Item> = [],
  overdue: Size = 0,         // how many of the first items are left from a save that failed
  has_failed: Bool = false,  // whether nothing has been added since then
  last_ticket: Ticket = 0,
  outcomes: Map<Ticket, Outcome> = Map(),
  links: Map<StationId, Link> = Map(),  // each station's newest connection, while it's open
}
  // A connection that has been replaced is never heard again, since no ticket is given out twice.
  claim every method {
    @last_ticket >= old @last_ticket and every session: Session {
      if @is_heard(session) {
        (old self).is_heard(session) or session.number > old @last_ticket
      }
    }
  }

pub fn Inbox.new() -> Inbox { Inbox {} }

// ## The stations

pub fn Inbox.is_heard(self, session: Session) -> Bool {
  @links.get(session.station)?.number == session.number
}

// A station that connects again has lost its earlier connection, even if that still looks open.
pub fn Inbox.sign_in(edit self, station: StationId, now: Moment) -> Session {
  claim result.station == station and old @last_ticket < result.number <= @last_ticket
  claim every other: Session {
    @is_heard(other)
      == if other.station == station { other == result } else { (old self).is_heard(other) }
  }

  @unlink(station, now)
  number = @add_refusable(now, Event.lost_contact(now, station))
  @links[station] = Link { number }
  Session { station, number }
}

// Returns none if the station has connected again.
pub fn Inbox.report(
  edit self,
  session: Session,
  report: Report,
  now: Moment,
  timeout: Duration,
) -> Ticket? {
  claim (result is not none) == (old self).is_heard(session)
  claim if result is none {
    identical(self, old self)
  } else {
    event = Event { at: now, station: session.station, report, expires: now + timeout }
    @items == old @items + [Item { at: now, event, ticket: result }]
  }

  if not @is_heard(session) { return none }
  @links[session.station] = Link { number: session.number, has_reported: true }
  @add_refusable(now, Event { at: now, station: session.station, report, expires: now + timeout })
}

pub fn Inbox.hang_up(edit self, session: Session, now: Moment) {
  // **The end of a connection that has been replaced changes nothing.**
  claim if not (old self).is_heard(session) { identical(self, old self) }

  if @is_heard(session) { @unlink(session.station, now) }
}

// A station that hasn't reported is unknown already. So however long the disk fails, each station
// leaves one item at most.
fn Inbox.unlink(edit self, station: StationId, now: Moment) {
  if @links.swap_remove(station) is some(link) and link.has_reported {
    @add(Item { at: now, event: Event.lost_contact(now, station), ticket: none })
  }
}

pub fn Inbox.note_time(edit self, now: Moment) -> Ticket { @add_refusable(now, none) }

pub fn Inbox.events(self) -> List<Event> { @items.filter_map(item => item.event) }

pub fn Inbox.is_waiting(self, ticket: Ticket) -> Bool { @outcomes.get(ticket) is some(:waiting) }

// Returns whether it has been saved, and forgets the ticket.
pub fn Inbox.redeem(edit self, ticket: Ticket) -> Bool {
  @outcomes.swap_remove(ticket) is some(:saved)
}

fn Inbox.add_refusable(edit self, at: Moment, event: Event?) -> Ticket {
  @last_ticket += 1
  @outcomes[@last_ticket] = :waiting
  @add(Item { at, event, ticket: @last_ticket })
  @last_ticket
}

fn Inbox.add(edit self, item: Item) {
  @items.push(item)
  @has_failed = false
}

// ## Saving

// After a failure, the next try waits for something new.
pub fn Inbox.next_save(self) -> Save? {
  if @has_failed { return none }
  is_overdue = @overdue > 0
  limit = if is_overdue { min(@overdue, max_overdue_per_save) } else { max_items_per_save }
  oldest = @items.first_items(limit)
  Save {
    size: oldest.size,
    events: oldest.filter_map(item => item.event),
    until: (try oldest.last()).at,
    is_overdue,
  }
}

pub fn Inbox.mark_saved(edit self, count: Size) {
  settle(edit @outcomes, @items[..count], :saved)
  @items.remove_range(0, count)
  @overdue = max(@overdue - count, 0)
}

// A failure takes a while, so it counts for all that's waiting. If each tried in turn, a whole
// factory would take minutes to be told.
pub fn Inbox.mark_failed(edit self) {
  settle(edit @outcomes, @items, :refused)
  @items.retain(item => item.ticket is none)
  @overdue = @items.size
  @has_failed = true
}

fn settle(edit outcomes: Map<Ticket, Outcome>, items: [Item], outcome: Outcome) {
  for item in items {
    if item.ticket is some(ticket) and outcomes.has(ticket) { outcomes[ticket] = outcome }
  }
}
