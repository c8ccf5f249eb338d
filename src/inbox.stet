// What the server has read and not yet saved, in order of time, and which connections are heard.
//
// A sign-in or a report is refused if it can't be saved. The end of a connection can't be refused,
// so it stays until it has been saved, and nothing later is saved before it.
import ./floor { Event, Report }
import ./layout { StationId }

const max_items_per_save = 10_000  // enough for every station at once
const max_overdue_per_save = 100   // The store only finds room for a small change when it's full.

// One connection of a station, known by the ticket of its sign-in.
pub data Session { station: StationId, ticket: Ticket }

// Stands for something whose outcome a task is waiting for.
pub type Ticket = Int
pub type Outcome = waiting | saved | refused

type Item =
  | line(Event, Ticket)   // A sign-in or a report.
  | hang_up(Event)        // The end of a connection, which nobody waits for.
  | time(Moment, Ticket)  // This only moves the saved time on.

fn Item.at(self) -> Moment {
  match self {
    :line(event, _) | :hang_up(event) => event.at
    :time(at, _) => at
  }
}

fn Item.event(self) -> Event? {
  match self {
    :line(event, _) | :hang_up(event) => event
    :time(_, _) => none
  }
}

// The oldest items, to be saved in one change. They're overdue if an earlier try has failed.
pub data Save { size: Size, events: List<Event>, until: Moment, is_overdue: Bool }

type Saving =
  | normal
  | paused                   // A save has failed, and the next try waits for a new item.
  | retrying(overdue: Size)  // This many of the first items are left from a save that failed.

fn Saving.with_overdue(count: Int) -> Saving {
  if count > 0 { :retrying(count) } else { :normal }
}

data OpenSession { ticket: Ticket, has_reported: Bool = false }

pub type Inbox {
  items: List<Item> = [],
  saving: Saving = :normal,
  last_ticket: Ticket = 0,
  outcomes: Map<Ticket, Outcome> = Map(),
  heard: Map<StationId, OpenSession> = Map(),  // each station's newest connection, while it's open
}
  // A connection that has been replaced is never heard again, since no ticket is given out twice.
  claim every method {
    @last_ticket >= old @last_ticket and every session: Session {
      if @is_heard(session) {
        (old self).is_heard(session) or session.ticket > old @last_ticket
      }
    }
  }

pub fn Inbox.new() -> Inbox { Inbox {} }

// ## The stations

pub fn Inbox.is_heard(self, session: Session) -> Bool {
  @heard.get(session.station)?.ticket == session.ticket
}

// A station that connects again has lost its earlier connection, even if that still looks open.
pub fn Inbox.sign_in(edit self, station: StationId, now: Moment) -> Session {
  claim result.station == station and old @last_ticket < result.ticket <= @last_ticket
  claim every other: Session {
    @is_heard(other)
      == if other.station == station { other == result } else { (old self).is_heard(other) }
  }

  @end_session(station, now)
  ticket = @new_ticket()
  @add(:line(Event.lost_contact(now, station), ticket))
  @heard[station] = OpenSession { ticket }
  Session { station, ticket }
}

// Returns none if the station has connected again.
pub fn Inbox.report(
  edit self,
  session: Session,
  report: Report,
  now: Moment,
  timeout: Duration,
) -> Ticket? {
  claim (result is not none) == (old self).is_heard(session)
  claim match result {
    none => identical(self, old self)
    some(ticket) => {
      event = Event { at: now, station: session.station, report, expires: now + timeout }
      @items == old @items + [Item.line(event, ticket)]
    }
  }

  if not @is_heard(session) { return none }
  @heard[session.station] = OpenSession { ticket: session.ticket, has_reported: true }
  ticket = @new_ticket()
  @add(:line(Event { at: now, station: session.station, report, expires: now + timeout }, ticket))
  ticket
}

pub fn Inbox.hang_up(edit self, session: Session, now: Moment) {
  // **The end of a connection that has been replaced changes nothing.**
  claim if not (old self).is_heard(session) { identical(self, old self) }

  if @is_heard(session) { @end_session(session.station, now) }
}

// A station that hasn't reported is unknown already. So however long the disk fails, each station
// leaves one item at most.
fn Inbox.end_session(edit self, station: StationId, now: Moment) {
  if @heard.swap_remove(station) is some(session) and session.has_reported {
    @add(:hang_up(Event.lost_contact(now, station)))
  }
}

pub fn Inbox.note_time(edit self, now: Moment) -> Ticket {
  ticket = @new_ticket()
  @add(:time(now, ticket))
  ticket
}

pub fn Inbox.events(self) -> List<Event> { @items.filter_map(item => item.event()) }

pub fn Inbox.is_waiting(self, ticket: Ticket) -> Bool { @outcomes.get(ticket) is some(:waiting) }

// Returns whether it has been saved, and forgets the ticket.
pub fn Inbox.redeem(edit self, ticket: Ticket) -> Bool {
  @outcomes.swap_remove(ticket) is some(:saved)
}

fn Inbox.new_ticket(edit self) -> Ticket {
  @last_ticket += 1
  @outcomes[@last_ticket] = :waiting
  @last_ticket
}

fn Inbox.add(edit self, item: Item) {
  if @saving is :paused { @saving = Saving.with_overdue(@items.size) }
  @items.push(item)
}

// ## Saving

pub fn Inbox.next_save(self) -> Save? {
  limit = match @saving {
    :normal => max_items_per_save
    :paused => return none
    :retrying(overdue) => min(overdue, max_overdue_per_save)
  }

  oldest = @items.first_items(limit)
  Save {
    size: oldest.size,
    events: oldest.filter_map(item => item.event()),
    until: (try oldest.last()).at(),
    is_overdue: @saving is :retrying(_),
  }
}

pub fn Inbox.mark_saved(edit self, count: Size) {
  settle(edit @outcomes, @items[..count], :saved)
  @items.remove_range(0, count)
  if @saving is :retrying(overdue) { @saving = Saving.with_overdue(overdue - count) }
}

// A failure takes a while, so it counts for all that's waiting. If each tried in turn, a whole
// factory would take minutes to be told.
pub fn Inbox.mark_failed(edit self) {
  settle(edit @outcomes, @items, :refused)
  @items.retain(item => item is :hang_up(_))
  @saving = :paused
}

fn settle(edit outcomes: Map<Ticket, Outcome>, items: [Item], outcome: Outcome) {
  for item in items {
    if item is :line(_, ticket) | :time(_, ticket) and outcomes.has(ticket) {
      outcomes[ticket] = outcome
    }
  }
}
