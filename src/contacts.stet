// Saves when the stations are in contact, and what they report.
//
// Each sign-in, report and hang-up is timed and put in the inbox as it's read, where the live views
// see it. One task saves the inbox in order. So however long the store takes, each is counted at
// the moment that it happened, and a crash meanwhile leaves every station unknown from before then.
import tasks
import server/rules
import ./floor { Floor, Report }
import ./inbox { Inbox, Save, Session, Ticket }
import ./layout { StationId }
import ./protocol { Refusal }
import ./state { database }
import ./timekeeping

const signed_in = tasks.Notify.new()
const item_added = tasks.Notify.new()
const save_ended = tasks.Notify.new()

pub shared port Unsaved = Inbox {
  is_heard,
  sign_in,
  report,
  hang_up,
  note_time,
  events,
  is_waiting,
  redeem,
  next_save,
  mark_saved,
  mark_failed,
}

// However a station's connection ends, even in a panic, its Contact is dropped.
pub unique type Contact { session: Session } cleanup hang_up(session)

// This replaces the station's earlier connection at once, without waiting for the disk.
pub fn Contact.new(station: StationId) -> Contact {
  contact = Contact { session: Unsaved.sign_in(station, timekeeping.now()) }
  contact.replacement().wake_all()
  contact
}

pub fn Contact.save_sign_in(self) {
  if not wait_for_save(@session.ticket) { fail Refusal.down }
}

pub fn Contact.station(self) -> StationId { @session.station }
pub fn Contact.is_replaced(self) -> Bool { not Unsaved.is_heard(@session) }

// This is woken whenever the station signs in.
pub fn Contact.replacement(self) -> tasks.Notify { signed_in.derive(@session.station) }

// Returns true once the report is on disk, or false at once if the connection has been replaced.
pub fn Contact.report(self, report: Report, timeout: Duration) -> Bool {
  ticket = Unsaved.report(@session, report, timekeeping.now(), timeout) else return false
  if not wait_for_save(ticket) { fail Refusal.down }
  true
}

fn hang_up(session: Session) {
  Unsaved.hang_up(session, timekeeping.now())
  item_added.wake_all()
}

// A failure is only logged.
pub fn save_time() { _ = wait_for_save(Unsaved.note_time(timekeeping.now())) }

// Just after a save, its events are in both places. Applying them again changes nothing, since each
// station has one report at most, and only a loss of contact can follow that.
pub fn latest_floor() -> Floor { database.state().latest_floor(Unsaved.events()) }

// Returns whether the item is on disk.
fn wait_for_save(ticket: Ticket) -> Bool {
  item_added.wake_all()
  _ = save_ended.wait_until(forever, () => not Unsaved.is_waiting(ticket))
  Unsaved.redeem(ticket)
}

// Runs until it's canceled. While the server runs, nothing else moves the saved time.
pub fn keep_saving() {
  while item_added.wait_for_item(() => Unsaved.next_save()) is :ok(next) {
    if try_save(next) { Unsaved.mark_saved(next.size) } else { Unsaved.mark_failed() }
    save_ended.wake_all()
  }
}

fn try_save(save: Save) -> Bool {
  tasks.isolated(() => database.change(rules.no_caller(), (state, tx) => {
    if save.is_overdue { tx.allow_when_full() }
    state.record(save.events, save.until)
  })) catch e {
    if not tasks.is_canceled() { Log.line("the store failed: {e}") }
    return false
  }

  true
}
