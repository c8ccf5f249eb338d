// Saves when the stations are in contact, and what they report.
//
// The end of a connection can't be refused, as a report can. So it's noted in memory at once, and
// no later time is saved until it has been. However long the store takes, it's counted at the
// moment that it happened, and a crash meanwhile leaves every station unknown from before then.
import error
import semaphore
import tasks
import server/rules
import server/saved_state
import ./floor { Floor, Report }
import ./layout { StationId }
import ./state { database, Ending, Session, State }
import ./timekeeping

const endings_per_change = 100  // A change that fails is tried again at each report.

pub type Endings {
  // These are in order of time. No connection begins until those before it are saved, so there are
  // about as many as were open at most.
  waiting: List<Ending> = [],
  failed_saves: Int = 0,
}

pub fn Endings.new() -> Endings { Endings {} }

fn Endings.add(edit self, ending: Ending) { @waiting.push(ending) }
fn Endings.all(self) -> List<Ending> { @waiting }
fn Endings.oldest(self) -> List<Ending> { copy @waiting.first_items(endings_per_change) }
fn Endings.forget_oldest(edit self, count: Size) { @waiting.remove_range(0, count) }

fn Endings.has_any_by(self, moment: Moment) -> Bool {
  @waiting.first() is some(it) and it.at <= moment
}

fn Endings.failures(self) -> Int { @failed_saves }
fn Endings.add_failure(edit self) { @failed_saves += 1 }

pub shared port Unsaved = Endings {
  add,
  all,
  oldest,
  forget_oldest,
  has_any_by,
  failures,
  add_failure,
}

// One task at a time saves the endings, and the others wait for it.
pub shared port Saver = semaphore.Semaphore

// However a station's connection ends, even in a panic, its Contact is dropped.
pub unique type Contact { session: Session } cleanup end(session)

pub fn Contact.new(station: StationId) -> Contact {
  now = timekeeping.now()
  Contact { session: change(now, (state, _) => state.begin_session(station, now)) }
}

pub fn Contact.report(self, report: Report, timeout: Duration) {
  now = timekeeping.now()
  change(now, (state, _) => state.report(@session, report, now, timeout))
}

fn end(session: Session) {
  now = timekeeping.now()
  Unsaved.add(Ending { session, at: now })
  save_endings(now) catch e {
    Log.line("can't save the end of a station's connection yet: {e}")
  }
}

pub fn advance_clock() {
  now = timekeeping.now()
  change(now, (state, _) => state.advance_clock(now))
}

pub fn latest_floor(state: State) -> Floor { state.latest_floor(Unsaved.all()) }

// While the server runs, every change that moves the saved time goes through here.
fn change<T: Copy + Owned, E: Copy + Owned>(
  now: Moment,
  make_edit: saved_state.Edit<State, T, E>,
) -> T {
  save_endings(now)
  database.change(rules.no_caller(), make_edit)
}

// Later endings aren't waited for, or a stream of them could hold up a report indefinitely.
fn save_endings(until: Moment) {
  if not Unsaved.has_any_by(until) { return }
  failures = Unsaved.failures()
  semaphore.with_permit(Saver, () => {
    while Unsaved.has_any_by(until) {
      // A failure takes a while, so it counts for every task that was waiting. If each tried in
      // turn, a whole factory would take minutes to be told.
      if Unsaved.failures() > failures {
        fail error.other("the last try at saving the ends of connections failed")
      }

      endings = Unsaved.oldest()
      database.change(rules.no_caller(), (state, tx) => {
        tx.allow_when_full()
        state.end_sessions(endings)
      }) catch e {
        Unsaved.add_failure()
        fail e
      }

      Unsaved.forget_oldest(endings.size)
    }
  }) catch tasks.CancelReason(_) {
    fail error.other("canceled while the ends of connections were being saved")
  }
}
