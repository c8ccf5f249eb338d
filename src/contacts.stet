// Saves when the stations are in contact, and what they report.
//
// The end of a connection can't be refused, as a report can. If the store won't take it, it's kept
// in memory, and no later time is saved until it has been. So it's still counted at the moment that
// it happened, and a crash meanwhile leaves every station unknown from before then.
import error
import semaphore
import tasks
import server/rules
import server/saved_state
import ./floor { Floor, Report }
import ./layout { StationId }
import ./state { database, Ending, Session, State }
import ./timekeeping

const endings_per_change = 100  // A change that fails is tried again at each report.

// Each has a session that's still in the store, so there are about as many as stations at most.
pub type Endings { waiting: List<Ending> = [] }

pub fn Endings.new() -> Endings { Endings {} }

fn Endings.add(edit self, ending: Ending) { @waiting.push(ending) }
fn Endings.all(self) -> List<Ending> { @waiting }
fn Endings.oldest(self) -> List<Ending> { copy @waiting.first_items(endings_per_change) }
fn Endings.forget_oldest(edit self, count: Size) { @waiting.remove_range(0, count) }

pub shared port Unsaved = Endings { add, all, oldest, forget_oldest }

// One task at a time saves the endings, and the others wait for it.
pub shared port Saver = semaphore.Semaphore

// However a station's connection ends, even in a panic, its Contact is dropped.
pub unique type Contact { session: Session } cleanup end(session)

pub fn Contact.new(station: StationId) -> Contact {
  now = timekeeping.now()
  Contact { session: change((state, _) => state.begin_session(station, now)) }
}

pub fn Contact.report(self, report: Report, timeout: Duration) {
  now = timekeeping.now()
  change((state, _) => state.report(@session, report, now, timeout))
}

fn end(session: Session) {
  ending = Ending { session, at: timekeeping.now() }
  change((state, tx) => {
    tx.allow_when_full()
    state.end_sessions([ending])
  }) catch e {
    Unsaved.add(ending)
    Log.line("can't save the end of a station's connection yet: {e}")
  }
}

pub fn advance_clock() {
  now = timekeeping.now()
  change((state, _) => state.advance_clock(now))
}

pub fn latest_floor(state: State) -> Floor { state.latest_floor(Unsaved.all()) }

// While the server runs, every change that moves the saved time goes through here.
fn change<T: Copy + Owned, E: Copy + Owned>(make_edit: saved_state.Edit<State, T, E>) -> T {
  save_endings()
  database.change(rules.no_caller(), make_edit)
}

fn save_endings() {
  if Unsaved.oldest().is_empty() { return }
  semaphore.with_permit(Saver, () => {
    loop {
      endings = Unsaved.oldest()
      if endings.is_empty() { return }
      database.change(rules.no_caller(), (state, tx) => {
        tx.allow_when_full()
        state.end_sessions(endings)
      })

      Unsaved.forget_oldest(endings.size)
    }
  }) catch tasks.CancelReason(_) {
    fail error.other("canceled while the ends of connections were being saved")
  }
}
