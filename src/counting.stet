// Counts the saved events into the books, in the background. A report only has to save one small
// row, and the large ones are rewritten every few seconds.
import cores
import tasks
import server/rules
import ./contacts
import ./factory { Factory }
import ./layout { Layout }
import ./schedule { Schedule }
import ./state { database }
import ./timekeeping

const interval = 5s
const max_stops_in_a_row = 12
const max_events_per_batch = 8_000  // Other changes wait while their rows are removed.

// Runs before any client is served. It counts what the last run left, by that run's layout and
// schedule, since the factory file may have changed.
pub fn start(factory: Factory) {
  if database.state().saved_layout() is some(layout) {
    catch_up(layout, database.state().saved_schedule() else factory.schedule)
  }

  now = timekeeping.now()
  database.change(rules.no_caller(), (state, tx) => {
    tx.allow_when_full()

    // allow(slow-guard): this runs once.
    state.restart(factory.layout, factory.schedule, now)
  })
}

// A turn may be stopped when memory is short, and the next goes on from its last save. If that
// keeps happening the server ends, since a start has more memory to count in.
pub fn keep_counting(factory: Factory) {
  var stops = 0
  loop {
    stops = {
      tasks.isolated(() => count_until_now(factory))
      0
    } catch e {
      if not tasks.is_canceled() { Log.line("can't count the latest reports yet: {e}") }
      if e is tasks.StopReport(_) { stops + 1 } else { stops }
    }

    if stops == max_stops_in_a_row { panic("the counting is stopped at every turn") }
    if tasks.sleep(interval) is not :woke { return }
  }
}

fn count_until_now(factory: Factory) {
  // If the queue is full, the clock may be waiting for room that only counting makes.
  contacts.save_time()
  catch_up(factory.layout, factory.schedule)
}

// Counts up to the saved clock. Every event that's saved after this begins is at least that late.
fn catch_up(layout: Layout, schedule: Schedule, max_events: Size = max_events_per_batch) {
  goal = database.state().clock
  loop {
    backlog = database.state().backlog(goal, max_events) else return
    count = cores.compute(() => backlog.count(layout, schedule)) else fail NoAnswer {}
    database.change(rules.no_caller(), (state, _) => state.save_count(count))
  }
}
