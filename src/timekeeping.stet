// Keeps the server's time, which everything else goes by. It follows the machine's clock where it
// can, and otherwise runs on by the steady clock, which can't be set.
must only panic explicitly

import tasks

const max_jump = 24h
const max_difference = 5s  // Beyond this, planners and the log are warned.
const watch_interval = 1s

// The three clocks at one instant. The steady clock counts real time, from an arbitrary start.
pub type Reading { steady: Duration, machine: Moment, server: Moment }

pub shared port ServerClock = Reading { read }

// A start believes the machine's clock however far ahead it is, since the server may have been down
// for that long.
pub fn start(saved: Moment) -> Reading {
  claim result.server == max(saved, result.machine)

  (machine, steady) = read_clocks()
  Reading { steady, machine, server: max(saved, machine) }
}

pub fn now() -> Moment { ServerClock.read().time() }

// The server's time in whole milliseconds.
pub fn Reading.time(self) -> Moment { @server.round_down(1ms) }

// Returns the machine's time, if it's too far from the server's.
pub fn Reading.warning(self) -> Moment? {
  if (@machine - @server).abs() > max_difference { @machine } else { none }
}

// Logs when the warning begins and when it ends, until it's canceled. It has a task to itself,
// since the counting can be held up by the disk.
pub fn keep_watch() {
  var was_warning = false
  loop {
    reading = ServerClock.read()
    is_warning = reading.warning() is not none
    if is_warning and not was_warning {
      Log.line("clock warning begins: machine={reading.machine} server={reading.time()}")
    } else if was_warning and not is_warning {
      Log.line("clock warning ends: the machine and the server are within {max_difference} again")
    }

    was_warning = is_warning
    if tasks.sleep(watch_interval) is not :woke { return }
  }
}

fn Reading.read(edit self) -> Reading {
  (machine, steady) = read_clocks()
  self = @next(machine, steady)
  self
}

// The machine's clock comes first, so that a pause between the two can't put the server ahead.
fn read_clocks() -> (Moment, Duration) { (Clock.now(), Clock.monotonic_micros() * 1us) }

// If the machine's clock has been changed, that's taken to have happened just after this reading.
fn Reading.next(self, machine: Moment, steady: Duration) -> Reading {
  // These are in microseconds, and `lead` is how far the machine's clock is ahead.
  spec real = steady.micros() - @steady.micros()
  spec passed = result.server.micros() - @server.micros()
  spec lead = machine.micros() - (@server.micros() + real)
  spec is_slow = -100 < 100 * passed - 99 * real < 100

  claim result.machine == machine and result.steady == steady
  claim if @can_reach(steady) {
    if lead > 24h.micros() {
      passed == real
    } else {
      result.server == machine or (result.server > machine and is_slow)
    }
  }

  // **Whatever the machine's clock says, the time never stands still, goes back or skips over a
  // day.**
  claim if @can_reach(steady) {
    0 <= passed <= real + 24h.micros() and 100 * passed > 99 * real - 100
  }

  at_real_speed = @server + (steady - @steady)
  slowly = @server + (slowed(steady) - slowed(@steady))
  server = if machine - at_real_speed > max_jump { at_real_speed } else { max(slowly, machine) }
  Reading { steady, machine, server }
}

// This is applied to the steady clock, and not to each step of it. Steps can be a few microseconds
// long, so their rounding would add up.
fn slowed(steady: Duration) -> Duration { steady - steady / 100 }

// The steady clock hasn't gone back, and the time is short of where a Moment ends, in 18,000 years.
spec fn Reading.can_reach(self, steady: Duration) -> Bool {
  0s <= @steady <= steady and @server.micros() + steady.micros() - @steady.micros() <= 1 << 59
}

// While the machine's clock is left alone, the time doesn't depend on how often it's read.
pub proof fn reading_changes_nothing(
  first: Reading,
  machine: Moment,
  steady: Duration,
  later: Duration,
) {
  require first.can_reach(steady) and first.can_reach(later) and steady <= later
  require machine.micros() + later.micros() - steady.micros() <= 1 << 59

  claim first.next(machine, steady).next(machine + (later - steady), later)
    == first.next(machine + (later - steady), later)
}
