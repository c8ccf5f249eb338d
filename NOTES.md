# Notes

## Rules that must always hold
1. Each station's busy, broken, starved, blocked, unknown and maintenance times add up exactly to the
   shift.
2. Time when a station is out of contact counts as unknown, and never as what it last said. That
   holds however many are cut off with it, and even if the disk fails.
3. The bottleneck of the factory, or of an area, is whichever of its stations has been busy or broken for
   longest without a break, and nobody if none is busy or broken. It's never a station that's starved,
   blocked or in maintenance.
4. Every circle of blocked stations is reported as gridlock, and nothing else is.
5. Each moment that a station is idle is charged to exactly one cause, which its waits lead to, and never
   to a station in maintenance. So an area's `held_up_by` and `other_idle` add up exactly to its stations'
   starved and blocked time.
6. The periods of the factory, and those of each area, cover the counted shift with no gap or overlap,
   and each names the bottleneck of its time.
7. A finished shift's times, periods and gridlocks never change, and nor does anything in its area
   reports, whatever is done to the factory file.
8. A report is timed when it's read, however slow the disk and whatever other stations do. If it gets OK,
   the live views have shown it from that time, and it's counted once, even if the server crashes.
9. A connection that has been replaced gives up its place, and its closing never affects the station's
   newer one.
10. A start that can't listen changes no report, and no start moves the end of a shift that had begun
    by the last save.
11. The running server's time never stands still or goes back. That and the rules above hold whatever
    the machine's clock does.

## Other rules
These are the rules that neither SPEC.md nor README.md gives.

### Bottlenecks and gridlocks
- The bottleneck is chosen from all the stations, and not just those that others wait on. So one that has
  been broken all day is the bottleneck even if it causes no idle time.
- A spell is measured up to the moment, and not to its eventual end, so the live views agree with the
  shift's report. Of spells that began in the same millisecond, the first in the factory file wins.
- A wait, maintenance or loss of contact ends a spell even if it lasts less than a millisecond.
- A circle of blocked stations is a gridlock even if one of them has another exit, unless it names that
  exit and the exit isn't in maintenance.
- A station is only passed over while its `MAINTENANCE` is believed. After that, waits lead to it
  again, including one that named it meanwhile.

### Shifts and their reports
- Shifts follow the local clocks, so one can be an hour longer or shorter. A change at a time that
  the clocks skip comes that much later, and one at a time that they repeat comes the first time.
- Until the counting reaches a shift that has begun, its report has only zeros, and a plain `SHIFT`
  still gives the one before.
- A spell goes on from one shift into the next. A bottleneck's period or a gridlock that does so is
  listed in both shifts, each with its own part.
- A gridlock that gains or loses a station is listed again from that moment. One that lasts less
  than a millisecond isn't listed.

### Connections
- Silence becomes lost contact when the contact timeout runs out, and not back at the last report. A
  closed connection is lost contact at once, and a station is unknown from each sign-in until it reports.
- A station's connection is closed when it has been silent for the contact timeout, both in real time
  and by the server's. A planner's is closed after a real hour. Neither gets an `ERR` line.
- A sign-in with the right token replaces the station's old connection even if it then gets `ERR down`.
- If a connection is replaced while its last line is being saved, that line gets OK if it's on disk
  within three seconds. Otherwise there's only `ERR replaced`, though a report is still counted up to
  the new sign-in if its save succeeds. A client that has stopped reading may not get the error.
- Sign-ins, reports and hang-ups are saved in the order that they were read. If a save fails, every
  sign-in and report that's waiting gets `ERR down`, and the hang-ups are tried again.
- Short tokens are accepted. A client that has signed in has no quota, so it can fill the connections or
  the disk.

### Starts, stops and the clock
- The server doesn't start if it can't write to its disk.
- The first shift is unknown up to the server's first start.
- A shutdown saves the hang-ups and the server's time, and waits a second at most for that. If the disk
  is too slow, or after a crash, the stations are unknown from the last save, which is normally at most
  five seconds earlier. A start with the clock behind goes on from that save, which may be before the
  last time that `NOW` showed.
- If the counting runs out of memory it's tried again. After twelve such turns in a row the server exits.
- The clocks are compared at each request and once a second. A clock warning that lasts less than a
  second may not be logged, and one that outlasts a restart is logged again.

### The factory file, and changes to it
- An `area` of `null` is no area. A query for a name that no area could have gets `ERR no_such_area`.
- A station that's added in mid-shift is unknown until then, and one that's removed is unknown from then
  on. A renamed station counts as both. One that's removed and put back in the same shift keeps its area.
- A station that's moved in mid-shift can be its new area's bottleneck in the live views, and its old
  area's in that shift's report.
- If the server was down across a change of shift, stations are added and removed from the shift in which
  it stopped, and a move to another area shows from the shift after that.
- If the schedule is changed, the first new shift starts where the last old one ends. A start is itself a
  save, so the shifts that began while the server was down keep the schedule that it started with.
- In data that has no saved schedule, a shift that had begun but hadn't been counted yet follows the
  factory file.
- If `time_zone` is changed, a plain `SHIFT` shows even a finished shift in the new zone.
