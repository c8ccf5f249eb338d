# Notes

## Open questions
None.

SPEC.md is a short brief, and the owner has decided these readings of it.

1. **Is the bottleneck chosen from the whole factory, or only from the stations that others wait
   on?** From the whole factory, as in the usual active period method. So a station that has been
   broken all day is the bottleneck even if nobody waits on it. Its idle time caused is then zero.
2. **Is a spell measured up to the moment, or to its eventual end?** Up to the moment. So what a
   planner reads live is what the shift's report says later, unless a failed save or a crash loses a
   report.
3. **Is a circle of blocked stations a gridlock if one of them has another exit?** Yes, unless that
   station says that it's waiting for the other exit, as in `BLOCKED etch-2`, and that one isn't in
   maintenance.
4. **When does silence become lost contact?** When the contact timeout runs out, and not back at
   the last report. A closed connection is lost contact at once.
5. **What should happen when the machine's clock is wrong?** The server keeps its own time and warns
   of the difference, by the rule in README.md.
6. **Should stations put their own times on their reports?** They don't, so their clocks don't
   matter. But a station's next line or hang-up isn't read until its own last line is on disk, so a
   disk that stalls for four seconds can make that one four seconds late.
7. **Is the factory's network trusted?** Yes. Any station token lets a client report as any station,
   short tokens are accepted, and a private address can guess thousands a second. Clients that have
   signed in have no quota, so one can fill the connections or the disk.
8. **How long is the history kept?** Forever. That's little in ordinary use, but a large gridlock that
   changes at every report can add about 200 MB a minute.
9. **If `time_zone` is changed, which zone is a finished shift shown in?** Its area reports keep the
   zone that it was finished in, and plain `SHIFT` follows the file.
10. **What is idle time charged to when all of a station's feeders, or all its exits, are in
    maintenance?** It's `outside`, as for a station that has none. So a report doesn't show what it cost
    to service a tool that has no spare.
11. **What does a station wait on if the neighbor that it names is in maintenance?** On all its other
    feeders or exits, as if it had named none, even if that makes a gridlock.

## Rules that must always hold
1. Each station's busy, broken, starved, blocked, unknown and maintenance times add up exactly to the
   shift.
2. Time when a station is out of contact counts as unknown, and never as what it last said. That
   holds however many are cut off with it, and even if the disk fails.
3. A starved or blocked station is never named as the bottleneck.
4. The bottleneck is the station that has been busy or broken for longest without a break.
5. Every circle of blocked stations is reported as gridlock, and nothing else is.
6. Each moment that a station is idle is charged to exactly one cause, which its waits lead to.
7. A report that was answered with OK is counted once, even if the server crashes.
8. A shift's periods follow each other from its start to its end, with no gap or overlap.
9. A finished shift's times, periods and gridlocks never change.
10. The running server's time never stands still or goes back. That and the rules above hold whatever
    the machine's clock does.
11. An area's `held_up_by` and `other_idle` times add up exactly to its stations' starved and blocked
    time.
12. An area's periods cover the counted shift with no gap or overlap. They name its busy or broken
    station with the longest spell whenever it has one, and nobody otherwise.
13. A finished shift's area reports never change, whatever is done to the factory file.
14. While a station is in maintenance, it's never the bottleneck of the factory or of an area, and no
    idle time is charged to it.
15. However slow the disk, a report is timed when it's read, whatever other stations do. If it gets OK,
    the live views have shown it from that time.
16. A connection that has been replaced gives up its place, and its closing never affects the station's
    newer one.
17. A start that can't listen changes no report, and no start moves the end of a shift that had begun
    by the last save.

## Other rules
- Busy and broken are both active, so a breakdown doesn't end a spell. Any wait, maintenance or loss of
  contact does, even one that lasts less than a millisecond.
- A station is only passed over while its `MAINTENANCE` is believed. After that, waits lead to it
  again, including one that named it meanwhile.
- Of spells that began in the same millisecond, the station that's first in the factory file wins.
- The clocks are compared at each request and once a second. A clock warning that lasts less than a
  second may not be logged, and one that outlasts a restart is logged again.
- A station's newest connection is the only one that's heard. The station is unknown from when it
  connects until it reports.
- Sign-ins, reports and hang-ups are saved in the order that they were read. If a save fails, every
  sign-in and report that's waiting gets `ERR down`, and the hang-ups are tried again.
- A sign-in with the right token replaces the station's old connection even if it then gets `ERR down`.
- If a connection is replaced while its last line is being saved, that line gets OK if it's on disk
  within three seconds. Otherwise there's only `ERR replaced`, though a report is still counted up to
  the new sign-in if its save succeeds. A client that has stopped reading may not get the error.
- A gridlock has only the stations on its circles, and circles that share a station are one
  gridlock. A loop of starved stations isn't a gridlock.
- Shifts follow the local clocks, so one can be an hour longer or shorter. A change at a time that
  the clocks skip comes that much later, and one at a time that they repeat comes the first time.
- Until the counting reaches a shift that has begun, its report has only zeros, and a plain `SHIFT`
  still gives the one before.
- A spell goes on from one shift into the next. A bottleneck's period or a gridlock that does so is
  listed in both shifts, each with its own part.
- A gridlock that gains or loses a station is listed again from that moment. One that lasts less
  than a millisecond isn't listed.
- The server doesn't start if it can't write to its disk.
- A start takes its port first, and then counts what the last run left. A client that connects
  meanwhile waits, and its lines are timed when they're read.
- After a crash, the stations are unknown from the server's last save, which is normally at most
  five seconds earlier. The first shift is unknown up to the server's first start.
- A shutdown saves the hang-ups and the server's time, and waits a second at most for that. If the disk
  is too slow, the stations are unknown from the last save. After that or a crash, a start with the clock
  behind goes on from the last save, which may be before the last time that `NOW` showed.
- If the counting runs out of memory it's tried again. After twelve such turns in a row the server
  exits, and the next start counts what was waiting before it serves anyone.
- A station that's added in mid-shift is unknown until then. One that's removed stays in that
  shift's report, and is unknown from then on. A renamed station counts as both. If the server was
  down across a change of shift, the new layout applies from the shift in which it stopped.
- A station keeps its area for the whole of a shift, even if it's removed and then put back in another.
  If the server was down across a change of shift, a move shows from the shift after the one in which
  it stopped.
- A station that's moved in mid-shift can be its new area's bottleneck in the live views, and its old
  area's in that shift's report.
- An `area` of `null` is no area. A query for a name that no area could have gets `ERR no_such_area`.
- If the schedule is changed, the first new shift starts where the last old one ends. A start is itself a
  save, so the shifts that began while the server was down keep the schedule that it started with.
- In data that has no saved schedule, a shift that had begun but hadn't been counted yet follows the
  factory file.
- A station's connection is closed when it has been silent for the contact timeout, both in real time
  and by the server's. A planner's is closed after a real hour.
