# Reviews

## 8 January 2027, at 94769c0
One small bug. No panic, wrong bottleneck, wrong cause or sum that didn't add up was seen.

### Bug: a new schedule moves the end of a shift that has just begun
- **Input.** Run with `shift_changes` of T and T + 8 hours, where T is two seconds after the start. A
  station reports before T and again one second after it, and `SHIFT T` gives a shift from T to T + 8
  hours. Stop the server at once, by SIGTERM or a kill. Change the second time to T + 12 hours, start it,
  and ask `SHIFT T` again.
- **Right answer.** The same eight hours. NOTES.md says "If the schedule is changed, the running shift
  keeps its end". This one had begun, had a confirmed report in it, and had been shown with that end,
  though a plain `SHIFT` doesn't give it until the counting reaches it.
- **What it did.** The shift became twelve hours long, with no warning, in three tries of three:

      before: shift 2027-01-08T05:37:24.000+00:00 2027-01-08T13:37:24.000+00:00 counted_until=…
      after:  shift 2027-01-08T05:37:24.000+00:00 2027-01-08T17:37:24.000+00:00 counted_until=…

  Stopped seven seconds after T, it kept its end. So it takes a restart within seconds of a change of
  shift, such as one that's scheduled for then.

### For the owner to decide
The first two are NOTES.md's open questions, tried on examples/factory.json.

1. **Should the cost of servicing a tool with no spare be shown?** With robot in maintenance, a blocked
   stocker and a starved etch and wash all have `cause=outside`, and there's no bottleneck. That reads as
   a lack of supply or demand, when a service has stopped the whole line.
2. **Should waiting for a tool in maintenance be blamed on something else?** With wash in maintenance,
   robot says `BLOCKED wash`. If etch is blocked, `NOW` has `gridlock robot etch`, which it doesn't while
   wash is broken. If etch is busy, robot and stocker have `cause=station:etch`, though robot has said
   that it's waiting for wash.
3. **Should a replaced connection give up its place at once?** At README.md's 256 MB there's room for
   6,553 connections. When 5,000 stations connected again with their old connections left open, as after
   a network fault, about 1,550 got in. Then stations and a planner got `ERR full`. The old connections
   are kept for the contact timeout, which may be a day.
4. **Is it acceptable that a start counts its backlog before it listens?** With 5,000 stations, after a
   flood filled the queue and the server was killed, starts took 70 and 91 seconds. Every station is
   unknown meanwhile.
5. **Must it keep up with 1,000 changes a second at the largest size,** as README.md says it did? Here, on
   four cores with 100 areas and some maintenance, it was 30 seconds behind after 75 seconds of that, and
   37 with one large gridlock. It kept up with 300 a second.
6. **Should a start that fails leave no trace?** One that had the wrong factory file, and exited because
   its port was taken, still added that file's station to the running shift's report.

### What was tried
All of it was on the built server, over TCP.

- 2,100 random reports, hang-ups and reconnections, with stops, kills, nine-second shifts, a new layout and
  areas at each start, and names such as `OK`, `NOW` and `unknown`. Each `NOW` matched a separate model
  of README.md's rules. The 222 plain and area reports added up exactly, and matched it within 0.1 seconds.
- Wrong tokens, HTTP, lines of 512 and 513 bytes, a line cut short, silence, the years 0 and 9999, odd
  zones and shift times, and broken factory files.
- A second server on the same data, data behind a link, the folder replaced while in use, and each file of
  a small store cut, changed or removed. Each was refused or did no harm, except that a journal that's cut
  in half after a crash is taken for a torn write: that's logged, and the later history is gone.
- The data from before maintenance, whose saved time is seven weeks ahead of the clock.
- 5,000 stations as a chain, a hub and a mesh, with a full queue, a 13 GB report, 1,100 missed shifts
  (counted in 15 seconds), and 100 planners who read and paused at once.

A clock that's changed while the server runs, a change to or from summer time, and a full or stalled disk
weren't tried. Only their code was read.
