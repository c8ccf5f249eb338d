# Reviews

## 8 January 2027, at 94769c0
One small bug. No panic, wrong bottleneck, wrong cause or sum that didn't add up was seen.

### Bug: a new schedule moves the end of a shift that has just begun
- **Input.** Run with `shift_changes` of T and T + 8 hours, where T is two seconds after the start. A
  station reports before T and again one second after it, and `SHIFT T` gives a shift from T to T + 8
  hours. Stop the server at once, by SIGTERM or a kill. Change the second time to T + 12 hours, start it,
  and ask `SHIFT T` again.
- **Right answer.** The same eight hours. NOTES.md says "If the schedule is changed, the running shift
  keeps its end". This one had begun, had a confirmed report in it, and had been shown with that end,
  though a plain `SHIFT` doesn't give it until the counting reaches it.
- **What it did.** The shift became twelve hours long, with no warning, in three tries of three:

      before: shift 2027-01-08T05:37:24.000+00:00 2027-01-08T13:37:24.000+00:00 counted_until=…
      after:  shift 2027-01-08T05:37:24.000+00:00 2027-01-08T17:37:24.000+00:00 counted_until=…

  Stopped seven seconds after T, it kept its end. So it takes a restart within seconds of a change of
  shift, such as one that's scheduled for then.

### For the owner to decide
The first two are NOTES.md's open questions, tried on examples/factory.json.

1. **Should the cost of servicing a tool with no spare be shown?** With robot in maintenance, a blocked
   stocker and a starved etch and wash all have `cause=outside`, and there's no bottleneck. That reads as
   a lack of supply or demand, when a service has stopped the whole line.
2. **Should waiting for a tool in maintenance be blamed on something else?** With wash in maintenance,
   robot says `BLOCKED wash`. If etch is blocked, `NOW` has `gridlock robot etch`, which it doesn't while
   wash is broken. If etch is busy, robot and stocker have `cause=station:etch`, though robot has said
   that it's waiting for wash.
3. **Should a replaced connection give up its place at once?** At README.md's 256 MB there's room for
   6,553 connections. When 5,000 stations connected again with their old connections left open, as after
   a network fault, about 1,550 got in. Then stations and a planner got `ERR full`. The old connections
   are kept for the contact timeout, which may be a day.
4. **Is it acceptable that a start counts its backlog before it listens?** With 5,000 stations, after a
   flood filled the queue and the server was killed, starts took 70 and 91 seconds. Every station is
   unknown meanwhile.
5. **Must it keep up with 1,000 changes a second at the largest size,** as README.md says it did? Here, on
   four cores with 100 areas and some maintenance, it was 30 seconds behind after 75 seconds of that, and
   37 with one large gridlock. It kept up with 300 a second.
6. **Should a start that fails leave no trace?** One that had the wrong factory file, and exited because
   its port was taken, still added that file's station to the running shift's report.

### What was tried
All of it was on the built server, over TCP.

- 2,100 random reports, hang-ups and reconnections, with stops, kills, nine-second shifts, a new layout and
  areas at each start, and names such as `OK`, `NOW` and `unknown`. Each `NOW` matched a separate model
  of README.md's rules. The 222 plain and area reports added up exactly, and matched it within 0.1 seconds.
- Wrong tokens, HTTP, lines of 512 and 513 bytes, a line cut short, silence, the years 0 and 9999, odd
  zones and shift times, and broken factory files.
- A second server on the same data, data behind a link, the folder replaced while in use, and each file of
  a small store cut, changed or removed. Each was refused or did no harm, except that a journal that's cut
  in half after a crash is taken for a torn write: that's logged, and the later history is gone.
- The data from before maintenance, whose saved time is seven weeks ahead of the clock.
- 5,000 stations as a chain, a hub and a mesh, with a full queue, a 13 GB report, 1,100 missed shifts
  (counted in 15 seconds), and 100 planners who read and paused at once.

A clock that's changed while the server runs, a change to or from summer time, and a full or stalled disk
weren't tried. Only their code was read.

## 8 January 2027, second review, at 35d72d8
This looked where the first didn't. One small bug. No confirmed report was lost to a failing disk, and
every shift report that was checked added up.

### Bug: while the disk is stalled, `NOW` names a starved station as the bottleneck
- **Input.** On examples/factory.json, etch reports `BUSY`, robot `BLOCKED etch` and wash `BUSY`, and each
  gets OK. Make syncs take four seconds, as `strace -f -p PID -e inject=fdatasync:delay_enter=4s` does.
  Etch sends `STARVED`. Three seconds later, ask for `NOW` and `AREA wet NOW`. Then end the stall, and
  read `SHIFT` once it has been counted.
- **Right answer.** Live and later, the same bottleneck for that moment, which is wash. NOTES.md says
  "what a planner reads live is what the shift's report says later", and SPEC.md that a starved station
  is never named. They allow a stall to make a report late, but this one was timed when it was sent.
- **What it did.** Both live views named etch, with no warning, three seconds into the time that the
  server counts it as starved:

      NOW:   now 2027-01-08T14:04:04.658+08:00
             bottleneck etch
             station etch busy spell=3.306
      SHIFT: bottleneck 2027-01-08T14:04:01.656+08:00 2027-01-08T14:04:06.337+08:00 wash …

  It happened in every try, and also with `BLOCKED` and `MAINTENANCE`. It only lasts until the report
  gets its OK, and the history is right.

### For the owner to decide
1. **May other stations' hang-ups make a report late?** In a stall, two stations hung up, a third sent
   `STARVED`, and three seconds later a fourth hung up. The third's report was given that last time, so
   `SHIFT` has it as the bottleneck for three seconds too long. Without the hang-ups it was timed rightly.
   README.md warns of late reports, but only behind the station's own last one, which here was on disk.
2. **Should damage to an old shift stop the new ones?** One bit was changed in a file of history. At
   first one shift gave `ERR down`, and the log asked for a backup. About 4,000 shifts later, with 2,000
   stations and 256 MB, the counting stopped while reports still got OK. The next start failed, so `NOW`
   was lost too. README.md doesn't ask for regular backups.
3. **Should a first start believe a clock that says 1970?** After the clock is put right and the server is
   restarted, as README.md advises, it saves 57 years of unknown shifts. That took 9 seconds with four
   stations. With 5,000 it did four years in a minute, and had used 430 MB, while today's shift had only
   zeros.
4. **Should README.md say that the time zones are built in?** They're those of 2026f, and updating the
   machine's won't change them. Here the two already differ by an hour for Casablanca and Havana, the
   machine's being older. If a factory's clocks get a new rule, its shifts are off until a new build.

### What was tried
All of it was on the built server, over TCP. The date and the disk's answers were changed for that process
alone, so the disk was never really full, and a power cut wasn't tried.

- Both changes of summer time in 14 zones, in 2027 and 2040, with shifts that change in the skipped and
  repeated hours. The 1,392 reports matched Python's zoneinfo, apart from the two zones above.
- The clock set back an hour across a change of shift, and ahead by just over and just under a day.
- Twelve stations reporting at once through 90 spells of a full, failing, read-only or slow disk, with 18
  stops and kills during those. Each station's totals were within what its confirmed and refused reports
  allow, and no finished report changed. Also a stall of 45 seconds, and a paused process.
- Going from the server before maintenance to this one and back, after kills and stops. The older one
  refused data with maintenance in it, and left it usable. Thirty copies of a folder in use all opened.
- Misspelled and repeated keys in the factory file, odd lists of tokens, CRLF, half-closed connections,
  and 5,000 queries sent at once.
- An area's report from a shift with 100,000 gridlocks elsewhere, which didn't hold up a station.
- At 256 MB, each of 5,000 stations holding up all 100 areas, and then all being renamed in mid-shift.
  From the third such renaming in one shift, memory ran short and planners were cut off with no `ERR`.
  No real factory would do that, so it isn't counted as a bug.
