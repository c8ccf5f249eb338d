# Moving Bottleneck Finder

In a chip factory, robots and conveyors carry boxes of wafers between stations, and the holdup keeps
moving. This server tells the factory's planners which station is the holdup at each moment, and how
much idle time it causes elsewhere.

Each station reports over TCP whenever it becomes busy, broken, starved of work or blocked by a full
exit, or goes out for planned maintenance. A busy or broken station is *active*, and a starved or blocked
one is *idle*. A station's *spell* is how long it has been active without a break, and the *bottleneck*
is the station with the longest spell. The server also traces each idle station's wait to its cause, and
reports any circle of blocked stations as a *gridlock*. Planners can see all of that live, or read it for
any shift, for the whole factory or for one area.

## Trying it
Run this in bash, from the project's top folder. In [the example factory](examples/factory.json), a
robot takes boxes from a stocker to an etcher, and then to a washer.

    stet build
    STATION_TOKEN=$(od -An -N16 -tx1 /dev/urandom | tr -d ' ')
    PLANNER_TOKEN=$(od -An -N16 -tx1 /dev/urandom | tr -d ' ')
    STATION_TOKENS=tools:$STATION_TOKEN PLANNER_TOKENS=ann:$PLANNER_TOKEN \
      tmp/main --listen 127.0.0.1:7000 --factory examples/factory.json --data "$(mktemp -d)" &
    sleep 2

    # The etcher breaks down, the robot waits for it, and a planner takes a look.
    exec 3<>/dev/tcp/127.0.0.1/7000 4<>/dev/tcp/127.0.0.1/7000 5<>/dev/tcp/127.0.0.1/7000
    printf 'STATION etch %s\nBROKEN\n' $STATION_TOKEN >&3
    sleep 1
    printf 'STATION robot %s\nBLOCKED etch\n' $STATION_TOKEN >&4
    sleep 8
    printf 'PLANNER %s\nNOW\nSHIFT\n' $PLANNER_TOKEN >&5
    timeout 1 cat <&5
    kill $!

The server prints a few lines as it starts, which are explained below. Then the planner reads this,
though your times will differ:

    OK
    now 2027-01-08T15:49:54.605+08:00
    bottleneck etch
    area transport no_bottleneck
    area wet bottleneck=etch
    station stocker unknown
    station robot blocked cause=station:etch
    station etch broken spell=9.002
    station wash unknown
    OK
    shift 2027-01-08T14:00:00.000+08:00 2027-01-08T22:00:00.000+08:00 counted_until=2027-01-08T15:49:53.612+08:00
    no_bottleneck 2027-01-08T14:00:00.000+08:00 2027-01-08T15:49:45.603+08:00
    bottleneck 2027-01-08T15:49:45.603+08:00 2027-01-08T15:49:53.612+08:00 etch idle_caused=7.008
    station stocker busy=0.000 broken=0.000 starved=0.000 blocked=0.000 unknown=6593.612 as_bottleneck=0.000 idle_caused=0.000
    station robot busy=0.000 broken=0.000 starved=0.000 blocked=7.008 unknown=6586.604 as_bottleneck=0.000 idle_caused=0.000
    station etch busy=0.000 broken=8.009 starved=0.000 blocked=0.000 unknown=6585.603 as_bottleneck=8.009 idle_caused=7.008
    station wash busy=0.000 broken=0.000 starved=0.000 blocked=0.000 unknown=6593.612 as_bottleneck=0.000 idle_caused=0.000
    other_idle gridlock=0.000 unknown=0.000 outside=0.000 circle=0.000
    OK

The first `OK` accepts the planner's token. The answer to `NOW` says that etch is the bottleneck, and
that the robot is waiting for it. The answer to `SHIFT` gives the running shift's bottlenecks so far, and
each station's times in seconds. The robot's blocked time is charged to etch, as its `idle_caused`. Any
time when a station wasn't in contact is `unknown`.

## Running it in a factory
| Setting | Meaning |
|-|-|
| `--listen HOST:PORT` | Where stations and planners connect |
| `--factory FILE` | The file that describes the factory |
| `--data DIR` | The folder that holds the history, which is `data` by default |
| `STATION_TOKENS`, `PLANNER_TOKENS` | Who may report, and who may read. Each variable lists `name:token` pairs, with commas between them |

### The factory file
This JSON file is read at each start, and may be changed between starts.
A shift that had begun by the server's last save keeps its end, and a new schedule or time zone applies
after that.

| Field | Meaning |
|-|-|
| `time_zone` | An IANA name, such as `Asia/Taipei` |
| `shift_changes` | The local times at which shifts change, every day |
| `contact_timeout_seconds` | How long a report is believed: from 1 to 86400, and 30 by default |
| `stations` | Each has a `name`, the `exits` that it passes boxes to, and perhaps an `area`. Robots and conveyors are stations too |

A station's or an area's name has 1 to 64 letters, digits, dots, dashes or underscores. There may be
5,000 stations, 50,000 exits in all, and 100 areas. A field that isn't listed here stops the start.

### Starting and stopping
The server prints `listening on HOST:PORT` when it's ready, and SIGTERM or Ctrl-C stops it. A first
start also says that it has made an empty store, and prints two warnings, neither of which stops it:

- The line about `DATA_THERE` says that the data folder had no history. Set `DATA_THERE=1` for all later
  starts. The server then refuses a mistyped or missing folder, where it would begin an empty history.
- The line about `BACKUP_SENT` says that the server knows of no backup on another machine, and it's
  repeated at each start. If you use Stet's backup tool, set `BACKUP_SENT` to the folder where that
  leaves its receipt. If you copy the data yourself, set `BACKUP_SENT=none` to silence the line.

| Exit code | Meaning |
|-|-|
| 0 | The server was stopped, and shut down cleanly |
| 1 | It couldn't listen, in which case no report has changed, or it failed in some other way |
| 2 | A setting or the factory file is wrong, or this build can't keep the data that's in the folder |
| 3 | Another server is using the data folder, or the folder is older than its last backup |
| 4 | The data is damaged |
| 101, 102 | The server met a bug, or ran out of memory |
| 143 | It was stopped in the middle of a save |

### Before you rely on it
- **Keep the server on a trusted network.** Nothing is encrypted, and any station token can report as
  any station.
- **Take regular backups,** since damaged history can stop the counting, even while reports still get
  `OK`, and then stop the next start. One way is to stop the server and copy the whole data folder.
- **The history in `--data` is kept forever,** so watch the disk. It grows little in ordinary use, but
  a large gridlock that changes at every report can add about 200 MB a minute.
- **A stalled disk can make a station's next line late.** That line, or its hang-up, isn't read or
  timed until the same station's last one is on disk. So a stall of four seconds can make it four
  seconds late. What other stations do never delays it.
- **The live views don't wait for the disk.** They show each report, sign-in and hang-up from when it's
  read. If a report is then lost to a failed save or a crash, `SHIFT` may differ from what they showed.
  Only `OK` means that it's on disk.
- **Check the machine's clock before any start.** A first start believes a clock that's far behind, and
  any start believes one that's far ahead. "When the machine's clock is wrong" has the cures.
- **The time zones are built in,** so a new rule for your factory's clocks needs a new build, with a
  version of Stet that has the rule. Updating the machine's zones changes nothing.
- **A start counts the reports that were waiting before it serves anyone.** In a large factory that can
  take over a minute. Clients wait meanwhile, and every station is unknown.
- **Whether the counting keeps up with 1,000 changes a second depends on the machine.** With the largest
  factory, one machine with four cores did, and another kept up with 300 but not with 1,000. Shift reports
  lag while the counting is behind, and once a million reports are waiting, the next gets `ERR down`.
- **Give the largest factory 256 MB of memory or more,** and another 3 MB for each planner who may be
  reading a shift at the same moment.
- **Keep a copy of the data before an upgrade.** Data from older servers still opens, but they may not be
  able to read it afterward. Some of them didn't save their schedule, so don't change it in the same
  start as you upgrade.

## The protocol
A request is one line of up to 512 bytes before its newline, and its reply ends with the line `OK`. After
`ERR reason` the server closes the connection.

**A station** begins with `STATION name token`, and then sends one of these whenever it changes:

    BUSY      BROKEN      STARVED [feeder]      BLOCKED [exit]      MAINTENANCE

The server times each report itself, and answers once it's on disk. A station has to keep its
connection open and repeat its report within the contact timeout, or it becomes `unknown`.

**A planner** begins with `PLANNER token`. Durations are in seconds, and times are in RFC 3339.

`NOW` shows the factory at this moment. There's no `bottleneck` line if no station is active.

    now TIME
    clock_warning machine=TIME                      (only while the clock is wrong: see below)
    bottleneck NAME
    area NAME bottleneck=STATION                    (or no_bottleneck; in the file's order)
    gridlock NAME NAME …
    station NAME busy spell=6.004
    station NAME blocked cause=station:etch
    station NAME maintenance

`SHIFT [TIME]` reports on the shift that includes that time, or else on the running shift, which is
counted every five seconds.

    shift START END finished                        (or counted_until=TIME)
    bottleneck FROM TO NAME idle_caused=…           (these two kinds are the periods, which
    no_bottleneck FROM TO                            follow each other through the shift)
    gridlock FROM TO NAME NAME …
    station NAME busy=… broken=… starved=… blocked=… unknown=… as_bottleneck=… idle_caused=…
    other_idle gridlock=… unknown=… outside=… circle=…

The errors are `bad_command`, `too_long`, `bad_token`, `try_later`, `no_such_station`,
`not_a_feeder`, `not_an_exit`, `replaced` (the station has connected again), `bad_time`,
`no_such_shift`, `no_such_area`, `full` and `down` (the store failed, and a report may or may not have
been saved).

- `try_later` only goes to a public Internet address, which may send 30 wrong tokens and then one
  more every two seconds. Loopback and private addresses are never limited, and a token of 16 bytes
  or more is always checked. So nothing slows guessing on a factory's network: use random tokens.
- `full` goes to a new client once connections hold about three quarters of the process's limit on
  open files, or fewer if it has little memory. Clients that have signed in keep their places. Leave
  some room to spare, since a station needs a free place to sign in again.
- `replaced` goes to a station's old connection as soon as the station signs in on another, without the
  old one having to send anything. Its place is free within five seconds, even if the disk is stalled.

## How idle time is traced
A starved station waits on the feeder that it names, or else on all its feeders, and a blocked one
likewise on its exits. The server follows those waits through other idle stations, and charges the
time to the first of these that they reach:

1. `gridlock`: a circle of blocked stations.
2. `station:NAME`: a busy or broken station, and of several, the one with the longest spell. This is
   its `idle_caused`, whether or not it's the factory's bottleneck.
3. `unknown`: a station that's out of contact.
4. `outside`: a station that's starved with no feeders, or blocked with no exits.
5. `circle`: none of those, so the waits only go around, as on an empty loop of conveyors.

## Planned maintenance
A station that's out for planned work reports `MAINTENANCE`, and repeats it like any other report. It's
then neither active nor idle, so its spell ends. It's never the bottleneck of the factory or of an area,
and no idle time is charged to it. What it was charged with beforehand stays.

Boxes are routed around it, so tracing doesn't count it as a feeder or an exit:

- A starved station waits on its other feeders, and a blocked one on its other exits, even if it named
  the one that's in maintenance. Those waits can make a gridlock, like any others.
- If it has no other, its idle time is `outside`.

In the plain and area shift reports, this time is a sixth part of the station's shift. Its line ends
with it, but only if it had any in that shift:

    station spare busy=10.000 broken=20.000 … as_bottleneck=20.000 idle_caused=30.000 maintenance=30.000

## Areas
An area's bottleneck is chosen as the factory's is, but among its own stations. Waits are still
followed through the whole factory, so areas change no cause. A station with no `area` is in none.

`AREA NAME NOW` is like `NOW`, with no `area` lines. It has that area's bottleneck, each gridlock that
includes one of its stations, and only its own stations.

`AREA NAME SHIFT [TIME]` picks its shift as `SHIFT` does. In this `AREA wet SHIFT`, etch was broken for
20 seconds, which kept wash and two stations outside the area idle. Then the area waited for the robot.

    shift 2027-03-01T14:00:00.000+08:00 2027-03-01T22:00:00.000+08:00 finished
    no_bottleneck 2027-03-01T14:00:00.000+08:00 2027-03-01T17:00:10.000+08:00
    bottleneck 2027-03-01T17:00:10.000+08:00 2027-03-01T17:00:30.000+08:00 etch idle_caused=60.000
    no_bottleneck 2027-03-01T17:00:30.000+08:00 2027-03-01T17:00:35.000+08:00
    bottleneck 2027-03-01T17:00:35.000+08:00 2027-03-01T17:00:45.000+08:00 wash idle_caused=0.000
    no_bottleneck 2027-03-01T17:00:45.000+08:00 2027-03-01T22:00:00.000+08:00
    station etch busy=0.000 broken=20.000 starved=15.000 … as_bottleneck=20.000 idle_caused=60.000
    station wash busy=10.000 broken=0.000 starved=25.000 … as_bottleneck=10.000 idle_caused=0.000
    held_up_by robot idle=20.000
    held_up_by etch idle=20.000
    other_idle gridlock=0.000 unknown=0.000 outside=0.000 circle=0.000

- The periods and `as_bottleneck` are the area's own. `idle_caused` is idle time anywhere in the factory.
- After the periods come the plain report's `gridlock` lines that include one of the area's stations.
- `held_up_by` lists each station, in the area or not, that was charged with any of the area's starved
  or blocked time. The largest is first, and ties are in the plain report's order. `other_idle` is the
  rest of that time.

**When the factory file changes,** the live views follow it from the next start. A shift's reports keep
each station in the area, or in none, that it had on entering that shift, so a move shows from the next
shift. A station that's added joins its area at once, and one that's removed stays in that shift's
report. A finished shift's area reports never change, and keep their time zone. Data from before there
were areas still opens, with its stations in no area for the shifts that it has.

An area that the file doesn't have (for `NOW`), or that the shift doesn't have (for `SHIFT`), gets
`ERR no_such_area`. The errors `bad_time` and `no_such_shift` come before that.

## When the machine's clock is wrong
Reports, expiries, spells and shifts all go by the server's own time, which is normally the machine's.

| If the machine's clock is | The running server's time |
|-|-|
| Behind | Runs at 99% of real speed until they meet |
| Ahead by 24 hours or less | Jumps to it. The gap counts as silence, so a long one is mostly unknown |
| Further ahead | Ignores it, and goes on at real speed |

A start takes the later of the saved time and the machine's clock. Setting the clock back, or a jump
that's ignored, ends no spell or connection.

While the two differ by more than five seconds, `NOW` has a `clock_warning` with the machine's time.
The log says `clock warning begins` once, and `clock warning ends` once. Put the machine's clock
right, and keep these limits in mind:

- **While the server is ahead, durations are 1% short and shifts change early,** by as much as it's
  ahead. Divide by 0.99 for the real length.
- **An hour takes 100 hours to work off,** and a restart doesn't help. Either wait, or stop the server
  for as long as it's ahead. Nothing is recorded meanwhile, and the history has no gap to show for it.
- **A start believes a clock that's far ahead,** and the shifts up to then are finished as unknown for
  good. So check the clock before any start, and have the server start only after the machine has
  synchronized it. Short of waiting, the only cure is to restore a copy of `--data` from before that
  start, or to begin with an empty folder. If a clock that's being ignored is right, restart the server.
- **A first start also believes a clock that's far behind,** since it has no saved time. Once the clock is
  put right and the server is restarted, it saves every shift in between as unknown, which may be decades
  of them. The cure is an empty data folder.

## What's proved, and what's only tested
Stet's prover shows that a rule holds for every possible input, where a test only tries some. To check
both, run `stet prove --thorough` and then `stet test --thorough --scripts`.

The server saves each report as it arrives, and every few seconds it counts a *batch* of the saved reports
into the shift. The proofs cover what it works out for any one moment, and for any one batch. That the
batches join up into the right shift, and that the figures are printed rightly, is only tested.

### Proved
**What the stations are doing.** A station is as it last reported, or unknown once that report has
expired. A breakdown or a repeated report keeps its spell going, and a wait, maintenance or a gap in
contact ends it.

**The bottleneck.** The bottleneck of the factory, or of an area, is its active station with the longest
spell. So it's never starved, blocked, in maintenance or unknown, and there's always one if any of those
stations is active.

**Gridlocks and causes.** A station is in a gridlock exactly if it's on a circle of blocked stations, each
waiting on the next, and circles that share a station are one gridlock. An idle station's cause is the
first that its waits lead to, in the order under "How idle time is traced", and is never a station in
maintenance.

**The counting of each batch.**
- Each moment is counted once, as the reports up to that moment have it. A station's time goes to what it
  was doing, its idle time goes to its cause, and only the bottleneck gains `as_bottleneck` in the plain
  report.
- Each station's six times add up exactly to the shift, or to as much of it as has been counted.
- The idle time that's charged to causes equals the stations' starved and blocked time, both for the
  factory and for each area.
- The periods of the factory, and of each area, cover the counted time with no gap or overlap. Each names
  the bottleneck of every moment in it, and each of the factory's has the idle time that this station
  caused. The next shift starts where this one ends.
- Every gridlock is listed, for just the time that it lasted.
- A station keeps its area, and a changed factory file alters nothing that has been counted for it.

**The saved history,** provided that Stet's store works as it says. A finished shift's figures, and those
of its areas, are never changed or removed. The saved time never goes back. Reports wait in order of time,
and those that are saved in order keep their times, unless the saved time is already later. A batch takes
the oldest. It's only saved if the counting still stands where it began, and then just the reports that it
used stop waiting.

**The server's time,** provided that the system's timer of real time doesn't go back. While the server
runs, its time follows the table above to the microsecond. It moves on by at least 99% of the real time
that has passed, and no one jump is over 24 hours, though several jumps or a restart can skip more. While
the machine's clock is left alone, it makes no difference how often the server reads it.

**Who is heard.** No report or question is taken until a token of the right kind has been accepted. Only a
station's newest connection can report, and the end of an older one changes nothing.

### Checked as the server runs
Each save checks that the counting hasn't passed a waiting report or the saved time.

### Only tested
Most of the tests run the whole server on a simulated network, disk and clock.

- **Input and output.** Tests cover reading the factory file and the clients' lines, working out when
  shifts change, and looking up and printing each answer, error and clock warning. They check that a long
  report is as of one moment even if the planner pauses in it, and that no token is logged or saved.
- **Whole shifts.** The counting is compared with a separate, simple version of the rules, and has to give
  the same history however the batches are cut. That's also the check on which cause each part of an
  area's idle time goes to, and on an area's `as_bottleneck` and its periods' `idle_caused`. Tests check
  that each batch gets the right reports and factory, is small enough to save, and has its gridlocks and
  areas saved.
- **Crashes, disk faults and lost connections.** Tests check that a report that got `OK` survives them, and
  that a closed connection is lost contact even if hundreds can't be saved at once. They check that on a
  slow disk each line is shown and counted from when it's read, and a replaced connection closes in time.
- **Restarts.** Tests check that after a change to the factory file, each station keeps its totals and its
  area for the rest of the shift, a new one joins its area, and a finished area report prints the same.
  They check that a start that can't listen changes no later answer, that no start moves the end of a shift
  that had begun, that the server's time carries on across a restart, and that older data opens.
- **Size and speed.** Scripts run the real server with 5,000 stations, 50,000 exits and 100 areas, with
  more clients than it has room for, and with 500 stations connecting again. Nothing proves that the server
  never crashes or hangs.
