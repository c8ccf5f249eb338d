# Moving Bottleneck Finder

A chip factory's stations tell this server over TCP when they become busy, broken, starved or
blocked, or go out for planned maintenance. At each moment it names the bottleneck, which is the
station that has been busy or broken for longest without a break. It traces each idle station's wait
to its cause, and finds gridlocks. Planners can see all that live, or read it for any shift, for the
whole factory or for one area.

## Running it
In bash:

    stet build
    STATION_TOKEN=$(od -An -N16 -tx1 /dev/urandom | tr -d ' ')
    PLANNER_TOKEN=$(od -An -N16 -tx1 /dev/urandom | tr -d ' ')
    STATION_TOKENS=floor:$STATION_TOKEN PLANNER_TOKENS=ann:$PLANNER_TOKEN \
      tmp/main --listen 127.0.0.1:7000 --factory examples/factory.json --data data &
    sleep 2

    # The etcher breaks down, the robot waits for it, and a planner takes a look.
    exec 3<>/dev/tcp/127.0.0.1/7000 4<>/dev/tcp/127.0.0.1/7000 5<>/dev/tcp/127.0.0.1/7000
    printf 'STATION etch %s\nBROKEN\n' $STATION_TOKEN >&3
    printf 'STATION robot %s\nBLOCKED etch\n' $STATION_TOKEN >&4
    sleep 6
    printf 'PLANNER %s\nNOW\nSHIFT\nAREA transport SHIFT\n' $PLANNER_TOKEN >&5
    timeout 1 cat <&5
    kill $!

Each variable lists `name:token` pairs, with commas between them. Before you rely on it:

- **Keep the server on a trusted network.** Nothing is encrypted, and any station token can report as
  any station.
- **A stalled disk can make a station's next line late.** That line, or its hang-up, isn't read or
  timed until the same station's last one is on disk. So a stall of four seconds can make it four
  seconds late. What other stations do never delays it.
- **The live views don't wait for the disk.** They show each report, sign-in and hang-up from when it's
  read. If a report is then lost to a failed save or a crash, `SHIFT` may differ from what they showed.
  Only `OK` means that it's on disk.
- **The history in `--data` is kept forever,** so watch the disk. It grows little in ordinary use, but
  a large gridlock that changes at every report can add about 200 MB a minute.

The [factory file](examples/factory.json) is read at each start, and may be changed between starts.
A shift that had begun by the server's last save keeps its end, and a new schedule or time zone applies
after that. A start that can't listen exits with 1, and changes no report.

| Field | Meaning |
|-|-|
| `time_zone` | An IANA name, such as `Asia/Taipei` |
| `shift_changes` | The local times at which shifts change, every day |
| `contact_timeout_seconds` | How long a report is believed: 30 by default, and a day at most |
| `stations` | Each has a `name`, the `exits` that it passes boxes to, and perhaps an `area`. Robots and conveyors are stations too |

A station's or an area's name has 1 to 64 letters, digits, dots, dashes or underscores. There may be
5,000 stations, 50,000 exits in all, and 100 areas.

Data from older servers still opens, but they can't read it afterward, so keep a copy if you may need to
go back. They didn't save their schedule, so don't change it in the same start as you upgrade.

## The protocol
A request is one line of up to 512 bytes, and its reply ends with the line `OK`. After `ERR reason`
the server closes the connection.

**A station** begins with `STATION name token`, and then sends one of these whenever it changes:

    BUSY      BROKEN      STARVED [feeder]      BLOCKED [exit]      MAINTENANCE

The server times each report itself, and answers once it's on disk. A station has to keep its
connection open and repeat its report within the contact timeout, or it becomes `unknown`.

**A planner** begins with `PLANNER token`. Durations are in seconds, and times are in RFC 3339.

`NOW` shows the factory at this moment. There's no `bottleneck` line if no station is active.

    now TIME
    clock_warning machine=TIME                      (only while the clock is wrong: see below)
    bottleneck NAME
    area NAME bottleneck=STATION                    (or no_bottleneck; in the file's order)
    gridlock NAME NAME …
    station NAME busy spell=6.004
    station NAME blocked cause=station:etch
    station NAME maintenance

`SHIFT [TIME]` reports on the shift that includes that time, or else on the running shift, which is
counted every five seconds.

    shift START END finished                        (or counted_until=TIME)
    bottleneck FROM TO NAME idle_caused=…           (these two kinds follow each other
    no_bottleneck FROM TO                            through the whole shift)
    gridlock FROM TO NAME NAME …
    station NAME busy=… broken=… starved=… blocked=… unknown=… as_bottleneck=… idle_caused=…
    other_idle gridlock=… unknown=… outside=… circle=…

The errors are `bad_command`, `too_long`, `bad_token`, `try_later`, `no_such_station`,
`not_a_feeder`, `not_an_exit`, `replaced` (the station has connected again), `bad_time`,
`no_such_shift`, `no_such_area`, `full` and `down` (the store failed, and a report may or may not have
been saved).

- `try_later` only goes to a public Internet address, which may send 30 wrong tokens and then one
  more every two seconds. Loopback and private addresses are never limited, and a token of 16 bytes
  or more is always checked. So nothing slows guessing on a factory's network: use random tokens.
- `full` goes to a new client once connections hold about three quarters of the process's limit on
  open files, or fewer if it has little memory. Clients that have signed in keep their places. Leave
  some room to spare, since a station needs a free place to sign in again.
- `replaced` goes to a station's old connection as soon as the station signs in on another, without the
  old one having to send anything. Its place is free within five seconds, even if the disk is stalled.

## How idle time is traced
A starved station waits on the feeder that it names, or else on all its feeders, and a blocked one
likewise on its exits. The server follows those waits through other idle stations, and charges the
time to the first of these that they reach:

1. `gridlock`: a circle of blocked stations.
2. `station:NAME`: a busy or broken station, and of several, the one with the longest spell. This is
   its `idle_caused`, whether or not it's the factory's bottleneck.
3. `unknown`: a station that's out of contact.
4. `outside`: a station that's starved with no feeders, or blocked with no exits.
5. `circle`: none of those, so the waits only go around, as on an empty loop of conveyors.

## Planned maintenance
A station that's out for planned work reports `MAINTENANCE`, and repeats it like any other report. It's
then neither active nor idle, so its spell ends. It's never the bottleneck of the factory or of an area,
and no idle time is charged to it. What it was charged with beforehand stays.

Boxes are routed around it, so tracing doesn't count it as a feeder or an exit:

- A starved station waits on its other feeders, and a blocked one on its other exits, even if it named
  the one that's in maintenance. Those waits can make a gridlock, like any others.
- If it has no other, its idle time is `outside`.

In the plain and area shift reports, this time is a sixth part of the station's shift. Its line ends
with it, but only if it had any in that shift:

    station spare busy=10.000 broken=20.000 … as_bottleneck=20.000 idle_caused=30.000 maintenance=30.000

## Areas
An area's bottleneck is chosen as the factory's is, but among its own stations. Waits are still
followed through the whole factory, so areas change no cause. A station with no `area` is in none.

`AREA NAME NOW` is like `NOW`, with no `area` lines. It has that area's bottleneck, each gridlock that
includes one of its stations, and only its own stations.

`AREA NAME SHIFT [TIME]` picks its shift as `SHIFT` does. In this `AREA wet SHIFT`, etch was broken for
20 seconds, which kept wash and two stations outside the area idle. Then the area waited for the robot.

    shift 2027-03-01T14:00:00.000+08:00 2027-03-01T22:00:00.000+08:00 finished
    no_bottleneck 2027-03-01T14:00:00.000+08:00 2027-03-01T17:00:10.000+08:00
    bottleneck 2027-03-01T17:00:10.000+08:00 2027-03-01T17:00:30.000+08:00 etch idle_caused=60.000
    no_bottleneck 2027-03-01T17:00:30.000+08:00 2027-03-01T17:00:35.000+08:00
    bottleneck 2027-03-01T17:00:35.000+08:00 2027-03-01T17:00:45.000+08:00 wash idle_caused=0.000
    no_bottleneck 2027-03-01T17:00:45.000+08:00 2027-03-01T22:00:00.000+08:00
    station etch busy=0.000 broken=20.000 starved=15.000 … as_bottleneck=20.000 idle_caused=60.000
    station wash busy=10.000 broken=0.000 starved=25.000 … as_bottleneck=10.000 idle_caused=0.000
    held_up_by robot idle=20.000
    held_up_by etch idle=20.000
    other_idle gridlock=0.000 unknown=0.000 outside=0.000 circle=0.000

- The periods and `as_bottleneck` are the area's own. `idle_caused` is idle time anywhere in the factory.
- After the periods come the plain report's `gridlock` lines that include one of the area's stations.
- `held_up_by` lists each station, in the area or not, that was charged with any of the area's starved
  or blocked time. The largest is first, and ties are in the plain report's order. `other_idle` is the
  rest of that time.

**When the factory file changes,** the live views follow it from the next start. A shift's reports keep
each station in the area, or in none, that it had on entering that shift, so a move shows from the next
shift. A station that's added joins its area at once, and one that's removed stays in that shift's
report. A finished shift's area reports never change, and keep their time zone. Data from before there
were areas still opens, with its stations in no area for the shifts that it has.

An area that the file doesn't have (for `NOW`), or that the shift doesn't have (for `SHIFT`), gets
`ERR no_such_area`. The errors `bad_time` and `no_such_shift` come before that.

## When the machine's clock is wrong
Reports, expiries, spells and shifts all go by the server's own time, which is normally the machine's.

| If the machine's clock is | The running server's time |
|-|-|
| Behind | Runs at 99% of real speed until they meet |
| Ahead by 24 hours or less | Jumps to it. The gap counts as silence, so a long one is mostly unknown |
| Further ahead | Ignores it, and goes on at real speed |

A start takes the later of the saved time and the machine's clock. Setting the clock back, or a jump
that's ignored, ends no spell or connection.

While the two differ by more than five seconds, `NOW` has a `clock_warning` with the machine's time.
The log says `clock warning begins` once, and `clock warning ends` once. Put the machine's clock
right, and keep these limits in mind:

- **While the server is ahead, durations are 1% short and shifts change early,** by as much as it's
  ahead. Divide by 0.99 for the real length.
- **An hour takes 100 hours to work off,** and a restart doesn't help. Either wait, or stop the server
  for as long as it's ahead. Nothing is recorded meanwhile, and the history has no gap to show for it.
- **A start believes a clock that's far ahead,** and the shifts up to then are finished as unknown for
  good. So check the clock before any start, and have the server start only after the machine has
  synchronized it. Short of waiting, the only cure is to restore a copy of `--data` from before that
  start, or to begin with an empty folder. If a clock that's being ignored is right, restart the server.

## What's proved
Reports are saved in a queue, and then counted in batches. The proofs cover the figures that the server
works out. Joining the batches into a shift and printing the replies are only tested, and so is that the
code doesn't panic or loop forever.

**At any moment,** for any layout and reports:
- A station is as it last reported, or unknown once that report has expired.
- The bottleneck is never starved, blocked, in maintenance or unknown, and no active station has a
  longer spell. If any station is active, there's a bottleneck.
- An area's bottleneck is its active station with the longest spell, and it has none only if none of
  its stations is active.
- A breakdown or a repeated report keeps a spell going. A wait, maintenance or a gap in contact ends it.
- A station is in a gridlock exactly if it's on a circle of blocked stations, each waiting on the next.
  Circles that share a station are one gridlock.
- An idle station's cause is the first that its waits lead to, in the order under "How idle time is
  traced". Waits pass over a station in maintenance, so it's never a cause.

**For each batch of reports that's counted:**
- Each moment is counted once, as the reports up to that moment have it. A station's time goes to
  its condition, its idle time to its cause, and only the bottleneck gains `as_bottleneck`.
- Each station's six times add up exactly to the shift, or to as much of it as has been counted.
  The idle time that's charged to causes equals the stations' starved and blocked time.
- While a station is in maintenance, its `as_bottleneck` in the plain report and its `idle_caused` stay
  as they were.
- The periods, which are a report's `bottleneck` and `no_bottleneck` lines, cover the counted time with
  no gap or overlap. Each names the bottleneck of every moment in it, and has the idle time that this
  station caused. The next shift starts where this one ends.
- A listed gridlock was one throughout, and all of each moment's gridlocks are listed.
- An area's `held_up_by` and `other_idle` add up exactly to its stations' starved and blocked time.
- An area's periods also follow each other with no gap or overlap. Each names the area's bottleneck of
  every moment in it, or nobody if it had none.
- A station keeps its area in a shift's reports. When the factory file is changed, that's proved for the
  time that it already has, and only tested for the rest of the shift.

**While the server runs,** if the system's timer of real time doesn't go back:
- The server's time follows the table above, to the microsecond. Whatever the machine's clock says, it
  moves on by at least 99% of the real time that has passed, and no one jump is over 24 hours. Several
  jumps, or a restart, can skip more.
- While the machine's clock is left alone, reading it more often makes no difference.

**For every change to the saved data,** if Stet's store works as it says:
- The saved time never goes back, and reports wait to be counted in order of time.
- Reports that are saved in order keep the times that they were given, unless the saved time is later.
- A finished shift's totals, end, periods and gridlocks are never changed, added to or removed, and
  nor are its areas' totals and periods.
- A batch takes the oldest waiting reports. It's only saved if the counting still stands where the
  batch began, and then just the reports that it used are removed.

**On a connection,** no report or query is taken until a token of that kind has been accepted. Only a
station's newest connection can report, and the end of an older one changes nothing.

## What's checked as it runs
Each save checks that the counting hasn't passed a waiting report or the saved time.

## What's only tested
- Reading the factory file and the clients' lines, when shifts change, and the printed replies,
  including finding the floor and the rows that they show.
- That each batch is counted with the right reports, layout and schedule, that batches join up into a
  whole shift, and that their gridlocks and areas are saved. The counting is compared with a plain
  model, and the saved history has to be the same however the batches are cut.
- Which cause each part of an area's idle time goes to, and an area's `as_bottleneck` and its periods'
  `idle_caused`. These are compared with the model too.
- That each station's totals follow it when the factory file is changed in mid-shift, and that a new
  station joins its area.
- That a finished area report prints the same whatever the file says, and that older data opens.
- That the answers are as they were before there was maintenance, if no station reports it.
- That a closed connection is lost contact, even if hundreds can't be saved at once, and that
  confirmed reports survive crashes and disk faults, on a simulated server.
- That on a slow disk, each report, sign-in and hang-up is shown live and counted from when it's read.
- That a replaced connection is closed in time. test/reconnections.py has 500 stations come back at once.
- That a start that can't listen changes no later answer, and that none moves the end of a shift that
  had begun.
- That a batch is small enough to save, and that a shift's report is as of one moment even if the
  planner pauses while reading it.
- That reports, queries and starts all use the server's time, and that a shutdown saves it.
- The clock warning, and its lines in the log.
- The errors, and that no token is logged or saved.

test/largest_factory.py runs the real server with 5,000 stations, 50,000 exits and 100 areas. At that
size, on four cores, counting kept up with 1,000 changes a second. With no areas, the server took 25,000
to 50,000 a second from clients that sent several at a time, while the counting fell behind. If a
million are waiting, it answers `ERR down`. Give it 256 MB of memory or more at that size, and another
3 MB for each planner who may be reading a shift at the same moment.
