# Moving Bottleneck Finder

A chip factory's stations tell this server over TCP when they become busy, broken, starved or
blocked. At each moment it names the bottleneck, which is the station that has been busy or broken
for longest without a break. It traces each idle station's wait to its cause, and finds gridlocks.
Planners can see all that live, or read it for any shift.

## Running it
In bash:

    stet build
    STATION_TOKEN=$(od -An -N16 -tx1 /dev/urandom | tr -d ' ')
    PLANNER_TOKEN=$(od -An -N16 -tx1 /dev/urandom | tr -d ' ')
    STATION_TOKENS=floor:$STATION_TOKEN PLANNER_TOKENS=ann:$PLANNER_TOKEN \
      tmp/main --listen 127.0.0.1:7000 --factory examples/factory.json --data data &
    sleep 2

    # The etcher breaks down, the robot waits for it, and a planner takes a look.
    exec 3<>/dev/tcp/127.0.0.1/7000 4<>/dev/tcp/127.0.0.1/7000 5<>/dev/tcp/127.0.0.1/7000
    printf 'STATION etch %s\nBROKEN\n' $STATION_TOKEN >&3
    printf 'STATION robot %s\nBLOCKED etch\n' $STATION_TOKEN >&4
    sleep 6
    printf 'PLANNER %s\nNOW\nSHIFT\n' $PLANNER_TOKEN >&5
    timeout 1 cat <&5
    kill $!

Each variable lists `name:token` pairs, with commas between them. Nothing is encrypted, so keep the
server on a trusted network. The history in `--data` is kept forever.

The [factory file](examples/factory.json) is read at each start, and may be changed between starts.

| Field | Meaning |
|-|-|
| `time_zone` | An IANA name, such as `Asia/Taipei` |
| `shift_changes` | The local times at which shifts change, every day |
| `contact_timeout_seconds` | How long a report is believed: 30 by default, and a day at most |
| `stations` | Each has a `name`, and the `exits` that it passes boxes to. Robots and conveyors are stations too |

A name has 1 to 64 letters, digits, dots, dashes or underscores. There may be 5,000 stations, and
50,000 exits in all.

## The protocol
A request is one line of up to 512 bytes, and its reply ends with the line `OK`. After `ERR reason`
the server closes the connection.

**A station** begins with `STATION name token`, and then sends one of these whenever it changes:

    BUSY      BROKEN      STARVED [feeder]      BLOCKED [exit]

The server times each report itself, and answers once it's on disk. A station has to keep its
connection open and repeat its report within the contact timeout, or it becomes `unknown`.

**A planner** begins with `PLANNER token`. Durations are in seconds, and times are in RFC 3339.

`NOW` shows the factory at this moment. There's no `bottleneck` line if no station is active.

    now TIME
    bottleneck NAME
    gridlock NAME NAME …
    station NAME busy spell=6.004
    station NAME blocked cause=station:etch

`SHIFT [TIME]` reports on the shift that includes that time, or else on the running shift, which is
counted every five seconds.

    shift START END finished                        (or counted_until=TIME)
    bottleneck FROM TO NAME idle_caused=…           (these two kinds follow each other
    no_bottleneck FROM TO                            through the whole shift)
    gridlock FROM TO NAME NAME …
    station NAME busy=… broken=… starved=… blocked=… unknown=… as_bottleneck=… idle_caused=…
    other_idle gridlock=… unknown=… outside=… circle=…

The errors are `bad_command`, `too_long`, `bad_token`, `try_later` (too many wrong tokens),
`no_such_station`, `not_a_feeder`, `not_an_exit`, `replaced` (the station has connected again),
`bad_time`, `no_such_shift`, `full` (too many connections) and `down` (the store failed, and a report
may or may not have been saved).

## How idle time is traced
A starved station waits on the feeder that it names, or else on all its feeders, and a blocked one
likewise on its exits. The server follows those waits through other idle stations, and charges the
time to the first of these that they reach:

1. `gridlock`: a circle of blocked stations.
2. `station:NAME`: a busy or broken station, and of several, the one with the longest spell. This is
   its `idle_caused`, whether or not it's the factory's bottleneck.
3. `unknown`: a station that's out of contact.
4. `outside`: a station that's starved with no feeders, or blocked with no exits.
5. `circle`: none of those, so the waits only go around, as on an empty loop of conveyors.

## What's proved
These are about the code that counts, for any reports that it's given.
- Each station's five times add up exactly to the shift, or to as much of it as has been counted.
- Time after a station's report has expired is counted as unknown.
- The bottleneck is never starved, blocked or unknown, and no active station has a longer spell. If
  any station is active, there's a bottleneck.
- A breakdown or a repeated report keeps a spell going, and a wait or a gap in contact ends it.
- The idle time that's charged to causes equals the stations' starved and blocked time. None is
  blamed on a station that was itself waiting or unknown.

Two rules are checked at every save: the server's time never goes back, and a finished shift's
totals are never changed.

The rest is only tested. Finding gridlocks, choosing the right cause and the succession of
bottlenecks are compared with a plain model, the first two on every layout and set of conditions of
three stations. A simulated server covers the protocol, the printed reports, closed connections,
changes to the factory file, and that confirmed reports survive crashes and disk faults.

test/largest_factory.py runs the real server with 5,000 stations and 50,000 exits. At that size, on
four cores, counting kept up with 1,000 changes a second. The server took about 40,000 a second for a
minute, while the counting fell behind. If a million are waiting, it answers `ERR down`.
