// What's shown and counted while saves are waiting for the disk.
import random
import tasks
import server/scenarios { checkpoint, set_disk_fault, wait, write_bytes }
import ../main { main_in_whole_seconds, station_token, with_server }
import ./helpers/answers { field, starting }
import ./helpers/clients {
  ask, brief, connect, connect_all, hang_up_at, heard, report, report_at, send, send_unanswered,
}
import ./helpers/clocks { wait_for, wait_until }
import ./helpers/factories { example_factory }

with scenarios

// The stations report at 17:00:00, and wash is busy from a second later.
fn begin_with(reports: [(Str, Str)]) {
  _ = tasks.map(reports, ((station, line)) => {
    expect send(station, "STATION {station} {station_token}\n{line}") == "OK\nOK"
  })

  connect("wash")
  report_at("17:00:01", [("wash", "BUSY")])
}

test "the live views show a report that's waiting for the disk, as the shift's report does later" {
  with_server(example_factory, main_in_whole_seconds, () => {
    begin_with([("etch", "BUSY"), ("robot", "BLOCKED etch")])
    wait_for("17:00:10")
    set_disk_fault(:slow(5s))
    wait_for("17:00:11")
    line = each("STARVED", "BLOCKED", "MAINTENANCE")
    send_unanswered("etch", line)

    wait_for("17:00:14")
    live = ask("NOW")
    expect live[..2] == ["now 2027-03-01T17:00:14.000+08:00", "bottleneck wash"]
    expect live.has("area wet bottleneck=wash") and ask("AREA wet NOW").has("bottleneck wash")
    if line == "STARVED" {
      expect live.has("station robot blocked cause=circle")
      expect live.has("station etch starved cause=circle")
    }

    expect heard("etch") == ""
    wait_for("17:00:15")
    set_disk_fault(:ok)
    expect heard("etch", 10s) == "OK\n"
    hang_up_at("17:00:20", ["etch", "robot", "wash"])
    periods = starting(brief("SHIFT"), "bottleneck ")
    expect periods.size == 2 and periods[0] == "bottleneck 17:00:00 17:00:11 etch idle_caused=11"
    expect periods[1].starts_with("bottleneck 17:00:11 17:00:20 wash ")
  })
}

test "other stations' hang-ups in a stall don't make a report late" {
  with_server(example_factory, main_in_whole_seconds, () => {
    begin_with([("etch", "BUSY"), ("robot", "BLOCKED etch"), ("stocker", "BLOCKED")])
    wait_for("17:00:10")
    set_disk_fault(:slow(8s))
    for (at, station) in [("17:00:11", "stocker"), ("17:00:12", "robot")] {
      wait_for(at)
      scenarios.close(station)
    }

    wait_for("17:00:13")
    send_unanswered("etch", "STARVED")
    wait_for("17:00:16")
    scenarios.close("wash")
    wait_for("17:00:18")
    set_disk_fault(:ok)
    expect heard("etch", 10s) == "OK\n"
    hang_up_at("17:00:30", ["etch"])

    expect starting(brief("SHIFT"), "bottleneck ") == [
      "bottleneck 17:00:00 17:00:13 etch idle_caused=23",
      "bottleneck 17:00:13 17:00:16 wash idle_caused=0",
    ]
    shift = ask("SHIFT")
    for (station, name, seconds) in [
      ("stocker", "blocked", 11),
      ("robot", "blocked", 12),
      ("etch", "busy", 13),
      ("etch", "starved", 17),
      ("wash", "busy", 15),
    ] {
      expect field(shift, "station {station}", name) == seconds * 1_000
    }
  })
}

// A station's own record of what it has told the server, in seconds.
data Diary {
  station: Text,
  connection: Text? = none,
  awaits_reply: Bool = false,
  condition: Text = "unknown",
  spell: Int = 0,
  totals: Map<Text, Int> = Map(),
}

type Move = rest | sign_in | hang_up | report(Text)

fn draw_move(edit rng: random.Rng) -> Move {
  match rng.below(16) {
    0 => :sign_in
    1..=3 => :hang_up
    4..=7 => :report(["BUSY", "BROKEN", "STARVED", "BLOCKED", "MAINTENANCE"][rng.below(5)])
    else => :rest
  }
}

// While a line is unanswered, a station either waits, or gives up and signs in afresh.
fn Diary.make(edit self, move: Move, new_connection: Str) {
  if @awaits_reply and @connection is some(open) { @awaits_reply = heard(open) != "OK\n" }
  match move {
    _ if @connection is none or move is :sign_in => {
      @connection = Text(new_connection)
      @say("STATION {@station} {station_token}", "unknown")
    }
    :hang_up if not @awaits_reply => {
      if @connection.take() is some(open) { scenarios.close(open) }
      @condition = "unknown"
    }
    :report(line) if not @awaits_reply => @say(line, line.lower_ascii())
    else => {}
  }
}

fn Diary.say(edit self, line: Str, condition: Str) {
  open = @connection else panic("{@station} has no connection")
  @awaits_reply = write_bytes(open, "{line}\n", 50ms).bytes() != "OK\n".bytes
  @condition = condition
}

fn Diary.is_active(self) -> Bool { @condition == "busy" or @condition == "broken" }

fn Diary.add_second(edit self) {
  @totals.increment(@condition)
  @spell = if @is_active() { @spell + 1 } else { 0 }
}

fn Diary.is_shown_in(self, live: [Text]) -> Bool {
  expected = "station {@station} {@condition}"
  if @is_active() { return live.has("{expected} spell={@spell}.000") }
  live.any(line => line.starts_with(expected)) and not live.has("bottleneck {@station}")
}

test "however slow the disk, what a station does is shown and counted from when it does it" (
  seed: u32,
) {
  set_time_limit(120s)
  with_server(example_factory, main_in_whole_seconds, () => {
    var rng = random.new(u64(seed))
    var diaries = ["stocker", "robot", "etch", "wash"].map(station => Diary { station })
    began = checkpoint()
    for second in 1..=40 {
      wait_until(began, 1s * second)
      if second % 5 == 0 {
        set_disk_fault(if second % 10 == 0 { :ok } else { :slow(1s * (1 + rng.below(6))) })
      }

      moves = diaries.map(_ => draw_move(edit rng))
      tasks.each(edit diaries, (at, diary) => diary.make(moves[at], "{diary.station}-{second}"))
      live = ask("NOW")
      for edit diary in diaries {
        expect diary.is_shown_in(live)
        diary.add_second()
      }
    }

    // Signing in again ends the record, even of a station that's waiting for a reply.
    wait_until(began, 41s)
    set_disk_fault(:ok)
    connect_all(diaries.map(diary => diary.station[..]))
    wait(11s)
    shift = ask("SHIFT")
    for diary in diaries {
      for condition, seconds in diary.totals {
        if condition == "unknown" { continue }
        expect field(shift, "station {diary.station}", condition) == seconds * 1_000
      }
    }
  })
}
