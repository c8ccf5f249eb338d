import tzdata

fn schedule(zone_name: Str, changes: [Str]) -> Schedule {
  Schedule {
    zone: tzdata.load(zone_name) else panic("no such zone"),
    changes: changes.map(text => time.TimeOfDay.parse(text) else panic("not a time of day")),
  }
}

fn moment(text: Str) -> Moment { time.parse(text) else panic("not a time") }

fn Schedule.expect_shift(self, at: Str, start: Str, length: Duration) {
  expect @shift_start(moment(at)) == moment(start)
  expect @shift_end(moment(at)) == moment(start) + length
}

test "a shift includes its start and not its end, in whatever order the changes are listed" {
  taipei = schedule("Asia/Taipei", ["22:00", "06:00", "14:00"])
  taipei.expect_shift("2027-01-07T06:00:00+08:00", "2027-01-07T06:00:00+08:00", 8h)
  taipei.expect_shift("2027-01-07T05:59:59.999+08:00", "2027-01-06T22:00:00+08:00", 8h)
}

test "with one change, a shift is a day" {
  schedule("UTC", ["07:00"]).expect_shift("2099-01-01T03:00:00Z", "2098-12-31T07:00:00Z", 24h)
}

test "the night shift is an hour shorter or longer when the clocks change" {
  dresden = schedule("Europe/Berlin", ["06:00", "14:00", "22:00"])
  dresden.expect_shift("2027-03-28T04:00:00+02:00", "2027-03-27T22:00:00+01:00", 7h)
  dresden.expect_shift("2027-10-31T04:00:00+01:00", "2027-10-30T22:00:00+02:00", 9h)
}

test "a change that the clocks skip is an hour late, and one that they repeat happens once" {
  dresden = schedule("Europe/Berlin", ["02:30"])
  dresden.expect_shift("2027-03-28T12:00:00+02:00", "2027-03-28T03:30:00+02:00", 23h)
  dresden.expect_shift("2027-10-31T02:45:00+01:00", "2027-10-31T02:30:00+02:00", 25h)
}

test "shifts follow each other with no gap or overlap" (hour: u16) {
  plan = schedule(each("Pacific/Apia", "America/Phoenix", "Europe/Dublin"), ["01:30", "13:30"])
  at = moment("2011-01-01T00:00:00Z") + 1h * hour
  expect plan.shift_start(plan.shift_end(at)) == plan.shift_end(at)
  expect plan.shift_start(plan.shift_end(at) - 1ms) == plan.shift_start(at)
}
