const noon = Moment.from_seconds(43_200)

fn with_clock_ahead_by(error: Duration) -> Reading {
  Reading { steady: 0s, machine: noon + error, server: noon }
}

test "there's a warning once the clocks differ by more than five seconds, either way" {
  sign = each(1, -1)
  expect with_clock_ahead_by(5s * sign).warning() is none
  expect with_clock_ahead_by(5.001s * sign).warning() == noon + 5.001s * sign
}
