fn moment(ms: Int) -> Moment { Moment.from_ms(ms) }

fn Inbox.save_all(edit self) {
  while @next_save() is some(save) { @mark_saved(save.size) }
}

// Its first stations have signed in and reported, and that has been saved.
fn with_busy_stations(count: Size) -> (Inbox, List<Session>) {
  var inbox = Inbox(), sessions = List<Session>()
  for station in 0..count {
    sessions.push(inbox.sign_in(station, moment(0)))
    inbox.save_all()
    _ = inbox.report(sessions[station], Report { condition: :busy }, moment(0), 30s)
    inbox.save_all()
  }

  (inbox, sessions)
}

test "a failed save refuses the lines that were waiting, and keeps the hang-ups" {
  (first, sessions) = with_busy_stations(3)
  var inbox = first
  ticket = inbox.report(sessions[0], Report { condition: :starved }, moment(1), 30s) else panic("")
  inbox.hang_up(sessions[1], moment(2))
  replacement = inbox.sign_in(2, moment(3))
  inbox.mark_failed()

  expect not inbox.is_waiting(ticket) and not inbox.redeem(ticket)
  expect not inbox.is_waiting(replacement.ticket) and not inbox.redeem(replacement.ticket)
  expect inbox.events() == [Event.lost_contact(moment(2), 1), Event.lost_contact(moment(3), 2)]
  expect inbox.next_save() is none
}

test "overdue hang-ups are saved first, in small changes that have no line in them" {
  (first, sessions) = with_busy_stations(101)
  var inbox = first
  for session in sessions { inbox.hang_up(session, moment(1)) }
  inbox.mark_failed()

  ticket = inbox.sign_in(0, moment(2)).ticket
  for (size, is_overdue, until) in [(100, true, 1), (1, true, 1), (1, false, 2)] {
    expect inbox.is_waiting(ticket)
    save = inbox.next_save() else panic("there's more to save")
    expect (save.size, save.is_overdue, save.until) == (size, is_overdue, moment(until))
    inbox.mark_saved(size)
  }

  expect inbox.redeem(ticket) and inbox.next_save() is none
}

test "a station that keeps trying a failing disk leaves only its first hang-up behind" {
  var inbox = with_busy_stations(1).0
  for ms in 1..100 {
    session = inbox.sign_in(0, moment(ms))
    inbox.mark_failed()
    expect not inbox.redeem(session.ticket)
    inbox.hang_up(session, moment(ms))
  }

  expect inbox.events() == [Event.lost_contact(moment(1), 0)]
}
