stet 55 sha384:26ddffcae810c9e652173bd82c143449b901fbec22662ef3d37be99e9c436ea6b13803723d2f2c6d0cbd96cded67af8a

// All that this program may access. If its code needs more, stet check says what to add.
limits src/main.stet
  may listen on $--listen
  may read $--factory, $BACKUP_SENT
  may edit $--data, data
  nobody may use saved_state.Tx.skip_proof

  // The machine's clock may be wrong, so go by `timekeeping.now`, and not by this or a change's
  // `tx.now`. Main is listed because the store that it opens reads the clock.
  only src/timekeeping, src/main may use Clock.now

  // These move the saved time, which has to wait for any connection's end that isn't saved.
  only src/contacts may use src/state.State.advance_clock, src/state.State.begin_session
  only src/contacts may use src/state.State.report, src/state.State.end_sessions
