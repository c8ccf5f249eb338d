stet 55 sha384:26ddffcae810c9e652173bd82c143449b901fbec22662ef3d37be99e9c436ea6b13803723d2f2c6d0cbd96cded67af8a

// All that this program may access. If its code needs more, stet check says what to add.
limits src/main.stet
  may listen on $--listen
  may read $--factory, $BACKUP_SENT
  may edit $--data, data
  nobody may use saved_state.Tx.skip_proof

  // The machine's clock may be wrong, so go by `timekeeping.now`, and not by this or a change's
  // `tx.now`. Main is listed because the store that it opens reads the clock.
  only src/timekeeping, src/main may use Clock.now

  // This moves the saved time, which mustn't pass anything that's waiting in the inbox.
  only src/contacts may use src/state.State.record
