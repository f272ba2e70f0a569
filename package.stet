stet 55 sha384:26ddffcae810c9e652173bd82c143449b901fbec22662ef3d37be99e9c436ea6b13803723d2f2c6d0cbd96cded67af8a

// All that this program may access.
limits src/main.stet
  may listen on $--listen
  may read $BACKUP_SENT
  may edit $--data, data

  // The voice, its evidence and its planner can't call on the real terrain.
  only src/state, src/clock, src/county, src/driving, src/inspection, src/traffic, src/views may use src/terrain.stet

  // Nor can they look up a splash, which only reaches the voice in a complaint.
  only src/state may use src/splashes.stet

  // A key's hash is private, so only signing in can depend on it.
  only src/talk may use src/accounts.Accounts.accepts

  // A connection can't go around commands.perform, whose name is proved to have signed in.
  only src/commands may use src/driving.stet except src/driving.obey_voice
  only src/arrivals may use src/driving.obey_voice
  only src/clock may use src/arrivals.stet
  only src/commands may use src/jobs.stet, src/reporting.stet
  only src/commands, src/views may use src/towing.stet
  only src/reporting may use src/voice.Voice.hear
  only src/reporting may use src/voice.Voice.retract

  // Every change has to prove the rules in src/state.stet.
  nobody may use saved_state.Tx.skip_proof
