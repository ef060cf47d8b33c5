stet 55 sha384:26ddffcae810c9e652173bd82c143449b901fbec22662ef3d37be99e9c436ea6b13803723d2f2c6d0cbd96cded67af8a

// All that this program may access.
limits src/main.stet
  may listen on ($HOST or 127.0.0.1):($PORT or 8080)
  may read $BACKUP_SENT
  // `including` lets an operator link a subfolder to another disk, which they name in MORE_DATA.
  may edit ($DATA or data) including $MORE_DATA

  // A change that called this would get round the proofs of `State.rules`.
  nobody may use saved_state.Tx.skip_proof

  // These give away a runner's hidden traits or levels, so only the game itself may ask.
  only src/race, src/training may use src/runner.Runner.race_pace, src/runner.Runner.pace_in
  only src/race, src/training may use src/runner.Runner.heaviness, src/runner.Runner.response_to
  only src/training may use src/runner.Runner.train
  only src/state may use src/runner.Runner.verdict, src/runner.Runner.has_rested
  only src/state may use src/race.Lineup.race, src/training.practice
