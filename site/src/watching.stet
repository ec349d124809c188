// The climb that's being watched, if there is one. The player's own round waits meanwhile.
import ./address
import ./frame_loop
import ./open_tracing
import ./referee
import ./replay { Replay }
import ./round { Round }

pub var replay: Replay? = none
pub live is_on = @replay is not none

// Begins to play a round that's over or between kicks.
pub fn begin(whole: Round) {
  claim identical(referee.round, old referee.round)
  claim never uses Storage.set

  @replay = Replay(whole)
  open_tracing.put_away()
  frame_loop.reset_stage()
}

pub fn skip_to_end() {
  claim identical(referee.round, old referee.round)
  claim never uses Storage.set

  if edit @replay is some(replay) {
    replay.skip_to_end()
    frame_loop.reset_stage()
    open_tracing.show()
  }
}

pub fn stop() {
  claim never uses Storage.set

  address.take_out_link()
  if not @is_on { return }
  @replay = none
  open_tracing.put_away()
  frame_loop.reset_stage()
}

// Moves a watched ball on by one tick.
pub fn advance() {
  if edit @replay is some(replay) { replay.advance() }
}

// Lets time pass between watched kicks. Returns true if the next one is made.
pub fn wait_for_kick(seconds: F64) -> Bool { edit @replay is some(replay) and replay.wait(seconds) }
