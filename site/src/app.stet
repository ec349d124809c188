// A game in which a dung beetle kicks a lopsided ball up a hill.
import widgets/dialog
import widgets/toasts
import widgets/tooltips
import ./address { BrowserCopier, Copier }
import ./climb { Climb }
import ./climb_storage
import ./controls { Controls }
import ./double_tap  // Its task starts with the page.
import ./frame_loop
import ./game
import ./header { Header }
import ./keys
import ./open_tracing
import ./referee
import ./reloads  // Its tasks start with the page.
import ./replay { Replay }
import ./round { Round, kicks_allowed }
import ./scene { Scene }
import ./sky_buttons { SkyButtons }
import ./sound
import ./tracing_dialog { TracingDialog }
import ./watching
import ./words

with Copier = BrowserCopier {}

// These cover every handler and task. A climb is lost only if the player agrees to it, since their
// only other new rounds are the first, another tab's and those of `start`, which leaves a climb
// alone. The last two here make rounds to be watched or brought back.
claim before referee.give_up_for(_) { dialog.confirm returned true }

claim never uses Round.new except [
  referee.first_round,
  referee.catch_up,
  referee.start,
  referee.give_up_for,
  Replay.new,
  Climb.at_last_kick,
]

// Nothing is saved but the climb, a win and the sound setting.
claim never uses Storage.set except [climb_storage.keep, referee.record_win, sound.toggle]

// These are the only ways to play the player's round, and each claims not to during a replay.
claim never uses referee.kick except [game.kick]
claim never uses referee.pack except [game.pack]
claim never uses referee.advance except [frame_loop.move_ball]

// The ball moves only where the end of a kick is looked for, so that no win goes unnoticed. A kick
// that came from storage is looked at as the page opens, or else left to roll.
claim never uses Round.advance except [frame_loop.tick, Round.finish_kick]

view Page() {
  live commentary = watching.replay.map(it => words.watching(it)) else words.status(game.round)
  live is_first_kick = game.round.hill == :first_rise and game.round.kicks_left == kicks_allowed

  <main class="game dark" on.keydown={keys.press(event)}>
    <Header/>
    <div class="stage">
      <Scene/>
      <div class="commentary"><p role="status">{@commentary}</p></div>
      <div class="sky">
        <SkyButtons/>
        if game.is_aiming and @is_first_kick {
          <p class="hint">
            "Drag the pebble in the close-up. Then pull back on the hill, and let go."
          </p>
        }
      </div>
    </div>
    <Controls/>
    if open_tracing.which is some(which) { <TracingDialog which={which}/> }
    <dialog.ConfirmDialog/>
    <toasts.ToastList/>
    <tooltips.Tooltips/>
  </main>
}
