// A game in which a dung beetle kicks a lopsided ball up a hill.
import widgets/dialog
import widgets/tooltips
import ./controls { Controls }
import ./ending { Ending }
import ./game
import ./header { Header }
import ./keys
import ./referee
import ./round { kicks_allowed }
import ./scene { Scene }
import ./words

view Page() {
  <main class="game dark" on.keydown={keys.press(event)}>
    <Header/>
    <div class="stage">
      <Scene/>
      <div class="commentary">
        <p role="status">{words.status(referee.round)}</p>
        if referee.round.hill == :first_rise and referee.round.kicks_left == kicks_allowed {
          <small>"Drag the pebble in the close-up. Then pull back on the hill, and let go."</small>
        }
      </div>
    </div>
    <Controls/>
    if game.tracing == :shown { <Ending/> }
    <dialog.ConfirmDialog/>
    <tooltips.Tooltips/>
  </main>
}
