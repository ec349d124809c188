// A game in which a dung beetle kicks a lopsided ball up a hill.
import widgets/dialog
import widgets/tooltips
import ./controls { Controls }
import ./ending { Ending }
import ./game
import ./header { Header }
import ./keys
import ./scene { Scene }
import ./words

view Page() {
  <main class="game dark" on.keydown={keys.press(event)}>
    <Header/>
    <div class="stage">
      <Scene/>
      <p class="commentary" role="status">{words.status(game.round)}</p>
    </div>
    <Controls/>
    if game.tracing == :shown { <Ending/> }
    <dialog.ConfirmDialog/>
    <tooltips.Tooltips/>
  </main>
}
