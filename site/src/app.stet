// A game in which a dung beetle kicks a lopsided ball up a hill.
import ./controls { Controls }
import ./ending { Ending }
import ./game
import ./keys
import ./scene { Scene }
import ./words

view Page() {
  <main class="game dark" on.keydown={keys.press(event)}>
    <header>
      <h1>"The Lopsided Dung Ball"</h1>
    </header>
    <div class="stage">
      <Scene/>
      <p class="commentary" role="status">{words.status(game.round)}</p>
    </div>
    <Controls/>
    if game.tracing == :shown { <Ending/> }
  </main>
}
