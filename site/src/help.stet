import widgets/dialog
import widgets/shortcuts
import ./keys

pub view Help(on.close) {
  <dialog.Dialog class="help" aria-label="How to play" on.close={on.close()}>
    <h2 tabindex="-1" autofocus>"How to play"</h2>
    <p>
      "You have ten kicks to park the ball in the hollow at the top. A plain ball would just roll "
      "back, but a pebble packed off center can hold it still on a slope."
    </p>
    <ol>
      <li>
        <strong>"Pack the pebble. "</strong>
        "Drag it in the close-up. Green arrows show where the ball could park, and red crosses "
        "where it would balance but slip. A late skid can put them out of step."
      </li>
      <li>
        <strong>"Choose a strength. "</strong>
        "The dots are the start of the pebble's path. Aim to run out of speed just past an arrow."
      </li>
      <li>
        <strong>"Let go. "</strong>
        "Pull back anywhere on the hill and release, or press Kick."
      </li>
    </ol>
    <p>
      "The ball is parked only when its weight is over the point where it touches the ground, and "
      "the ground has enough grip. One that's about to topple or creep away is still rolling. No "
      "pebble can hold it on more than about 23°."
    </p>
    <p>
      <strong>"Look back. "</strong>
      "Between kicks, “Tracing so far” shows the kicks that you've made, with their settings. It "
      "costs no kick, and leaves your aim as it was. Copy its link to show a friend where you're "
      "stuck."
    </p>
    <p>
      <strong>"Keep it, watch it, send it. "</strong>
      "Your climb is kept from kick to kick, so you can close the page and come back, in any tab. "
      "Its tracing lists each kick's Direction, Off center and Strength. From there you can watch "
      "it again, or copy a link that plays it for a friend. Your best win on each hill is kept to "
      "watch too. Watching never costs a kick or earns a score."
    </p>
    <shortcuts.Sheet commands={keys.commands}/>
    <footer><button class="primary" on.click={on.close()}>"Got it"</button></footer>
  </dialog.Dialog>
}
