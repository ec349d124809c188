// The tracing at the end of a hill or between kicks, what each kick did, and where to go next.
import browser
import icons { Icon }
import extra/zoomable { Zoomable }
import widgets/dialog
import widgets/toasts
import ./address { Copier }
import ./game
import ./open_tracing { Which }
import ./paint/plate { inks, paint_plate }
import ./sound
import ./tracing { Sheet }
import ./watching
import ./words

const inking_ms = 4000.0

pub view TracingDialog(which: Which) {
  var link_to_copy: Text? = none
  live sheet = Sheet(game.round)
  live next_hill = if game.round.phase is :home { game.round.hill.next() } else { none }

  fn copy_link() {
    link = address.link_to(game.round)
    is_copied = (await Copier.copy_text(link)) is :copied
    @link_to_copy = if is_copied { none } else { link }
    if is_copied { toasts.show("Link copied", kind: :success) }
  }

  <dialog.Dialog class="tracing-dialog" aria-label="The tracing" on.close={open_tracing.close()}>
    // The focus starts here, so that one more press of Space doesn't skip the tracing.
    <hgroup tabindex="-1" autofocus>
      <h2>{words.heading(game.round)}</h2>
      <p>{words.verdict(game.round)}</p>
    </hgroup>
    <Zoomable label="The tracing" most={5.0}>
      <canvas
        class="tracing"
        width={tracing.width}
        height={@sheet.height}
        role="img"
        aria-label="A tracing of the pebble's path"
        on.mount={await ink(element, @sheet)}
      ></canvas>
    </Zoomable>
    <ol class="legend">
      for i, kick in game.round.kicks key i {
        <li style.color={inks[i]}>
          <span>{words.legend(game.round.hill, kick)}</span>
        </li>
      }
    </ol>
    <footer>
      if @link_to_copy is some(link) {
        <p class="link-to-copy" role="status">"Copy this link: " <span>{link}</span></p>
      }
      <button class="ghost" on.click={await save(@sheet)}>
        <Icon name={icons.download}/>"Save the tracing"
      </button>
      <button
        class="ghost"
        on.click={
          sound.wake()
          watching.begin(game.round)
        }
      >
        <Icon name={icons.play}/>"Watch again"
      </button>
      <button class="ghost" on.click={await copy_link()}>
        <Icon name={icons.link}/>"Copy a link"
      </button>
      match which {
        :watched => <button class="primary" on.click={open_tracing.close()}>"Stop watching"</button>
        :so_far => <button class="primary" on.click={open_tracing.close()}>"Keep going"</button>
        :final => {
          <button class.primary={@next_hill is none} on.click={game.start(game.round.hill)}>
            "Try again"
          </button>
          if @next_hill is some(hill) {
            <button class="primary" on.click={game.start(hill)}>"On to {hill.title}"</button>
          }
        }
      }
    </footer>
  </dialog.Dialog>
}

fn ink(canvas: HTMLCanvasElement, sheet: Sheet) {
  pen = canvas.get_context("2d") else return
  if not game.round.is_over() { return paint_plate(pen, sheet, game.round, 1.0) }
  is_instant = Window.matches_media("(prefers-reduced-motion: reduce)")
  began = await Window.next_frame()
  var progress = 0.0
  while progress < 1.0 {
    now = await Window.next_frame()
    progress = if is_instant { 1.0 } else { (now - began) / inking_ms }
    paint_plate(pen, sheet, game.round, progress)
  }
}

// This paints a sheet of its own, since the one on the screen may be only half inked.
fn save(sheet: Sheet) {
  name = "dung-ball-{game.round.hill.slug()}.png"
  canvas = document.create_element("canvas")
  canvas.width = tracing.width
  canvas.height = sheet.height
  pen = canvas.get_context("2d") else return
  paint_plate(pen, sheet, game.round, 1.0)
  picture = await canvas.blob("image/png") else return
  Files.download(File([picture], name, type: "image/png"))
}
