// The bar along the top, where a hill is chosen.
import icons { Icon }
import widgets/dialog
import ./climb { climb_of }
import ./game
import ./help { Help }
import ./hills { Hill }
import ./other_tabs
import ./referee
import ./scene
import ./sound
import ./watching
import ./words

fn start_over() {
  watching.stop()
  start_afresh(referee.round.hill)
}

fn choose(hill: Hill) {
  watching.stop()
  if hill != referee.round.hill { start_afresh(hill) }
}

action start_afresh(hill: Hill) {
  skip if running

  _ = other_tabs.catch_up()
  if referee.round.is_under_way() {
    asked_about = climb_of(referee.round)
    detail = "The kicks that you've made on it will be lost."
    if not await dialog.confirm(
      "Give up this climb?",
      detail: detail,
      accept: "Give up",
      decline: "Keep going",
    ) {
      return
    }

    // Another tab may have begun a different climb meanwhile, which `start` leaves alone.
    _ = other_tabs.catch_up()
    if climb_of(referee.round).continues(asked_about) {
      game.give_up_for(hill)
    } else {
      game.start(hill)
    }
  } else {
    game.start(hill)
  }

  scene.focus_on_hill()
}

// The question is only ever about a climb that can still be given up.
tested claim not start_afresh.running or referee.round.is_under_way()

// The ball rolls on behind the question, and may end the climb there. So may another tab.
task withdraw_question {
  run while not referee.round.is_under_way()

  start_afresh.stop()
}

pub view Header() {
  var is_help_shown = false
  live hill = game.round.hill

  fn close_help() {
    @is_help_shown = false
    scene.focus_on_hill()
  }

  // Space presses a button that has the focus. A click doesn't give it that, so Space still kicks.
  <header on.mousedown={event.prevent_default()}>
    <h1>"The Lopsided Dung Ball"</h1>
    <nav aria-label="Hills">
      for choice in Hill.all { <HillButton hill={choice}/> }
    </nav>
    <p class="hill">
      <strong>{@hill.title}</strong>
      <span>{words.record(@hill, referee.scores.best(@hill))}</span>
    </p>
    <div class="tools">
      <button
        class="ghost icon"
        aria-label="Start over"
        data-tip="Start over"
        on.click={start_over()}
      >
        <Icon name={icons.rotate_ccw}/>
      </button>
      <button
        class="ghost icon"
        aria-label="Sound"
        data-tip="Sound"
        aria-pressed={not sound.is_muted.value}
        on.click={sound.toggle()}
      >
        <Icon name={if sound.is_muted.value { icons.volume_x } else { icons.volume_2 }}/>
      </button>
      <button
        class="ghost icon"
        aria-label="Help"
        data-tip="How to play"
        on.click={@is_help_shown = true}
      >
        <Icon name={icons.circle_question_mark}/>
      </button>
    </div>
  </header>
  if @is_help_shown { <Help on.close={close_help()}/> }
}

view HillButton(hill: Hill) {
  live best = referee.scores.best(hill)
  live is_current = hill == game.round.hill

  <button
    class="plain"
    class.won={@best is not none}
    class.within-par={@best is some(kicks) and kicks <= hill.par}
    aria-label="{Int(hill) + 1}. {hill.title}"
    aria-pressed={@is_current}
    data-tip="{hill.title} · {words.record(hill, @best)}"
    on.click={choose(hill)}
  >
    "{Int(hill) + 1}"
  </button>
}
