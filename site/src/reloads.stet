// What the page does about the climb as it opens, and before it closes.
import router
import ./referee

// The kick that was rolling when the page was closed may have ended the climb.
task conclude_what_came_back { referee.conclude() }

task guard_the_climb {
  run while referee.is_unkept

  await router.ask_before_leaving("Give up this climb?")
}
