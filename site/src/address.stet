// The page's address, as far as links to climbs go.
import browser
import router
import widgets/toasts
import ./link
import ./referee
import ./round { Round }
import ./watching

task follow_the_address {
  restart on router.fragment()

  // No address spends a kick, starts a round or saves anything.
  claim never uses referee.kick
  claim never uses referee.start
  claim never uses referee.give_up_for
  claim never uses Storage.set

  fragment = router.fragment()
  if link.open(fragment) is some(whole) { return watching.begin(whole) }
  if link.is_link(fragment) { toasts.show("That link isn't a climb.", duration: 10s) }
  watching.stop()
}

fn without_fragment() -> Text { router.url.cut('#').0 }

pub fn link_to(round: Round) -> Text { "{window.origin}{without_fragment()}#{link.to(round)}" }

pub fn take_out_link() {
  if link.is_link(router.fragment()) {
    router.replace(Href.on_this_site(without_fragment()) else "/")
  }
}

// The clipboard is behind a port of our own, so that a test can have it refuse.
pub port Copier {
  copy_text(text: Str) within 10s -> copied | refused
}

pub data BrowserCopier {}

pub BrowserCopier is Copier {
  fn copy_text(self, text: Str) -> Copier.copy_text {
    if await Clipboard.write(text) { :copied } else { :refused }
  }
}
