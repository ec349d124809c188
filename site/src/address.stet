// The page's address, as far as links to climbs go.
import browser
import router
import ./link
import ./round { Round }

fn without_fragment() -> Text { router.url.cut('#').0 }

pub fn link_to(round: Round) -> Text { "{window.origin}{without_fragment()}#{link.to(round)}" }

pub fn take_out_link() {
  if link.is_link(router.fragment()) {
    router.replace(Href.on_this_site(without_fragment()) else "/")
  }
}

// The clipboard is behind a port of our own, so that a test can have it refuse.
pub port Copier {
  copy_text(text: Str) within 10s -> copied | refused
}

pub data BrowserCopier {}

pub BrowserCopier is Copier {
  fn copy_text(self, text: Str) -> Copier.copy_text {
    if await Clipboard.write(text) { :copied } else { :refused }
  }
}
