// Copying a link to a finished round, and opening one.
import browser
import icons { Icon }
import router
import widgets/toasts
import ./game
import ./link

// The clipboard is behind a port, so that a test can have it refuse.
pub port Copier {
  write(text: Str) within 1m -> copied | refused
}

pub data BrowserCopier {}

pub BrowserCopier is Copier {
  fn write(self, text: Str) -> Copier.write {
    if await Clipboard.write(text) { :copied } else { :refused }
  }
}

// Returns false if the address has no link, or a damaged one.
pub fn open_link() -> Bool {
  text = router.query("sweep") else return false

  // A reload should go back to the player's own game.
  router.replace("?")
  if link.read(text) is some(sweep) {
    game.watch(sweep.hall, sweep.round)
    true
  } else {
    toasts.show("That link is damaged, so here is a hall to sweep instead.", kind: :warning)
    false
  }
}

action copy_link() {
  skip if running

  text = link.write(game.hall, game.round)
  address = "{window.location.origin}{window.location.pathname}?sweep={text}"
  if await Copier.write(address) is :copied {
    toasts.show("Link copied. It replays this sweep for whoever opens it.", kind: :success)
  } else {
    router.replace("?sweep={text}")
    toasts.show("The link couldn’t be copied, so it’s in the address bar.", kind: :warning)
  }
}

pub view ShareButton() {
  <button class="ghost" on.click={copy_link()}><Icon name={icons.link}/>"Copy link"</button>
}
