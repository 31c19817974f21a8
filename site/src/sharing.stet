// Links that carry a board and a beach to a friend.
import browser
import router
import widgets/toasts
import ./beaches { Beach }
import ./board_code
import ./outing { Outing }
import ./progress
import ./replay
import ./workshop

// The clipboard is behind a port of our own, so that a test can deny it.
pub port Copier {
  put(text: Str) within forever -> copied | denied
}

pub data BrowserCopier {}

pub BrowserCopier is Copier {
  fn put(self, text: Str) -> Copier.put {
    if await Clipboard.write(text) { :copied } else { :denied }
  }
}

// Copying again withdraws the last link's notice, since a pile of them would run off the window.
pub action copy_link(outing: Outing) {
  restart if running

  page_address = window.location.origin + window.location.pathname
  link = "{page_address}?beach={outing.beach.name}&board={board_code.encode(outing.design)}"
  while await Copier.put(link) is not :copied {
    text = "The link couldn't be copied. Here it is: {link}"
    if not await toasts.show_with_button(text, "Try again", kind: :warning, duration: 0s) { return }
  }

  toasts.show("Link copied. Whoever opens it will see this ride.", kind: :success)
}

// Plays the ride that the address asks for. The visitor's own board and logbook aren't touched.
pub fn open_link() {
  claim never uses progress.record
  claim never uses progress.save_design
  claim never uses progress.set_board_aside
  claim never uses workshop.change

  code = router.query("board") else return
  beach = Beach.from_name(router.query("beach") else "")

  // Otherwise each reload would show the friend's ride again.
  router.replace("?")
  if (beach, board_code.decode(code)) is (some(place), some(design)) {
    progress.choose_beach(place)
    replay.watch_friends_board(place, design)
  } else {
    toasts.show("That link's board is damaged, so here is your own.", kind: :warning)
  }
}
