// Your own figure, and links to figures.
import browser
import router
import widgets/toasts
import ./figure { Figure }
import ./library { blank_figure, preset_of }
import ./saved
import ./session

// The address always names the figure, so it outlasts a reload and can be sent to a friend.
pub fn open(figure: Figure) {
  session.choose(figure)
  router.replace("?figure={figure.notation()}")
}

task open_the_link {
  notation = router.query("figure") else return
  if figure.parse(notation) is some(linked) {
    session.choose(linked)
  } else {
    toasts.show("That link has no figure in it that this page can read.", kind: :warning)
  }
}

// Whatever you change becomes your own figure. You have only one, so starting another can be
// undone.
pub fn change_to(changed: Figure) {
  earlier = copy saved.own_figure
  is_yours = earlier == session.duet.figure
  open(changed)
  if preset_of(changed) is not none {
    // You've changed yours back into a preset, which is in the list already.
    if is_yours { saved.set_own_figure(blank_figure) }
    return
  }

  saved.set_own_figure(changed)
  if not is_yours and earlier != changed and not earlier.is_silent() { offer_back(earlier) }
}

action offer_back(replaced: Figure) {
  overlap if running

  if await toasts.show_with_button("This replaces your earlier figure.", "Undo") {
    saved.set_own_figure(replaced)
    open(replaced)
  }
}

pub action copy_link() {
  skip if running

  if await Clipboard.write(window.location.href) {
    toasts.show("Copied a link to this figure.", kind: :success)
  } else {
    toasts.show("This browser wouldn't copy it. The link is in the address bar.", kind: :warning)
  }
}
