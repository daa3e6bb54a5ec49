// Your own figures, and links to figures.
import browser
import router
import widgets/toasts
import ./figure { Chord, Figure }
import ./saved
import ./session
import ./shelf { Own }

// The pulses that have been cut from the figure on show, with the latest last.
var cut_off: List<Chord> = []

// Which of your figures is on show, if it's one of them. It may have been removed since.
var opened: Own? = none

pub fn is_open(figure: Figure, own: Own?) -> Bool {
  figure == session.duet.figure and own == @opened
}

pub fn open(figure: Figure, own: Own?) {
  if not is_open(figure, own) { @cut_off.clear() }
  @opened = own
  show(figure)
}

fn show(figure: Figure) {
  session.choose(figure)
  name_in_address(figure)
}

// The figure then outlasts a reload, and can be sent to a friend.
fn name_in_address(figure: Figure) { router.replace("?figure={figure.notation()}") }

task open_the_link {
  notation = router.query("figure") else return
  if figure.parse(notation) is some(linked) {
    // A link has only the notes.
    @opened = saved.own_figures.first_where(((_, notes)) => notes == linked).map(((own, _)) => own)
    session.choose(linked)
  } else {
    toasts.show("That link has no figure in it that this page can read.", kind: :warning)
  }
}

// Whatever you change becomes one of your own figures.
pub fn change_to(changed: Figure) {
  @opened = saved.change_figure(@opened, changed)
  show(changed)
}

pub fn shorten() {
  size = session.duet.figure.size()
  @cut_off.push(session.duet.figure.pulses[size - 1])
  change_to(session.duet.figure.shortened())
}

// Brings back the pulse that was last cut off, or else adds a rest.
pub fn lengthen() {
  chord = @cut_off.pop() else []
  change_to(session.duet.figure.lengthened(chord))
}

pub action remove(own: Own) {
  overlap if running

  place = saved.remove_figure(own)
  if await toasts.show_with_button("Removed that figure.", "Undo") {
    saved.put_back_figure(own, place)
  }
}

pub action copy_link() {
  skip if running

  // The address that you came by may have no figure in it, or a broken one.
  name_in_address(session.duet.figure)
  if await Clipboard.write(window.location.href) {
    toasts.show("Copied a link to this figure.", kind: :success)
  } else {
    toasts.show("This browser wouldn't copy it. The link is in the address bar.", kind: :warning)
  }
}
