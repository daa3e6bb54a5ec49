// The whole figure as a grid, which shows who plays each note and lets you change it.
import icons { Icon }
import widgets/list_keys
import ./composing
import ./figure { fewest_pulses, most_pulses }
import ./session
import ./tuning { Key, keys }

table Cell | description: Str {
  silent   | "Silent"
  you      | "Yours"
  partner  | "Your partner's"
  shared   | "Shared"
  unsplit  | "Not split"
}

live size = session.duet.figure.size()
live flawed = session.flaw?.pulses(session.duet.figure) else []

live nearest = session.place.round().to_int() else 0
live is_playing = session.has_begun and session.has_pulse(@nearest)
live playing = if @is_playing { session.duet.round()?.in_whole(@nearest) } else { none }

// Tab stops at just one cell, and the arrow keys go on from there.
var cursor: (Int, Key) = (0, 1)

live tab_stop = (min(@cursor.0, @size - 1), @cursor.1)

fn cell_at(pulse: Int, key: Key) -> Cell {
  if not session.duet.figure.pulses[pulse].has(key) { return :silent }
  strokes = session.duet.whole?.at(pulse) else return :unsplit
  if strokes.is_shared() { return :shared }
  if strokes.key_of(session.duet.part) == key { :you } else { :partner }
}

fn move_cursor(event: KeyEvent) {
  (pulse, key) = @tab_stop
  if list_keys.move_for(event.key, :row) is some(move) {
    @cursor = (list_keys.item_after(move, pulse, @size, :wrap, _ => true) else pulse, key)
  } else if list_keys.move_for(event.key, :column) is some(move) {
    // The highest key is in the top row.
    row = list_keys.item_after(move, keys.size - key, keys.size, :stop, _ => true) else return
    @cursor = (pulse, keys.size - row)
  } else {
    return
  }

  event.prevent_default()
  Window.focus("cell-{@cursor.0}-{@cursor.1}")
}

fn toggle(pulse: Int, key: Key) {
  is_new = not session.duet.figure.pulses[pulse].has(key)
  composing.change_to(session.duet.figure.toggled(pulse, key))
  if is_new and not session.duet.is_listening() { session.audition(key) }
}

pub view Editor() {
  <section aria-labelledby="notes">
    <header>
      <h2 id="notes">"The figure"</h2>
      <button
        class="ghost icon small"
        aria-label="One pulse fewer"
        disabled={@size == fewest_pulses}
        on.click={composing.shorten()}
      >
        <Icon name={icons.minus}/>
      </button>
      <span class="length">"{@size} pulses"</span>
      <button
        class="ghost icon small"
        aria-label="One pulse more"
        disabled={@size == most_pulses}
        on.click={composing.lengthen()}
      >
        <Icon name={icons.plus}/>
      </button>
      <button
        class="ghost icon small"
        aria-label="Copy a link to this figure"
        data-tip="Copy a link to this figure"
        on.click={composing.copy_link()}
      >
        <Icon name={icons.link}/>
      </button>
    </header>
    <div class="notes" role="group" aria-label="The figure's notes" on.keydown={move_cursor(event)}>
      <div class="column" aria-hidden="true">
        for key in reverse keys { <small>"{key}"</small> }
      </div>
      for pulse in 0..@size { <Column pulse={pulse}/> }
    </div>
    <Caption/>
  </section>
}

view Column(pulse: Int) {
  <div
    class="column"
    class.at-fault={@flawed.has(pulse)}
    class.playing={@playing == pulse}
    class.looped={session.looped is some(span) and span.first <= pulse <= span.last}
  >
    for key in reverse keys {
      cell = cell_at(pulse, key)
      <button
        id="cell-{pulse}-{key}"
        class="plain cell dot dot-{cell.name}"
        aria-label="Key {key} on pulse {pulse + 1}"
        aria-description={cell.description}
        aria-pressed={cell != :silent}
        tabindex={if @tab_stop == (pulse, key) { 0 } else { -1 }}
        on.focus={@cursor = (pulse, key)}
        on.click={toggle(pulse, key)}
      ></button>
    }
    <small aria-hidden="true">"{pulse + 1}"</small>
  </div>
}

view Caption() {
  if session.flaw is not none {
    <p class="caption small-print flagged">
      <Icon name={icons.flag}/>"It can't be split. Try thinning the marked pulses."
    </p>
  } else {
    <p class="caption small-print">
      "Press a cell to change a note. Neither of you will get three strokes in a row."
    </p>
  }
}
