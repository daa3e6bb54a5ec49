// The list of figures. Each has a small picture of how it's split.
import icons { Icon }
import ./composing
import ./currents
import ./figure { Figure }
import ./library { Preset }
import ./parts { Part, Split }
import ./saved
import ./session
import ./splitter

pub view Chooser() {
  <section class="chooser" aria-labelledby="choose">
    <h2 id="choose">"Choose a figure"</h2>
    <ul>
      for preset in Preset.all {
        <Choice
          title={preset.title}
          about={preset.about}
          figure={preset.figure()}
          record={saved.record_of(preset)}
        />
      }
      <Choice
        title="Your figure"
        about={
          if saved.own_figure.is_silent() {
            "Empty, for you to fill."
          } else {
            "The one that you last changed."
          }
        }
        figure={saved.own_figure}
      />
    </ul>
  </section>
}

view Choice(title: Str, about: Str, figure: Figure, record: Int? = none) {
  live split = splitter.split(figure)

  <li>
    <button
      class="plain"
      aria-label={title}
      aria-pressed={session.duet.figure == figure}
      on.click={composing.open(figure)}
    >
      if figure.is_silent() {
        <span class="sketch blank"><Icon name={icons.pencil}/></span>
      } else if @split is some(split) {
        <svg class="sketch" viewBox="0 0 56 36" aria-hidden="true">
          for part in Part.all {
            <polyline
              class={if part == session.duet.part { "you" } else { "partner" }}
              points={sketch(split, part)}
            />
          }
        </svg>
      } else {
        <span class="sketch flag"><Icon name={icons.flag}/></span>
      }
      <span class="words">
        <b>{title}</b>
        if record is some(speed) {
          <span class="record" data-tip="Your fastest clean round without help, in pulses a minute">
            "best {speed}"
          </span>
        }
        <small>{about}</small>
      </span>
    </button>
  </li>
}

// A line through a part's strokes, with time running to the right.
fn sketch(split: Split, part: Part) -> Text {
  step = 50.0 / F64(split.size() - 1)
  currents.beads(split, part, 0, split.size())
    .map(bead => "{(3.0 + F64(bead.pulse) * step).to_fixed(1)},{39 - 7 * bead.key}")
    .join(" ")
}
