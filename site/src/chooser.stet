// The lists of figures. Each has a small picture of how it's split.
import icons { Icon }
import ./composing
import ./currents { Bead }
import ./figure { Figure }
import ./library { Preset, blank_figure }
import ./parts { Part, Split }
import ./saved
import ./session
import ./shelf { Own }
import ./splitter

pub view Chooser() {
  <section class="chooser" aria-labelledby="choose">
    <h2 id="choose">"Choose a figure"</h2>
    <ul>
      for preset in Preset.all {
        <li>
          <Choice
            title={preset.title}
            about={preset.about}
            figure={preset.figure()}
            best={saved.best_of(preset)}
            pass={saved.pass_of(preset, session.duet.part)}
          />
        </li>
      }
      <li><Choice title="New figure" about="Empty, for you to fill." figure={blank_figure}/></li>
    </ul>
  </section>
}

// This goes below the grid, which would otherwise move under your finger as a figure is added.
pub view OwnFigures() {
  <section aria-labelledby="own" tabindex="-1">
    <h2 id="own">"Your figures"</h2>
    if saved.own_figures.is_empty() {
      <p class="small-print">"Any figure that you change is kept here."</p>
    }
    <ul>
      for at, (own, figure) in saved.own_figures key at {
        <li>
          <Choice
            title="Your figure {at + 1}"
            about="{figure.size()} pulses"
            figure={figure}
            own={own}
          />
          <button
            class="ghost icon small"
            aria-label="Remove your figure {at + 1}"
            on.click={composing.remove(own)}
          >
            <Icon name={icons.x}/>
          </button>
        </li>
      }
    </ul>
  </section>
}

view Choice(
  title: Str,
  about: Str,
  figure: Figure,
  own: Own? = none,
  best: Int? = none,
  pass: Int? = none,
) {
  live split = splitter.split(figure)
  live tips = [
    best.map(speed => "Your fastest clean round without help: {speed} pulses a minute"),
    pass.map(
      speed => "Your fastest trial passed without help, in the {session.duet.part.name} part: {speed} pulses a minute"
    ),
  ].filter_map(tip => tip)

  <button
    class="plain choice"
    aria-label={title}
    aria-pressed={composing.is_open(figure, own)}
    data-tip={if @tips.is_empty() { none } else { some(@tips.join(". ")) }}
    on.click={composing.open(figure, own)}
  >
    if figure.is_silent() {
      <span class="sketch blank"><Icon name={icons.pencil}/></span>
    } else if @split is some(split) {
      <svg class="sketch" viewBox="0 0 56 36" aria-hidden="true">
        for part in Part.all { <PartSketch split={split} part={part}/> }
      </svg>
    } else {
      <span class="sketch flag"><Icon name={icons.flag}/></span>
    }
    <span class="words">
      <b>{title}</b>
      <span class="speeds">
        if pass is some(speed) { <span class="pass">"passed {speed}"</span> }
        if best is some(speed) { <span class="best">"best {speed}"</span> }
      </span>
      <small>{about}</small>
    </span>
  </button>
}

// A line through a part's strokes, with time running to the right, or a dot if it has just one.
view PartSketch(split: Split, part: Part) {
  live strokes = currents.beads(split, part, 0, split.size())
  live player: Literal = if part == session.duet.part { "you" } else { "partner" }

  if @strokes is [only] {
    // On a shared note the parts keep to either side, so that both can be seen.
    aside = if not split.at(only.pulse).is_shared() { 0 } else if part == :low { 2 } else { -2 }
    <circle class={@player} cx={sketch_x(split, only)} cy={sketch_y(only) + aside} r="2.5"/>
  } else {
    points = @strokes.map(bead => "{sketch_x(split, bead).to_fixed(1)},{sketch_y(bead)}")
    <polyline class={@player} points={points.join(" ")}/>
  }
}

fn sketch_x(split: Split, bead: Bead) -> F64 {
  3.0 + F64(bead.pulse) * (50.0 / F64(split.size() - 1))
}

fn sketch_y(bead: Bead) -> Int { 39 - 7 * bead.key }
