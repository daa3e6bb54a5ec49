// Where you choose a loop, and the sign on the stage that clears it.
import icons { Icon }
import ./figure { fewest_pulses }
import ./loops { Refusal }
import ./parts { Span }
import ./session

fn reason(refusal: Refusal) -> Text {
  match refusal {
    :flagged => "A figure that can't be split has no loop."
    :past_the_end => "A loop can't run past the figure's end. Choose a last pulse after the first."
    :too_short => "A loop needs at least {fewest_pulses} pulses."
    :none_is_yours => "A loop needs a stroke of yours, and those pulses have none."
    :no_rest(part, (a, b, c)) => {
      who = if part == session.duet.part { "You" } else { "Your partner" }
      "{who} would strike three times in a row, on pulses {a + 1}, {b + 1} and {c + 1}. Move one end."
    }
  }
}

fn numbers(span: Span) -> Text { "{span.first + 1} to {span.last + 1}" }

pub view Looper() {
  live size = session.duet.figure.size()
  live played = session.looped else Span { first: 0, last: @size - 1 }

  // Nothing changes until you press Loop, so you can move one end and then the other.
  var asked = @played

  live refusal = if session.duet.whole is some(whole) {
    loops.refusal(whole, session.duet.part, @asked)
  } else {
    some(Refusal.flagged)
  }

  task show_what_is_played {
    restart on @played, session.duet.figure

    @asked = @played
  }

  <section aria-labelledby="looping">
    <header class="heading-row">
      <h2 id="looping">"Loop"</h2>
      <span class="extent">
        if session.looped is some(span) { "Pulses {numbers(span)}" } else { "The whole figure" }
      </span>
    </header>
    <div class="controls">
      "From"
      <End label="First pulse" size={@size} pulse={edit @asked.first}/>
      "to"
      <End label="Last pulse" size={@size} pulse={edit @asked.last}/>
      <button disabled={@refusal is not none} on.click={session.choose_loop(@asked)}>
        <Icon name={icons.repeat}/>"Loop"
      </button>
    </div>
    <p class="advice small-print" class.no-loop={@refusal is not none} role="status">
      {@refusal.map(reason) else "Go round just a few pulses, to practise them."}
    </p>
  </section>
}

view End(label: Str, size: Int, edit pulse: Size) {
  <select
    aria-label={label}
    disabled={session.flaw is not none}
    value={Int(@pulse) + 1}
    on.change={@pulse = value - 1}
  >
    for number in 1..=size { <option value={number}>"{number}"</option> }
  </select>
}

pub view LoopSign() {
  if session.looped is some(span) {
    <button
      class="plain loop-sign"
      aria-label="Clear the loop {numbers(span)}"
      on.click={session.clear_loop()}
    >
      <Icon name={icons.repeat}/><span>"Loop {numbers(span)}"</span><Icon name={icons.x}/>
    </button>
  }
}
