// The five pairs of bars. Under each is the place where the other hand stops it.
import icons { Icon }
import ./hands { Hand, letter_of }
import ./saved
import ./session
import ./tuning { Key, hertz, hertz_text, keys, pair_of }

pub fn touch(hand: Hand, key: Key) {
  match hand {
    :strikes => session.strike(key)
    :damps => session.damp(key)
  }
}

pub view Instrument() {
  <div
    class="instrument"
    role="group"
    aria-label="The keys"
    style.--shimmer="{1.0 / hertz(saved.shimmer)}s"
  >
    for key in keys { <BronzeKey number={key}/> }
  </div>
}

view BronzeKey(number: Key) {
  live pair = pair_of(:key(number), saved.shimmer)
  live note = session.trail.ringing(:you).last_where(note => note.stroke.key == number)

  <div
    class="key"
    id="key-{number}"
    class.next={session.next_key == number}
    class.ringing={@note is not none}
    class.to-stop={@note?.followed_by is not none}
    class.left-ringing={@note?.is_left_ringing else false}
    style.--key={number}
  >
    <Pad hand={:strikes} number={number} label="Strike key {number}">
      // Each stroke has a key of its own, which starts the bars' animation again.
      <span class="bars" key={@note?.id else -1}>
        <span class="bar"><small>{hertz_text(@pair.lower)}</small></span>
        <span class="bar"><small>{hertz_text(@pair.upper)}</small></span>
      </span>
      <b class="numeral">"{number}"</b>
    </Pad>
    <Pad hand={:damps} number={number} label="Stop key {number}"><Icon name={icons.hand}/></Pad>
  </div>
}

// A pad plays as it's pressed, and not as it's let go. So it takes a click only from a keyboard or
// a screen reader, which press nothing.
view Pad(hand: Hand, number: Key, label: Str, children: view()) {
  <button
    class="plain pad {hand.name}"
    aria-label={label}
    aria-keyshortcuts={letter_of(hand, number)}
    on.pointerdown={if event.button == 0 { touch(hand, number) }}
    on.click={if event.click_count == 0 { touch(hand, number) }}
  >
    children()
    <kbd>{letter_of(hand, number)}</kbd>
  </button>
}
