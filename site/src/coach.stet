// What to do next.
import icons { Icon }
import ./hands { Hand, letter_of }
import ./pacer { Pacer, click_pulses, rounds }
import ./saved
import ./session
import ./tuning { Key }

live left_ringing = session.trail.ringing(:you).first_where(note => note.is_left_ringing)

pub view Coach() {
  <div class="coach" role="status">
    if session.flaw is some(flaw) {
      <p class="warning">
        <b>"This figure can't be split."</b> " {flaw.explanation(session.duet.figure)}"
      </p>
    } else if session.duet.figure.is_silent() {
      <p>"This figure has no notes yet. Add some in its grid."</p>
    } else if session.duet.is_listening() {
      <p>"Two parts make one melody. Strike a key to take yours from the top."</p>
    } else if session.tells_of_hold_up {
      <p class="warning">
        <b>"The trial was abandoned."</b> " The page was held up, so your partner lost the pace."
      </p>
    } else if @left_ringing is some(note) {
      <p class="warning">
        "Stop "
        <KeyName hand={:damps} number={note.stroke.key}/>
        " with your other hand. It's still ringing."
      </p>
    } else if session.trial is some(trial) {
      <InTrial pacer={trial.pacer}/>
    } else if not session.has_begun and session.next_key is some(key) {
      <p>
        "Strike "
        <KeyName hand={:strikes} number={key}/>
        " to begin. Your partner follows your pace."
      </p>
    } else if session.duet.clean_round_speed() is not none {
      <p>"That's a clean round. Try it faster, and your partner will keep up."</p>
    } else if saved.is_helped {
      <p>"Strike the lit key. The one before it is stopped for you."</p>
    } else {
      <p>"Strike the lit key, and stop the one before it."</p>
    }
    if session.trial is not none {
      <button on.click={session.start_over()}><Icon name={icons.square}/>"Stop"</button>
    }
  </div>
  <p class="sr-only" aria-live="polite">
    if session.has_begun and session.next_key is some(key) { "Next is key {key}." }
  </p>
}

view InTrial(pacer: Pacer) {
  live clicks = click_pulses.count(pulse => pacer.time_of(pulse) <= session.now)
  live round =
    ((session.now - pacer.top).floor_div(pacer.pace * pacer.split.size()) + 1).clamp(0, rounds)

  if @round == 0 {
    <p class="count-in">
      "Get ready."
      for click in 0..click_pulses.size { <span class.clicked={click < @clicks}></span> }
    </p>
  } else {
    <p><b>"Round {@round} of {rounds}."</b> " Keep your partner's pace."</p>
  }
}

view KeyName(hand: Hand, number: Key) {
  <b>"key {number}"</b>
  <span class="letter">" " <kbd>{letter_of(hand, number)}</kbd></span>
}
