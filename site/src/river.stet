// The two currents, flowing down to the keys. Above the line is what's to come, and below it is
// what was really played.
import ./cues { Player }
import ./currents { beads, lane_width, lane_x, part_x, place_y, pulse_height, pulse_y }
import ./flaws { Flaw }
import ./hands { letter_of }
import ./parts { Split }
import ./session
import ./trail { Note }
import ./tuning { keys }

const pulses_ahead = 16
const pulses_behind = 4

const width = 5.0 * lane_width
const line_y = (F64(pulses_ahead) - 1.0) * pulse_height
const height = line_y + 3.2 * pulse_height

const sways = [-9.0, -4.5, 0.0, 4.5, 9.0]

// What's drawn changes only with these. Between two pulses, it just slides.
live current_pulse = session.place.floor().to_int() else 0
live first_pulse = @current_pulse - pulses_behind
live end_pulse = @current_pulse + pulses_ahead

pub view River() {
  <svg
    class="river"
    viewBox="0 0 {width} {height}"
    preserveAspectRatio="xMidYMax slice"
    role="img"
    aria-label="Your part and your partner's, flowing down to the keys"
  >
    for key in keys {
      <line class="lane" x1={lane_x(key)} x2={lane_x(key)} y2={height}/>
    }
    <g class="flowing" transform="translate(0 {(line_y - place_y(session.place)).to_fixed(1)})">
      <PulseLines/>
      if session.duet.round() is some(round) {
        for player in Player.all { <Current split={round} player={player}/> }
      }
    </g>
    <rect class="past" y={line_y} width={width} height={height - line_y}/>
    <line class="now" y1={line_y} x2={width} y2={line_y}/>
    <g transform="translate(0 {(line_y - place_y(session.place)).to_fixed(1)})">
      if session.flaw is some(flaw) { <Unsplit flaw={flaw}/> }
      <Played/>
      if session.duet.round() is some(round) { <ToCome split={round}/> }
    </g>
  </svg>
}

view PulseLines() {
  for pulse in @first_pulse..@end_pulse {
    y = pulse_y(pulse)
    is_gong = pulse % session.duet.round_figure().size() == 0
      and (session.has_pulse(pulse) or session.has_pulse(pulse - 1))
    <line class="pulse" class.gong={is_gong} y1={y} x2={width} y2={y}/>
    if session.clicks.find(pulse) is some(at) {
      <line class="click" y1={y} x2={width} y2={y}/>
      <text class="click-label" x={width / 2.0} y={y - 13.0}>"click {at + 1}"</text>
    }
    if is_gong {
      <text class="gong-label" x={2.0 * lane_width} y={y - 6.0}>"gong"</text>
    }
  }
}

view Current(split: Split, player: Player) {
  // A current comes from a stroke that's out of sight, and goes on to another.
  live margin = split.size()
  live part = session.duet.part_of(player)
  live strokes = beads(split, @part, @first_pulse - @margin, @end_pulse + @margin)
    .filter(bead => session.has_pulse(bead.pulse))

  <g class="current {player.name}">
    <path class="glow" d={currents.strand(@strokes, @part, 0.0)}/>
    for i, sway in sways key i {
      <path class="strand" d={currents.strand(@strokes, @part, sway)}/>
    }
    <path class="ties" d={currents.ties(@strokes, @part)}/>
  </g>
}

view ToCome(split: Split) {
  live yours = session.duet.part

  // In a trial, your note can still be played just after its pulse.
  live from = min(session.next_pulse, session.next_stroke else session.next_pulse)

  for pulse in @from..@end_pulse {
    if not session.has_pulse(pulse) { continue }
    strokes = split.at(pulse)
    y = pulse_y(pulse)
    your_key = session.key_to_play(pulse)
    if strokes.is_shared() and your_key is some(key) {
      <rect class="shared" x={lane_x(key) - 30.0} y={y - 18.0} width="60" height="36" rx="18"/>
    }
    if pulse >= session.next_pulse and strokes.key_of(@yours.other()) is some(key) {
      <circle class="bead partner" cx={part_x(@yours.other(), key)} cy={y} r="7.5"/>
    }
    if your_key is some(key) {
      x = part_x(@yours, key)
      if session.next_stroke == pulse { <circle class="halo" cx={x} cy={y} r="20"/> }
      <circle class="bead you" cx={x} cy={y} r="13"/>
      <text class="letter" x={x} y={y}>{letter_of(:strikes, key)}</text>
    }
  }
}

// A figure that can't be split has no currents, so its notes belong to nobody.
view Unsplit(flaw: Flaw) {
  for pulse in flaw.pulses(session.duet.figure) {
    <rect
      class="flawed"
      y={pulse_y(pulse) - pulse_height / 2.0}
      width={width}
      height={pulse_height}
    />
  }
  for pulse, chord in session.duet.figure.pulses key pulse {
    for key in chord {
      <circle class="unsplit" cx={lane_x(key)} cy={pulse_y(pulse)} r="11"/>
    }
  }
}

view Played() {
  live notes = session.trail.notes.filter(note => {
    (note.stopped_at else F64(@current_pulse)) >= F64(@first_pulse)
  })

  for note in @notes key note.id { <PlayedNote note={note}/> }
  for gap in session.trail.gaps key (gap.pulse, gap.key) {
    if gap.pulse < @first_pulse { continue }
    (x, y) = (lane_x(gap.key), pulse_y(gap.pulse))
    <circle class="gap" cx={x} cy={y} r="14"/>
    <text class="gap-label" x={x} y={y}>"gap"</text>
  }
}

// A note has a tail for as long as it rang.
view PlayedNote(note: Note) {
  live x = part_x(session.duet.part_of(note.stroke.player), note.stroke.key)
  live y = pulse_y(note.stroke.pulse)
  live end_y = min(place_y(note.stopped_at else session.place), @y)

  <g class="played {note.stroke.player.name}" class.outside={note.is_outside}>
    <line class="tail" x1={@x} y1={@y} x2={@x} y2={@end_y}/>
    if note.is_left_ringing and note.followed_by is some(next) {
      <line class="overhang" x1={@x} y1={max(pulse_y(next.pulse), @end_y)} x2={@x} y2={@end_y}/>
    }
    if note.stroke.is_stray {
      <path class="stray" d="M {@x - 6.0} {@y - 6.0} l 12 12 m 0 -12 l -12 12"/>
    } else {
      <circle class="splash" cx={@x} cy={@y} r="10"/>
      <circle class="struck" cx={@x} cy={@y} r="8"/>
    }
    if note.stroke.verdict is some(verdict) {
      <text class="timing" class.off={verdict != :on_time} x={@x} y={@y + 21.0}>
        {verdict.label}
      </text>
    }
  </g>
}
