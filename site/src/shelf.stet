// The figures that you've made. Only changing or removing that very figure takes one away.
import json { Json }
import ./figure { Figure }
import ./library { preset_of }

pub type Shelf { notations: List<Text> = [] }

pub Shelf is Json

pub fn Shelf.new() -> Shelf { Shelf {} }

pub fn Shelf.figures(self) -> List<Figure> { @notations.filter_map(text => figure.parse(text)) }

// The presets and the empty figure are listed already, so they aren't kept.
fn is_yours(figure: Figure) -> Bool { not figure.is_silent() and preset_of(figure) is none }

pub fn Shelf.add(edit self, figure: Figure) {
  claim @notations == old @notations + (if is_yours(figure) { [figure.notation()] } else { [] })

  if is_yours(figure) { @notations.push(figure.notation()) }
}

// Returns the place that it had, or the end if it had gone already.
pub fn Shelf.remove(edit self, figure: Figure) -> Size {
  claim keeps_the_rest(old @notations, @notations, figure.notation())
  claim if old @notations.has(figure.notation()) {
    old @notations == @notations[..result] + [figure.notation()] + @notations[result..]
  }

  at = @notations.find(figure.notation()) else return @notations.size
  _ = @notations.remove(at)
  at
}

// It goes at the end if the list is now too short for its place.
pub fn Shelf.put_back(edit self, figure: Figure, place: Size) {
  spec at = min(place, old @notations.size)
  claim @notations == (old @notations)[..at] + [figure.notation()] + (old @notations)[at..]

  @notations.insert(min(place, @notations.size), figure.notation())
}

// The new figure takes the old one's place if that was yours, and otherwise goes at the end.
pub fn Shelf.change(edit self, from: Figure, to: Figure) {
  claim keeps_the_rest(old @notations, @notations, from.notation())
  claim if is_yours(to) { @notations.has(to.notation()) }

  if is_yours(to) and @notations.find(from.notation()) is some(at) {
    @notations[at] = to.notation()
  } else {
    _ = @remove(from)
    @add(to)
  }
}

// One figure may be edited into another on its way, so even the second of two alike has to stay.
spec fn keeps_the_rest(before: [Text], after: [Text], gone: Str) -> Bool {
  every kept in before {
    after.has(kept) or (kept == gone and before.count(other => other == gone) == 1)
  }
}
