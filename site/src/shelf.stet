// The figures that you've made. Only changing or removing that very figure takes one away.
import json { Json }
import ./figure { Figure }
import ./library { preset_of }

// One of your figures, as you last saw it. Its id tells it from any other with the same notes. Once
// another tab has changed its notes, it's no longer found, so that tab's work can't be overwritten.
pub data Own { id: Int, notation: Text }

// The ids are saved beside the notations, so that every version of the page can read the list.
pub type Shelf { notations: List<Text> = [], ids: List<Int> = [], next_id: Int = 0 }
  // No two figures have the same id, and none has an id that's still to be given out.
  // allow(slow-guard): you make each figure by hand, so the list is short.
  claim every later in 0..@notations.size {
    id_at(@ids, later) < @next_id
      and every earlier in 0..later { id_at(@ids, earlier) != id_at(@ids, later) }
  }

pub Shelf is Json

pub fn Shelf.new() -> Shelf { Shelf {} }

// An earlier version saved no ids. Every tab gives its figures the same ones, by their places.
fn id_at(ids: [Int], at: Size) -> Int { ids.get(at) else (-1 - Int(at)) }

fn Shelf.all(self) -> List<Own> {
  claim result.size == @notations.size
  claim every at, own in result { own == Own { id: id_at(@ids, at), notation: @notations[at] } }

  var all = List<Own>()
  for at, notation in @notations { all.push(Own { id: id_at(@ids, at), notation }) }
  all
}

fn Shelf.keep(edit self, all: [Own]) {
  proved require every later in 0..all.size {
    all[later].id < @next_id and every earlier in 0..later { all[earlier].id != all[later].id }
  }

  claim @all() == all and @next_id == old @next_id

  @notations = all.map(own => own.notation)
  @ids = all.map(own => own.id)
}

pub fn Shelf.figures(self) -> List<(Own, Figure)> {
  @all().filter_map(own => figure.parse(own.notation).map(read => (own, read)))
}

// The presets and the empty figure are listed already, so they aren't kept.
fn is_yours(figure: Figure) -> Bool { not figure.is_silent() and preset_of(figure) is none }

// Its id has never been used, even by a figure that Undo may still bring back.
pub fn Shelf.add(edit self, figure: Figure) -> Own? {
  claim result
    == if is_yours(figure) {
      some(Own { id: old @next_id, notation: figure.notation() })
    } else {
      none
    }

  claim @all() == if result is some(own) { old @all() + [own] } else { old @all() }
  claim @next_id >= old @next_id

  if not is_yours(figure) { return none }
  own = Own { id: @next_id, notation: figure.notation() }
  @next_id += 1
  @keep(@all() + [own])
  own
}

// Returns the place that it had, or the end if it had gone already.
pub fn Shelf.remove(edit self, own: Own) -> Size {
  spec before = old @all()
  claim every at in 0..before.size {
    if before[at] == own { result == at and @all() == before[..at] + before[at + 1..] }
  }

  claim if not before.has(own) { @all() == before and result == before.size }
  claim @next_id == old @next_id

  var all = @all()
  at = all.find(own) else return all.size
  _ = all.remove(at)
  @keep(all)
  at
}

// It goes at the end if the list is now too short for its place. It keeps its id, unless another
// tab has put that to use.
pub fn Shelf.put_back(edit self, own: Own, place: Size) {
  spec before = old @all()
  spec at = min(place, before.size)
  claim @all() == before[..at] + [Own { ..own, id: @all()[at].id }] + before[at..]
  claim if own.id < old @next_id and before.all(other => other.id != own.id) { @all()[at] == own }
  claim @next_id >= old @next_id

  var all = @all(), id = own.id
  if id >= @next_id or all.any(other => other.id == id) {
    id = @next_id
    @next_id += 1
  }

  all.insert(min(place, all.size), Own { ..own, id })
  @keep(all)
}

// The changed figure keeps its place if it's in the list, and otherwise goes at the end. Returns
// what it is now.
pub fn Shelf.change(edit self, from: Own?, to: Figure) -> Own? {
  spec before = old @all()
  spec made = if result is some(own) { [own] } else { [] }
  claim result?.notation == if is_yours(to) { some(to.notation()) } else { none }
  claim every at in 0..before.size {
    if from == before[at] {
      @all() == before[..at] + made + before[at + 1..] and made.all(own => own.id == before[at].id)
    }
  }

  claim if before.all(other => from != other) { @all() == before + made }
  claim every other in before { from == other or @all().has(other) }
  claim @next_id >= old @next_id

  own = from else return @add(to)
  var all = @all()
  at = all.find(own) else return @add(to)
  if not is_yours(to) {
    _ = @remove(own)
    return none
  }

  all[at].notation = to.notation()
  @keep(all)
  all[at]
}

pub proof fn undo_restores_the_list(shelf: Shelf, own: Own) {
  require shelf.all().has(own)
  claim undone(shelf, own).all() == shelf.all()
}

spec fn undone(shelf: Shelf, own: Own) -> Shelf {
  var after = shelf
  place = after.remove(own)
  after.put_back(own, place)
  after
}
