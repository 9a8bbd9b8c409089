// Compares two meanings. Written terms are taken one at a time, and inferred ones a run at a time.
import big { Integer }
import ./run { Run, runs_agree }
import ./stretch { Meaning, Stretch }
import ./written { Written }

// Whether two meanings have the same terms, wherever their stretches begin and end.
pub fn meanings_agree(a: Meaning, b: Meaning) -> Bool {
  var ours = Cursor(a.stretches), theirs = Cursor(b.stretches)
  while not ours.is_done() and not theirs.is_done() {
    (our_gap, their_gap) = (ours.rest_of_gap(), theirs.rest_of_gap())
    var count = if our_gap.compare(their_gap) < 0 { our_gap } else { their_gap }
    if count.sign() > 0 {
      if not runs_agree(ours.run(), theirs.run(), count) { return false }
    } else {
      if ours.term() != theirs.term() { return false }
      count = Integer.from_int(1)
    }

    ours.skip(count)
    theirs.skip(count)
  }

  ours.is_done() and theirs.is_done()
}

// A place among a meaning's terms. The index is in the first of the stretches that are left.
type Cursor { rest: [Frozen<Stretch>], index: Integer }

fn Cursor.new(stretches: [Frozen<Stretch>]) -> Cursor {
  Cursor { rest: stretches, index: Integer.from_int(stretches.first()?.overlap() else 0) }
}

fn Cursor.is_done(self) -> Bool { @rest.is_empty() }

fn Cursor.term(self) -> Text { @rest[0].term(@index) }

// How many inferred terms there are before the next written one. At a written term, it isn't
// positive.
fn Cursor.rest_of_gap(self) -> Integer {
  Written { head, tail } = @rest[0].written
  if @index.to_int() is some(at) and at < head.size { return Integer.from_int(0) }
  @rest[0].length().sub_int(tail.size).sub(@index)
}

fn Cursor.run(self) -> Run {
  fit = @rest[0].fit else panic("only an ellipsis leaves terms unwritten")
  Run { fit, start: @index }
}

// The count mustn't reach past the end of this stretch.
fn Cursor.skip(edit self, count: Integer) {
  @index = @index.add(count)
  if @index == @rest[0].length() { self = Cursor(@rest[1..]) }
}
