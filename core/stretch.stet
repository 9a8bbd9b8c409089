// What a list means, as a row of stretches that each follow one rule.
import big { Integer }
import ./fit { Fit }
import ./written { Written }

// The terms around one ellipsis and the fit that completes them, or else terms with no ellipsis.
// `shares_first` says that its first term is also the last of the stretch before.
pub data Stretch { written: Written, fit: Fit?, shares_first: Bool = false }

// One way to complete a whole list.
pub data Meaning { stretches: List<Frozen<Stretch>> }

// The failure of a list that has several meanings. `parse` shows them as interpretations.
pub data Ambiguous { meanings: List<Meaning> }

// How many terms it has, counting any that it shares.
pub fn Stretch.length(self) -> Integer { @fit?.length else Integer.from_int(@written.size()) }

// How many of its terms the stretch before has already given.
pub fn Stretch.overlap(self) -> Size { Int(@shares_first) }

// How many terms it adds to the sequence.
pub fn Stretch.added(self) -> Integer { @length().sub_int(@overlap()) }

// A written term keeps its spelling.
pub fn Stretch.term(self, index: Integer) -> Text {
  claim if 0 <= index.value() < @count() { @has_text(index.value(), result) }

  Written { head, tail } = @written
  if index.to_int() is some(at) and at < head.size { return head[at] }
  fit = @fit else panic("only an ellipsis leaves terms unwritten")
  if fit.length.sub(index).to_int() is some(back) and back <= tail.size {
    return tail[tail.size - back]
  }

  fit.term_at(index) else panic("a fit has a term at every index")
}

pub fn Meaning.length(self) -> Integer {
  claim result.value() == @start_of(@stretches.size)

  var length = Integer.from_int(0)
  for at, stretch in @stretches {
    invariant length.value() == @start_of(at)

    length = length.add(stretch.added())
  }

  length
}

// Returns the index in the sequence of the first term that each stretch adds.
pub fn Meaning.starts(self) -> List<Size> {
  claim @has_starts(result)

  var starts = List<Size>(), start = 0
  for at, stretch in @stretches {
    invariant starts.size == at and start == @start_of(at)
    invariant every done in 0..at { starts[done] == @start_of(done) and starts[done] <= start }

    starts.push(start)
    added: Size = stretch.added().to_int() else panic("the length was within a limit")
    start += added
  }

  starts
}

pub spec fn Stretch.count(self) -> Int {
  if @fit is some(fit) { fit.length.value() } else { @written.head.size + @written.tail.size }
}

// Whether the text is the written term at this index, or else the one that the fit infers there.
pub spec fn Stretch.has_text(self, index: Int, text: Text) -> Bool {
  tail_start = @count() - @written.tail.size
  if not 0 <= index < @count() { return false }
  if index < @written.head.size { return text == @written.head[index] }
  if index >= tail_start { return text == @written.tail[index - tail_start] }
  @fit is some(fit) and any at: Integer { at.value() == index and fit.term_at(at) == text }
}

// Whether it's one stretch, in which the fit completes the list.
pub spec fn Meaning.is_just(self, list: Written, fit: Fit) -> Bool {
  @stretches is [only]
    and identical(only.written, list)
    and identical(only.fit, some(fit))
    and not only.shares_first
}

// How many terms the stretches before this one give.
pub spec fn Meaning.start_of(self, at: Int) -> Int {
  require 0 <= at <= @stretches.size

  @stretches[..at].sum(stretch => stretch.count() - Int(stretch.shares_first))
}

// Whether no stretch has a negative length.
pub spec fn Meaning.has_counts(self) -> Bool {
  every stretch in @stretches { stretch.count() >= 0 }
}

pub spec fn Meaning.has_starts(self, starts: [Size]) -> Bool {
  starts.size == @stretches.size
    and starts.is_sorted()
    and every at, start in starts { start == @start_of(at) }
}

// Whether the text is that of the term at this index, in the stretch that gives it.
pub spec fn Meaning.has_text(self, index: Int, text: Text) -> Bool {
  any at, stretch in @stretches {
    index >= @start_of(at)
      and stretch.has_text(index - @start_of(at) + Int(stretch.shares_first), text)
  }
}
