// What a list means, as a row of stretches that each follow one rule.
import big { Integer }
import ./fit { Fit }
import ./wording { describe }
import ./written { Written }

// The terms around one ellipsis and the fit that completes them, or else terms with no ellipsis.
// `shares_first` says that its first term is also the last of the stretch before.
pub data Stretch { written: Written, fit: Fit?, shares_first: Bool = false }

// One way to complete a whole list.
pub data Meaning { stretches: List<Frozen<Stretch>> }

// How many terms it has, counting any that it shares.
pub fn Stretch.length(self) -> Integer { @fit?.length else Integer.from_int(@written.size()) }

// How many of its terms the stretch before has already given.
pub fn Stretch.overlap(self) -> Size { Int(@shares_first) }

// How many terms it adds to the sequence.
pub fn Stretch.added(self) -> Integer { @length().sub_int(@overlap()) }

// A written term keeps its spelling.
pub fn Stretch.term(self, index: Integer) -> Text {
  Written { head, tail } = @written
  if index.to_int() is some(at) and at < head.size { return head[at] }
  fit = @fit else panic("only an ellipsis leaves terms unwritten")
  if fit.length.sub(index).to_int() is some(back) and back <= tail.size {
    return tail[tail.size - back]
  }

  fit.term_at(index) else panic("a fit has a term at every index")
}

fn Stretch.describe_rule(self) -> Text {
  if @fit is some(fit) { describe(fit.rule, fit.scale) } else { "the terms as written" }
}

fn Stretch.describe_with_ends(self) -> Text {
  last = @written.tail.last() else return @describe_rule()
  "from {@written.head[0]} to {last}, {@describe_rule()}"
}

pub fn Meaning.length(self) -> Integer {
  var length = Integer.from_int(0)
  for stretch in @stretches { length = length.add(stretch.added()) }
  length
}

// Returns the index in the sequence of the first term that each stretch adds.
pub fn Meaning.starts(self) -> List<Size> {
  var starts = List<Size>(), start = 0
  for stretch in @stretches {
    starts.push(start)
    start += stretch.added().to_int() else panic("the length was within a limit")
  }

  starts
}

pub fn Meaning.description(self) -> Text {
  if @stretches is [only] { return only.describe_rule() }
  @stretches.map(stretch => stretch.describe_with_ends()).join("; ")
}
