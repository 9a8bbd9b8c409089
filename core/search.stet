// Finds a list's different meanings, one stretch at a time.
//
// A path is one way to complete the stretches so far. Two that end at the same written term have
// the same ways to go on, so only a few that differ are kept for each such term, however many there
// are.
import big { Integer }
import ./stretch { Meaning, Stretch }
import ./written { Written }

// An ambiguous list with parts or a chain shows no more interpretations than this.
const max_meanings = 8

// `paths` has all that were kept, and those from the index `latest` on take in every stretch so
// far. Those are in the order of their ranks.
pub type Search { paths: List<Path>, latest: Size }

// The path at the index `before`, and then one more stretch, which ends at its choice number `end`.
// The lower its rank, the earlier its shared terms come, from the left.
data Path { before: Size, stretch: Frozen<Stretch>, end: Size, length: Integer, rank: Int }

pub fn Search.new() -> Search {
  nothing = Frozen.of(Stretch { written: Written { head: [], tail: [] }, fit: none })
  root = Path { before: 0, stretch: nothing, end: 0, length: Integer.from_int(0), rank: 0 }
  Search { paths: [root], latest: 0 }
}

// Adds a stretch that has `ends` choices of where to end. `between` returns its meanings, given
// where the stretch before it ended and where it does.
pub fn Search.add(edit self, ends: Size, between: pure fn(Size, Size) -> List<Frozen<Stretch>>) {
  var next = List<Path>()
  for end in 0..ends {
    var kept = List<Path>(), by_start = Map<Size, List<Frozen<Stretch>>>()
    for before in @latest..@paths.size {
      if kept.size == max_meanings { break }
      path = @paths[before]
      rank = @paths[@latest..].partition_point(other => other.rank < path.rank) * ends + end
      for stretch in by_start.get_or_insert_by(path.end, () => between(path.end, end)) {
        longer = Path { before, stretch, end, length: path.length.add(stretch.added()), rank }
        @keep_if_new(edit kept, longer)
      }
    }

    next.append(kept)
  }

  next.sort_by_int(path => path.rank)
  @latest = @paths.size
  @paths.append(next)
}

// Whether the stretches so far can't be completed at all.
pub fn Search.is_stuck(self) -> Bool { @latest == @paths.size }

// Returns the meanings of the stretches so far, or eight if there are more. No two have the same
// terms, and each has the earliest shared terms that give them.
pub fn Search.meanings(self) -> List<Meaning> {
  List.filled_by(@paths.size - @latest, at => @meaning(@latest + at))
}

fn Search.meaning(self, last: Size) -> Meaning {
  var stretches = List<Frozen<Stretch>>(), at = last
  while at > 0 {
    stretches.push(@paths[at].stretch)
    at = @paths[at].before
  }

  Meaning { stretches: stretches.reversed() }
}

fn Search.keep_if_new(self, edit kept: List<Path>, take path: Path) {
  if kept.size < max_meanings and not kept.any(other => @agree(other, path)) { kept.push(path) }
}

// Whether two paths to one written term have the same terms. It only looks back to where they
// parted.
fn Search.agree(self, a: Path, b: Path) -> Bool {
  if a.length != b.length { return false }
  var ours: List<Frozen<Stretch>> = [a.stretch], theirs: List<Frozen<Stretch>> = [b.stretch]
  var our_at = a.before, their_at = b.before
  while our_at != their_at {
    our_path = @paths[our_at]
    their_path = @paths[their_at]

    // These were compared in their turn, and both were kept.
    if our_path.end == their_path.end and our_path.length == their_path.length { return false }
    ours.push(our_path.stretch)
    theirs.push(their_path.stretch)
    our_at = our_path.before
    their_at = their_path.before
  }

  Meaning { stretches: ours.reversed() }.agrees_with(Meaning { stretches: theirs.reversed() })
}
