// Finds a list's different meanings, one stretch at a time.
//
// A path is one way to complete the stretches so far. Two that end at the same written term have
// the same ways to go on, so only a few that differ are kept for each such term, however many there
// are.
import big { Integer }
import ./choice { stands_alone }
import ./comparison { meanings_agree }
import ./cycle { Cycle }
import ./stretch { Meaning, Stretch }
import ./written { Written }

// An ambiguous list with parts or a chain shows no more interpretations than this.
const max_meanings = 8

// `layers[n]` has the paths of n stretches that were kept, in the order of their ranks.
pub type Search { pub readonly layers: List<List<Path>> } where layers.size > 0

// The path at the index `before` in the layer before, and then one more stretch, which ends at its
// choice number `end`. The lower its rank, the earlier its shared terms come, from the left.
pub data Path { before: Size, stretch: Frozen<Stretch>, end: Size, length: Integer, rank: Int }

pub fn Search.new() -> Search {
  nothing = Frozen.of(Stretch { written: Written { head: [], tail: [] }, fit: none })
  root = Path { before: 0, stretch: nothing, end: 0, length: Integer.from_int(0), rank: 0 }
  Search { layers: [[root]] }
}

// Adds a stretch that has `ends` choices of where to end. `between` returns its meanings, given
// where the stretch before it ended and where it does.
pub fn Search.add(edit self, ends: Size, between: pure fn(Size, Size) -> List<Frozen<Stretch>>) {
  claim @layers.size == old @layers.size + 1
  claim every at, layer in old @layers { identical(@layers[at], layer) }
  claim every path in @latest() {
    path.end < ends and path.goes_on((old self).latest(), between)
  }

  paths = @latest()
  var next = List<Path>()
  for end in 0..ends {
    invariant every it in next { it.end < ends and it.goes_on(paths, between) }

    var kept = List<Path>(), by_start = Map<Size, List<Frozen<Stretch>>>()
    for before, path in paths {
      invariant every it in kept { it.end < ends and it.goes_on(paths, between) }
      invariant every start, stretches in by_start { identical(stretches, between(start, end)) }

      if kept.size == max_meanings { break }
      rank = paths.partition_point(other => other.rank < path.rank) * ends + end
      for stretch in by_start.get_or_insert_by(path.end, () => between(path.end, end)) {
        invariant every it in kept { it.end < ends and it.goes_on(paths, between) }

        longer = Path { before, stretch, end, length: path.length.add(stretch.added()), rank }
        if kept.size < max_meanings and not kept.any(other => @agree(other, longer)) {
          kept.push(longer)
        }
      }
    }

    next.append(kept)
  }

  next.sort_by_int(path => path.rank)
  @layers.push(next)
}

fn Search.latest(self) -> [Path] { @layers[@layers.size - 1] }

// Whether the stretches so far can't be completed at all.
pub fn Search.is_stuck(self) -> Bool { @latest().is_empty() }

// Returns the meanings of the stretches so far, or eight if there are more. No two have the same
// terms, and each has the earliest shared terms that give them.
pub fn Search.meanings(self) -> List<Meaning> {
  claim every meaning in result {
    any trail: List<Path> {
      @has_trail(trail) and identical(meaning.stretches, trail.map(path => path.stretch))
    }
  }

  List.filled_by(@latest().size, last => Meaning {
    stretches: @trail(last).map(path => path.stretch),
  })
}

// Returns the path in each layer after the first that leads to one of the latest.
fn Search.trail(self, last: Size) -> List<Path> {
  claim @has_trail(result)

  var backward = List<Path>(), at = last
  for layer in reverse 1..@layers.size {
    invariant backward.size == @layers.size - layer
    invariant if backward.size > 0 { at == backward[backward.size - 1].before } else { at == last }
    invariant every back, path in backward {
      index = if back == 0 { last } else { backward[back - 1].before }
      identical(@layers[@layers.size - 1 - back].get(index), some(path))
    }

    backward.push(@layers[layer][at])
    at = @layers[layer][at].before
  }

  backward.reversed()
}

// Whether two new paths to one written term have the same terms. It only looks back to where they
// parted.
fn Search.agree(self, a: Path, b: Path) -> Bool {
  if a.length != b.length { return false }
  var ours: List<Frozen<Stretch>> = [a.stretch], theirs: List<Frozen<Stretch>> = [b.stretch]
  var our_at = a.before, their_at = b.before
  for paths in reverse @layers {
    if our_at == their_at { break }
    our_path = paths[our_at]
    their_path = paths[their_at]

    // These were compared in their turn, and both were kept.
    if our_path.end == their_path.end and our_path.length == their_path.length { return false }
    ours.push(our_path.stretch)
    theirs.push(their_path.stretch)
    our_at = our_path.before
    their_at = their_path.before
  }

  meanings_agree(Meaning { stretches: ours.reversed() }, Meaning { stretches: theirs.reversed() })
}

// Whether it's one of these paths, and then a stretch that `between` gives from there.
pub spec fn Path.goes_on(
  self,
  paths: [Path],
  between: pure fn(Size, Size) -> List<Frozen<Stretch>>,
) -> Bool {
  @before < paths.size
    and any stretch in between(paths[@before].end, @end) { identical(stretch, @stretch) }
}

// Whether it has a path from each layer after the first, and each goes on from the one before.
pub spec fn Search.has_trail(self, trail: [Path]) -> Bool {
  trail.size == @layers.size - 1 and every at, path in trail {
    (any other in @layers[at + 1] { identical(other, path) })
      and (at == 0 or identical(@layers[at].get(path.before), some(trail[at - 1])))
  }
}

// Whether each stretch that was added stands alone, and the latest end at one of this many choices.
pub spec fn Search.is_sound(self, ends: Int, cycles: [Cycle]) -> Bool {
  (every path in @latest() { path.end < ends }) and every at in 1..@layers.size {
    every path in @layers[at] { stands_alone(path.stretch, cycles) }
  }
}
