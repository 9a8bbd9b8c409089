// A slow model of parts and chains, which writes out every result of every choice of shared terms.
import ellipses { BadChain, Cycle, parse }
import ./description_reader { leads_through }
import ./helpers { texts }
import ./model { Amount, Kind, gives, meanings }

// A part's terms before its first ellipsis, between each two, and after the last.
type Groups = List<List<Text>>

// One stretch's terms in full, and how many of them are written on each side of its ellipsis.
data Piece { terms: List<Text>, head_size: Size, tail_size: Size, is_linked: Bool }

type Outcome = List<Piece>

fn terms_of(outcome: Outcome) -> List<Text> {
  outcome.flat_map(piece => copy piece.terms[Int(piece.is_linked)..])
}

// Returns every way to get past this many of a part's ellipses.
fn outcomes(groups: Groups, count: Int, kinds: [Kind]) -> List<Outcome> {
  if groups is [terms] {
    return [[Piece { terms, head_size: terms.size, tail_size: 0, is_linked: false }]]
  }

  if count == 0 { return [[]] }
  var found = List<Outcome>()
  for outcome in outcomes(groups, count - 1, kinds) {
    head = groups[count - 1][(outcome.last()?.tail_size else 1) - 1..]
    for tail_size in 1..=groups[count].size {
      if (tail_size == groups[count].size) != (count == groups.size - 1) { continue }
      for terms in meanings(head, groups[count][..tail_size], kinds) {
        found.push(
          outcome + [Piece { terms, head_size: head.size, tail_size, is_linked: count > 1 }]
        )
      }
    }
  }

  found
}

// Of outcomes with the same terms, it keeps the one whose shared terms come earliest.
fn different(all: [Outcome]) -> List<Outcome> {
  var found = Map<List<Text>, Outcome>()
  for outcome in all.sorted_by(it => it.map(piece => piece.tail_size)) {
    _ = found.get_or_insert(terms_of(outcome), outcome)
  }

  found.values()
}

// The chains here have a digit in each term, and enough terms in each group.
fn fault_of(groups: Groups, kinds: [Kind]) -> BadChain? {
  for count in 1..groups.size {
    if outcomes(groups, count, kinds).is_empty() { return :dead_end(count) }
  }

  if groups.size <= 2 { return none }
  [only] = different(outcomes(groups, groups.size - 1, kinds)) else return none
  :empty_ellipsis(1 + try only.find_where(it => it.terms.size == it.head_size + it.tail_size))
}

fn preview_of(outcome: Outcome) -> Text {
  var parts = List<List<Text>>()
  for Piece { terms, head_size, tail_size, is_linked } in outcome {
    if not is_linked { parts.push([terms[0]]) }
    for at in 1..terms.size {
      if at < head_size + 3 or at >= terms.size - tail_size {
        parts[parts.size - 1].push(terms[at])
      } else if at == head_size + 3 {
        parts[parts.size - 1].push("...")
      }
    }
  }

  parts.map(part => part.join(", ")).join("; ")
}

fn describes(description: Text, outcome: Outcome, cycles: [Cycle]) -> Bool {
  clauses = description.split_text("; ")
  clauses.size == outcome.size and every at, piece in outcome {
    if piece.tail_size == 0 {
      clauses[at] == "the terms as written"
    } else {
      ends = "from {piece.terms[0]} to {piece.terms[piece.terms.size - 1]}, "
      clauses[at].strip_prefix(ends) is some(rule) and leads_through(rule, piece.terms, cycles)
    }
  }
}

fn check(parts: [Groups], kinds: [Kind]) {
  text = parts.map(groups => groups.map(group => group.join(", ")).join(", ..., ")).join("; ")
  cycles = kinds.filter_map(kind => if kind is :word(cycle) { cycle } else { none })
  var all: List<Outcome> = [[]]
  for at, groups in parts {
    if fault_of(groups, kinds) is some(fault) {
      expect parse(text, 0, cycles) fails error
        and (if error is :bad_part(number, _) { number == at + 1 } else { parts.size == 1 })
        and match (if error is :bad_part(_, reason) { reason } else { error }) {
          :bad_chain(found) => groups.size > 2 and found == fault
          :no_rule | :misses_end(_) => groups.size == 2
          else => false
        }

      return
    }

    ways = outcomes(groups, groups.size - 1, kinds)
    all = all.flat_map(before => ways.map(way => before + way))
  }

  expected = different(all)
  if expected is [only] {
    terms = terms_of(only)
    sequence = parse(text, terms.size, cycles)
    expect texts(sequence) == terms
    expect describes(sequence.description(), only, cycles)
    expect parse(text, terms.size - 1, cycles) fails :too_long(it)
      and it.length.to_int() == terms.size
    return
  }

  expect parse(text, 0, cycles) fails :ambiguous(shown) and shown.size == min(expected.size, 8)
  _ = parse(text, 1000, cycles) catch :ambiguous(ways) {
    var unshown = copy expected
    for way in ways {
      at = unshown.find_where(
        outcome => way.length.to_int() == terms_of(outcome).size
          and way.preview == preview_of(outcome)
          and describes(way.description, outcome, cycles)
          and gives(way, terms_of(outcome))
      )
      _ = unshown.remove(at else panic("{text} can't be {way}"))
    }
  }
}

// Halves have mixed spellings, versions are also counters, and a clock's hours are a cycle's words.
type Style = plain | halves | versions | clock

fn Style.kinds(self) -> List<Kind> {
  match self {
    :plain => [:amount(Amount {})]
    :halves => [:amount(Amount { places: 1 })]
    :versions => [:amount(Amount { prefix: "v", places: 2 }), :amount(Amount { prefix: "v1." })]
    :clock => [:amount(Amount {}), :word(Cycle("clock", List.filled_by(12, hour => "{hour}")))]
  }
}

fn Style.spell(self, groups: [List<Int>]) -> Groups {
  groups.map(group => group.map(value => match self {
    :plain | :clock => "{value}"
    :halves => "{value / 2}{if value % 2 == 1 { ".5" } else if value % 6 == 0 { "" } else { ".0" }}"
    :versions => "v1.{value}"
  }))
}

const choices: List<Int> = [1, 2, 3, 4, 6, 8, 12, 16]

test "every short chain agrees with the model" {
  set_time_limit(120s)
  style = each(Style.all)
  start: List<Int> = each([1, 2], [4, 4], [16, 8])
  for first in choices {
    for second in choices {
      for end in choices + [32, 64] {
        check([style.spell([start, [first, second], [end]])], style.kinds())
        for third in choices {
          check([style.spell([start, [first, second, third], [end]])], style.kinds())
        }
      }
    }
  }
}

table Move | factor: Int | steps: [Int; 2] {
  stay     | 1           | [0, 0]
  count    | 1           | [1, 1]
  skip     | 1           | [2, 2]
  back     | 1           | [-1, -1]
  double   | 2           | [0, 0]
  limp     | 1           | [0, 1]
}

type Few = Int where 0 <= it <= 2

// A stretch to write. It begins a new part if `place` is 0, and has no ellipsis if `gap` is too.
data Leg { move: Move, place: Few, head: Few, gap: Few, tail: Few }

type Legs = List<Leg> where 2 <= it.size <= 4

test "a walk with gaps and semicolons in it agrees with the model" (first: Few, legs: Legs) {
  var parts = List<List<List<Int>>>(), value = first + 1
  for leg in legs {
    if parts.is_empty() or leg.place == 0 { parts.push([[value]]) }
    edit groups = parts[parts.size - 1]
    head = leg.head + if leg.move is :limp { 4 } else { 1 }
    gap = leg.gap * leg.gap
    for at in 0..=head + gap + leg.tail {
      value = (value * leg.move.factor + leg.move.steps[at % 2]).floor_mod(100)
      if at == head + gap and (gap > 0 or leg.place > 0) { groups.push([]) }
      if not head <= at < head + gap { groups[groups.size - 1].push(value) }
    }
  }

  // That leaves a list for the other model.
  if parts is [only] and only.size <= 2 { return }
  style = each(Style.all)
  check(parts.map(groups => style.spell(groups)), style.kinds())
}

test "lists whose choices trade terms with each other agree with the model" {
  set_time_limit(120s)
  shapes: List<List<List<Int>>> = [
    [[7]],
    [[7, 7], [7]],
    [[7, 7], [7, 7, 7], [7]],
    [[1, 1, 2, 2, 3], [7]],
    [[7, 7], [7, 7, 8, 8, 9, 9], [11]],
    [[1, 1, 2, 2, 3], [7, 7, 7], [7, 8], [10]],
  ]
  parts = [shapes[each(0..6)], shapes[each(0..6)], shapes[each(0..6)]]
  check(parts.map(groups => Style.plain.spell(groups)), Style.plain.kinds())
}
