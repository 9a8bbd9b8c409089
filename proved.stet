// The rules of NOTES.md, stated about `parse` and the sequence that it returns. This file is only
// here for its proofs, and the package's users can't import it.
import big { Integer }
import ./core/candidate { Candidate, circle_of }
import ./core/chain { is_chain_of }
import ./core/choice { different_simplest, is_simplest, stands_alone }
import ./core/infer { all_fits, fits_list }
import ./core/parts { meaning_of, meaning_of_part, meanings_of_parts }
import ./core/preview { pictures, preview_of, previews }
import ./core/stretch { Ambiguous, Meaning, Stretch }
import ./core/reading { Reading, readings }
import ./core/fit { Fit, is_found }
import ./core/walk { is_even_but_for, pattern_is_no_slip, shows, values_of }
import ./core/wording { describe, description_of }
import ./core/written { Written, groups_of, is_chain }
import ./ellipses { Cycle, Error, Interpretation, Sequence, parse }

// The sequence is the terms of the list's stretches in order, with each shared term once.
pub proof fn gives_its_stretches(text: Str, max_length: Size, cycles: [Cycle], at: Size) {
  claim if parse(text, max_length, cycles) returns sequence {
    meaning_of(text, cycles) returns meaning
      and sequence.size == meaning.start_of(meaning.stretches.size)
      and (every stretch in meaning.stretches { stands_alone(stretch, cycles) })
      and if sequence.get(at) returns some(term) { meaning.has_text(at, term.text) }
  }
}

// A stretch has room for its written terms, and each of its terms stands for exactly its rule's
// value.
pub proof fn stretch_follows_its_rule(stretch: Stretch, cycles: [Cycle], at: Int, term: Text) {
  require stands_alone(stretch, cycles)
  claim stretch.count() >= stretch.written.head.size + stretch.written.tail.size
  claim if stretch.fit is some(fit)
      and all_fits(stretch.written, cycles) returns _
      and stretch.has_text(at, term) {
    fit.has_term(at, term)
  }
}

// A list's stretches are just those that its parts have as lists of their own, in order.
pub proof fn parts_keep_their_meanings(text: Str, cycles: [Cycle], at: Size) {
  spec parts = text.split(';').list()
  claim if text.has(';') and meaning_of(text, cycles) returns whole {
    meanings_of_parts(parts, cycles) returns meanings
      and identical(whole.stretches, meanings.flat_map(meaning => meaning.stretches))
  }

  claim if meanings_of_parts(parts, cycles) returns meanings
      and at < parts.size
      and meaning_of(parts[at], cycles) returns alone {
    identical(meanings[at], alone)
  }
}

// Unless it's too long, a list is refused as `meanings_of_parts` claims, or else as its one part
// is.
pub proof fn refusals_are_passed_on(text: Str, max_length: Size, cycles: [Cycle]) {
  claim if parse(text, max_length, cycles) fails error
      and error is not :too_long(_) | :ambiguous(_) {
    if text.has(';') {
      meanings_of_parts(text.split(';').list(), cycles) fails Error(reason)
        and identical(reason, error)
    } else {
      meaning_of_part(text, cycles) fails Error(reason) and identical(reason, error)
    }
  }

  claim if parse(text, max_length, cycles) fails :ambiguous(ways) {
    if text.has(';') {
      meanings_of_parts(text.split(';').list(), cycles) fails Ambiguous { meanings }
        and are_shown(meanings, ways)
    } else {
      meaning_of_part(text, cycles) fails Ambiguous { meanings } and are_shown(meanings, ways)
    }
  }
}

// Whether the interpretations show just these meanings, in order.
spec fn are_shown(meanings: [Meaning], ways: [Interpretation]) -> Bool {
  ways.size == meanings.size and every at, way in ways {
    way.length.value() == meanings[at].start_of(meanings[at].stretches.size)
      and (if description_of(meanings[at]) returns it { way.description == it })
      and if preview_of(meanings[at]) returns it { way.preview == it }
  }
}

// A chain's stretches take in all of its written terms, and each two neighbors share one.
pub proof fn chain_keeps_written_terms(text: Str, cycles: [Cycle]) {
  claim if not text.has(';') and not is_single(text) and meaning_of(text, cycles) returns meaning {
    groups_of(text) returns groups and is_chain_of(meaning, groups, cycles)
  }

  claim if not text.has(';')
      and not is_single(text)
      and meaning_of(text, cycles) fails Ambiguous { meanings } {
    groups_of(text) returns groups
      and every meaning in meanings { is_chain_of(meaning, groups, cycles) }
  }
}

// Whether the list has no semicolon, and isn't split as a chain.
fn is_single(text: Str) -> Bool {
  not text.has(';') and not (is_chain(groups_of(text)) catch _ { false })
}

// The written terms of such a list.
fn written_in(text: Str) -> Written fails Error { Written.of(groups_of(text)) }

// Such a list is one stretch.
proof fn single_is_one_stretch(text: Str, max_length: Size, cycles: [Cycle], at: Size) {
  claim if is_single(text) and parse(text, max_length, cycles) returns sequence {
    meaning_of(text, cycles) returns meaning
      and meaning.stretches is [stretch]
      and written_in(text) returns list
      and identical(stretch.written, list)
      and identical(stretch.fit, chosen(text, cycles))
      and stands_alone(stretch, cycles)
      and sequence.size == stretch.count()
      and if sequence.get(at) returns some(term) { stretch.has_text(at, term.text) }
  }
}

// The sequence begins with the text's terms before the ellipsis, and ends with those after it.
pub proof fn keeps_written_terms(text: Str, max_length: Size, cycles: [Cycle], at: Size) {
  claim if is_single(text) and parse(text, max_length, cycles) returns sequence {
    written_in(text) returns list
      and list.is_split_of(text)
      and sequence.size >= list.head.size + list.tail.size
      and (if at < list.head.size and sequence.get(at) returns term { term?.text == list.head[at] })
      and if at < list.tail.size
          and sequence.get(sequence.size - list.tail.size + at) returns term {
            term?.text == list.tail[at]
          }
  }
}

// The fit that `parse` chooses for a single list with an ellipsis.
fn chosen(text: Str, cycles: [Cycle]) -> Fit? {
  if not is_single(text) { return none }
  list = written_in(text) catch _ { return none }
  if not list.has_ellipsis() { return none }
  fits = all_fits(list, cycles) catch _ { return none }
  [only] = different_simplest(list, fits) else return none
  only
}

// Every term's text, written or inferred, stands for exactly the described rule's value there.
pub proof fn terms_follow_the_rule(text: Str, max_length: Size, cycles: [Cycle], at: Size) {
  claim if parse(text, max_length, cycles) returns sequence
      and chosen(text, cycles) returns some(fit)
      and sequence.get(at) returns some(term) {
    fit.has_term(at, term.text)
  }

  claim if is_single(text)
      and parse(text, max_length, cycles) succeeds
      and written_in(text) returns list
      and list.has_ellipsis() {
    chosen(text, cycles) is not none
  }

  claim if parse(text, max_length, cycles) returns sequence
      and chosen(text, cycles) returns some(fit)
      and sequence.description() returns description {
    description == describe(fit.rule, fit.scale, fit.length)
  }

  single_is_one_stretch(text, max_length, cycles, at)
  if parse(text, max_length, cycles) returns sequence
      and sequence.get(at) returns some(term)
      and meaning_of(text, cycles) returns meaning
      and meaning.stretches is [stretch] {
    stretch_follows_its_rule(stretch, cycles, at, term.text)
  }
}

// One move of the rule leads exactly from each term's text to the next one's. In a list of numbers,
// every term has a `number`, and the same is true of those.
pub proof fn terms_never_drift(text: Str, max_length: Size, cycles: [Cycle], at: Size) {
  claim if parse(text, max_length, cycles) returns sequence
      and chosen(text, cycles) returns some(fit)
      and sequence.get(at) returns some(term)
      and sequence.get(at + 1) returns some(next) {
    fit.leads(at, term.text, next.text)
      and if fit.scale.is_plain() {
        term.number is some(a) and next.number is some(b) and fit.leads_numbers(at, a, b)
      }
  }

  if parse(text, max_length, cycles) returns sequence
      and chosen(text, cycles) returns some(fit)
      and sequence.get(at) returns some(term)
      and sequence.get(at + 1) returns some(next) {
    terms_follow_the_rule(text, max_length, cycles, at)
    terms_follow_the_rule(text, max_length, cycles, at + 1)
    fit.never_drifts(at, term.text, next.text)
    if fit.scale.is_plain() and term.number is some(a) and next.number is some(b) {
      fit.numbers_never_drift(at, term.text, next.text, a, b)
    }
  }
}

// Every simplest fit has the sequence's length and its inferred terms. So if two of them differed,
// there would be no sequence.
pub proof fn follows_every_simplest_fit(
  text: Str,
  max_length: Size,
  cycles: [Cycle],
  fit: Fit,
  at: Size,
) {
  claim if is_single(text)
      and written_in(text) returns list
      and list.has_ellipsis()
      and all_fits(list, cycles) returns fits
      and parse(text, max_length, cycles) returns sequence
      and (any other in fits { identical(other, fit) })
      and is_simplest(fit, fits) {
    fit.length.value() == sequence.size
      and if list.head.size <= at < sequence.size - list.tail.size
          and sequence.get(at) returns term {
            term?.text == fit.text(at) and fit.has_term(at, term?.text else "")
          }
  }

  single_is_one_stretch(text, max_length, cycles, at)
  prove every index: Integer {
    if index.value() == at { index == Integer.from_int(at) }
  } by {
    index.equals_by_value(Integer.from_int(at))
  }
}

// Take any values at all that complete the list by a rule, in any of its readings. If there's a
// sequence, its rule is at least as simple, and if it's no simpler, its terms are just those
// values. So two that are the simplest and differ leave no sequence, whatever their lengths and the
// limit.
pub proof fn no_rival_is_missed(
  text: Str,
  max_length: Size,
  cycles: [Cycle],
  way: Reading,
  candidate: Candidate,
  at: Size,
) {
  claim if parse(text, max_length, cycles) returns sequence
      and chosen(text, cycles) returns some(fit)
      and written_in(text) returns list
      and readings(list.terms(), cycles) returns ways
      and (any other in ways { identical(other, way) })
      and fits_list(candidate, way, list) {
    fit.rule.complexity() <= candidate.complexity()
      and if fit.rule.complexity() == candidate.complexity() {
        sequence.size == candidate.values.size
          and if sequence.get(at) returns some(term) {
            way.scale.means(term.text, candidate.values[at])
          }
      }
  }

  if parse(text, max_length, cycles) returns sequence
      and chosen(text, cycles) returns some(fit)
      and written_in(text) returns list
      and readings(list.terms(), cycles) returns ways
      and (any other in ways { identical(other, way) })
      and fits_list(candidate, way, list)
      and all_fits(list, cycles) returns fits {
    prove is_found(candidate, way.scale, fits)
    if fit.rule.complexity() == candidate.complexity() {
      prove any other in fits { other.is_exactly(candidate, way.scale) }
      if fits.first_where(other => other.is_exactly(candidate, way.scale)) is some(found) {
        follows_every_simplest_fit(text, max_length, cycles, found, at)
        prove sequence.size == candidate.values.size
        if sequence.get(at) returns some(term) {
          if list.head.size <= at < sequence.size - list.tail.size {
            prove found.has_term(at, term.text)
            prove every value: Integer {
              if found.rule.has_value(at, value.value()) { value.value() == candidate.values[at] }
            } by {
              found.rule.has_one_value(at, value.value(), candidate.values[at])
            }
          }
        }
      }
    }
  }
}

// A list that some values complete is only refused as ambiguous, as too long, or for being two
// ends.
pub proof fn no_completion_is_missed(
  text: Str,
  max_length: Size,
  cycles: [Cycle],
  way: Reading,
  candidate: Candidate,
) {
  claim if is_single(text)
      and written_in(text) returns list
      and list.has_ellipsis()
      and readings(list.terms(), cycles) returns ways
      and (any other in ways { identical(other, way) })
      and fits_list(candidate, way, list)
      and parse(text, max_length, cycles) fails error {
    error is :ambiguous(_) | :too_long(_) or (error is :no_step and list.size() == 2)
  }
}

// A sequence only follows a pattern that's written out twice. As its terms are read, those before
// the ellipsis are never an evenly stepped list with one slip.
pub proof fn no_slip_is_a_pattern(text: Str, cycles: [Cycle], step: Int, slip: Int) {
  claim if chosen(text, cycles) returns some(fit)
      and fit.rule.complexity() > 1
      and written_in(text) returns list
      and readings(list.terms(), cycles) returns ways {
    list.head.size >= 2 * fit.rule.complexity() + 1 and any way in ways {
      identical(way.scale, fit.scale)
        and way.is_of(list.terms())
        and not is_even_but_for(
          values_of(way.values[..list.head.size]),
          step,
          slip,
          circle_of(way.scale),
        )
    }
  }

  if chosen(text, cycles) returns some(fit)
      and fit.rule.complexity() > 1
      and written_in(text) returns list
      and readings(list.terms(), cycles) returns ways {
    period = fit.rule.complexity()
    circle = circle_of(fit.scale)
    prove every way in ways {
      head = values_of(way.values[..list.head.size])
      if shows(head, period, circle) { not is_even_but_for(head, step, slip, circle) }
    } by {
      head = values_of(way.values[..list.head.size])
      if shows(head, period, circle) { pattern_is_no_slip(head, period, step, slip, circle) }
    }
  }
}

// Once a fit is chosen, the list is refused exactly when that's longer than the limit.
pub proof fn accepts_what_fits(text: Str, max_length: Size, cycles: [Cycle]) {
  claim if is_single(text)
      and written_in(text) returns list
      and list.has_ellipsis()
      and all_fits(list, cycles) returns fits
      and different_simplest(list, fits) returns [fit] {
    (if parse(text, max_length, cycles) succeeds { fit.length.value() <= max_length })
      and if parse(text, max_length, cycles) fails error {
        error is :too_long(_) and fit.length.value() > max_length
      }
  }
}

// A single list is only ambiguous if it has several different simplest fits, and it shows just
// those. The claims of `different_simplest` say which they are.
pub proof fn only_rivals_are_ambiguous(text: Str, max_length: Size, cycles: [Cycle]) {
  claim if is_single(text) and parse(text, max_length, cycles) fails :ambiguous(ways) {
    written_in(text) returns list
      and all_fits(list, cycles) returns fits
      and meaning_of(text, cycles) fails Ambiguous { meanings }
      and meanings.size > 1
      and meanings.size == different_simplest(list, fits).size
      and (every at, fit in different_simplest(list, fits) { meanings[at].is_just(list, fit) })
      and are_shown(meanings, ways)
  }
}

// A list that's ambiguous at one limit gives no sequence at any other, and no other refusal.
pub proof fn limit_hides_no_ambiguity(text: Str, max_length: Size, other: Size, cycles: [Cycle]) {
  claim if parse(text, max_length, cycles) fails :ambiguous(_) {
    not (parse(text, other, cycles) succeeds)
  }

  claim if parse(text, max_length, cycles) fails :ambiguous(_)
      and parse(text, other, cycles) fails error {
    error is :ambiguous(_)
  }
}

// An ambiguous list has the same interpretations at every limit.
pub proof fn limit_changes_no_interpretation(
  text: Str,
  max_length: Size,
  other: Size,
  cycles: [Cycle],
) {
  claim if parse(text, max_length, cycles) fails :ambiguous(ways)
      and parse(text, other, cycles) fails :ambiguous(shown) {
    shown == ways and every at, way in ways {
      shown[at].description == way.description
        and shown[at].length.value() == way.length.value()
        and shown[at].preview == way.preview
    }
  }

  if parse(text, max_length, cycles) fails :ambiguous(ways)
      and parse(text, other, cycles) fails :ambiguous(shown)
      and meaning_of(text, cycles) fails Ambiguous { meanings } {
    prove every at, way in ways {
      way.offers(meanings[at], max_length) and shown[at].offers(meanings[at], other)
    }

    prove shown == ways
  }
}

// A picked sequence has the length and the description that were shown, and is within the limit
// that `parse` was given. A pick is only refused for being longer.
pub proof fn pick_is_as_shown(text: Str, max_length: Size, cycles: [Cycle], choice: Size) {
  claim if parse(text, max_length, cycles) fails :ambiguous(ways)
      and ways.get(choice) is some(way)
      and way.sequence() returns sequence {
    sequence.size == way.length.value()
      and sequence.size <= max_length
      and if sequence.description() returns description { description == way.description }
  }

  claim if parse(text, max_length, cycles) fails :ambiguous(ways)
      and ways.get(choice) is some(way)
      and way.sequence() fails error {
    way.length.value() > max_length
      and error is :too_long(it)
      and it.length.value() == way.length.value()
      and it.max_length == max_length
  }
}

// A picked sequence is the terms of the stretches that its preview was made from, and
// `stretch_follows_its_rule` holds for each of them.
pub proof fn pick_gives_its_stretches(
  text: Str,
  max_length: Size,
  cycles: [Cycle],
  choice: Size,
  at: Size,
) {
  claim if parse(text, max_length, cycles) fails :ambiguous(ways)
      and ways.get(choice) is some(way)
      and way.sequence() returns sequence {
    meaning_of(text, cycles) fails Ambiguous { meanings }
      and meanings.get(choice) is some(meaning)
      and way.preview == preview_of(meaning)
      and sequence.size == meaning.start_of(meaning.stretches.size)
      and (every stretch in meaning.stretches { stands_alone(stretch, cycles) })
      and if sequence.get(at) returns some(term) { meaning.has_text(at, term.text) }
  }
}

// A single list's preview is its picked sequence's own terms: those written before the ellipsis and
// up to three more, then an ellipsis if that leaves any out, and then those written after it.
pub proof fn pick_has_its_preview(text: Str, max_length: Size, cycles: [Cycle], choice: Size) {
  claim if is_single(text)
      and parse(text, max_length, cycles) fails :ambiguous(ways)
      and ways.get(choice) is some(way)
      and way.sequence() returns sequence {
    written_in(text) returns list and is_preview_of(way.preview, sequence, list)
  }

  if is_single(text)
      and parse(text, max_length, cycles) fails :ambiguous(ways)
      and ways.get(choice) is some(way)
      and way.sequence() returns sequence
      and written_in(text) returns list
      and meaning_of(text, cycles) fails Ambiguous { meanings } {
    meaning = meanings[choice]
    prove way.offers(meaning, max_length)
    prove any fit: Fit { meaning.is_just(list, fit) }
    if meaning.stretches is [stretch] and stretch.fit is some(fit) {
      prove meaning.is_just(list, fit)
      prove stands_alone(stretch, cycles)
      prove sequence.size == fit.length.value()
      prove sequence.size >= list.head.size + list.tail.size
      prove pictures(way.preview, list, fit)
      prove every at: Int {
        if sequence.get(at) returns some(term) { stretch.has_text(at, term.text) }
      }

      preview_is_of_sequence(way.preview, sequence, stretch, fit)
    }
  }
}

proof fn preview_is_of_sequence(preview: Text, sequence: Sequence, stretch: Stretch, fit: Fit) {
  spec list = stretch.written

  require identical(stretch.fit, some(fit)), pictures(preview, list, fit)
  require sequence.size == fit.length.value(), sequence.size >= list.head.size + list.tail.size
  require every at: Int {
    if sequence.get(at) returns some(term) { stretch.has_text(at, term.text) }
  }

  claim is_preview_of(preview, sequence, list)

  prove every terms: List<Text> {
    if previews(terms, list, fit) { abridges(terms, sequence, list) }
  }
}

spec fn is_preview_of(preview: Text, sequence: Sequence, list: Written) -> Bool {
  opaque

  any terms: List<Text> {
    preview == terms.join(", ") and abridges(terms, sequence, list)
  }
}

spec fn abridges(terms: [Text], sequence: Sequence, list: Written) -> Bool {
  gap = sequence.size - list.head.size - list.tail.size
  end = list.head.size + min(gap, 3)
  gap >= 0
    and terms.size == end + Int(gap > 3) + list.tail.size
    and terms[..list.head.size] == list.head
    and terms[terms.size - list.tail.size..] == list.tail
    and (gap <= 3 or terms[end] == "...")
    and (every at in 0..end {
      if sequence.get(at) returns term { term?.text == terms[at] }
    })
    and every back in 1..=list.tail.size {
      if sequence.get(sequence.size - back) returns term { term?.text == terms[terms.size - back] }
    }
}
