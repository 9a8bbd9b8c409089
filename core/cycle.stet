// A caller's own words, which start again after the last, such as the days of the week.
import unicode

// `other_cases` has the words' other spellings, so that a stretch of other terms, of which a list
// may have hundreds, needn't go through the words.
pub type Cycle {
  pub readonly name: Text,
  pub readonly words: List<Text>,
  places: Map<Text, Size>,
  other_cases: Frozen<Set<Text>>,
} where words.size > 0
  claim every word, place in @places { @words.get(place) == word }
  claim every word in @words { @places.has(word) }

// A word that's repeated wouldn't say where in the cycle a list is.
pub type BadCycle = no_words | repeated_word(Text)

pub BadCycle is Shown {
  fn text(self) -> Text {
    match self {
      :no_words => "a cycle needs at least one word"
      :repeated_word(word) => "the cycle has \"{word}\" more than once"
    }
  }
}

// The name is for descriptions, as in "in weekdays, go forward 2 each time".
pub fn Cycle.new(name: Str, words: [Text]) -> Cycle fails BadCycle {
  claim if succeeds { result.name == name and result.words == words }

  if words.is_empty() { fail :no_words }
  var places = Map<Text, Size>(), other_cases = Set<Text>()
  for place, word in words {
    if places.has(word) { fail :repeated_word(word) }
    places[word] = place
    other_cases.add(unicode.lower(word))
    other_cases.add(unicode.upper(word))
  }

  Cycle { name, words: copy words, places, other_cases: Frozen.of(other_cases) }
}

internal fn Cycle.place_of(self, word: Str) -> Size? {
  claim if result is some(place) { @words.get(place) == word }

  @places.get(word)
}

// Returns the cycle as the terms spell it, which may be all in lower case or all in upper case.
internal fn Cycle.spelled_like(self, terms: [Text]) -> Cycle? {
  claim if every term in terms { @words.has(term) } { identical(result, some(self)) }
  claim if result is some(spelled) { spelled.is_spelling_of(self) }

  if @has_all(terms) { return self }
  if not terms.all(term => @other_cases.has(term)) { return none }
  for words in [@words.map(word => unicode.lower(word)), @words.map(word => unicode.upper(word))] {
    // If two words differ only in case, the terms have to keep it.
    respelled = Cycle(@name, words) catch _ { continue }
    if respelled.has_all(terms) { return respelled }
  }

  none
}

fn Cycle.has_all(self, terms: [Text]) -> Bool { terms.all(term => @places.has(term)) }

// Whether it has the other's name and words, in their order, whatever their case.
internal spec fn Cycle.is_spelling_of(self, other: Cycle) -> Bool {
  @name == other.name and @words.size == other.words.size and every at, word in other.words {
    @words[at] == word or @words[at] == unicode.lower(word) or @words[at] == unicode.upper(word)
  }
}
