// Writes a meaning as its list, with a few more terms written out for each ellipsis.
import big { Integer }
import ./fit { Fit }
import ./stretch { Meaning, Stretch }
import ./written { Written }

// How many of the ellipsis's terms a preview shows.
const preview_size = 3

pub fn preview_of(meaning: Meaning) -> Text {
  claim has_preview(meaning, result)

  var preview = ""
  for at, stretch in meaning.stretches {
    if at > 0 and not stretch.shares_first { preview.add("; ") }
    shown_already = if stretch.shares_first { stretch.written.head[0].size } else { 0 }
    preview.add(preview_stretch(stretch)[shown_already..])
  }

  preview
}

fn preview_stretch(stretch: Stretch) -> Text {
  fit = stretch.fit else return stretch.written.head.join(", ")
  preview_fit(stretch.written, fit)
}

fn preview_fit(list: Written, fit: Fit) -> Text {
  claim pictures(result, list, fit)

  var shown = copy list.head
  for index in list.head.size..gap_end(list, fit, list.head.size + preview_size) {
    invariant shown.size == index and shown[..list.head.size] == list.head
    invariant every at in list.head.size..index { fit.spells(at, shown[at]) }

    shown.push(fit.text(index))
  }

  size = Integer.from_int(shown.size + list.tail.size)
  proof fit.length.equals_by_value(size)
  if fit.length != size { shown.push("...") }
  terms = shown + list.tail
  terms.join(", ")
}

// Returns the index of the first term after the ellipsis, or `most` if that's less.
fn gap_end(list: Written, fit: Fit, most: Size) -> Int {
  end = fit.length.sub_int(list.tail.size)
  if end.compare(Integer.from_int(most)) < 0 { end.to_int() else never } else { most }
}

// Whether the text is a true preview. It says nothing of parts or chains.
pub spec fn has_preview(meaning: Meaning, preview: Text) -> Bool {
  if meaning.stretches is [only] and not only.shares_first and only.fit is some(fit) {
    pictures(preview, only.written, fit)
  }
}

// Whether the text is a true preview of the fit.
pub spec fn pictures(preview: Text, list: Written, fit: Fit) -> Bool {
  opaque

  if fit.length.value() >= list.head.size + list.tail.size {
    any terms: List<Text> { preview == terms.join(", ") and previews(terms, list, fit) }
  }
}

// A preview has the written terms, and between them the fit's next three, or all that there are. It
// has an ellipsis exactly if it leaves some out.
pub spec fn previews(terms: [Text], list: Written, fit: Fit) -> Bool {
  gap = fit.length.value() - list.head.size - list.tail.size
  end = list.head.size + min(gap, 3)
  gap >= 0
    and terms.size == end + Int(gap > 3) + list.tail.size
    and terms[..list.head.size] == list.head
    and (every at in list.head.size..end { fit.spells(at, terms[at]) })
    and (gap <= 3 or terms[end] == "...")
    and terms[terms.size - list.tail.size..] == list.tail
}
