// The bars under a passage, which has a lane for each reader, and the room that their tags need.
import unicode
import ./spans { Reading, Span }

// In ems of the passage where that's smallest, which is on a phone. It follows from
// views/lanes.css.
const tag_letter_width = 0.37

// A tag says whose bar it is and which label it has. Every word of a span has one, since a line may
// begin at any of them.
pub data Bar { key person: Size, lane: Size, span: Span, tag: Text? }

pub fn under_word(readings: [Reading], short_names: [Text], word: Int) -> List<Bar> {
  var bars = List<Bar>()
  for lane, reading in readings {
    span = reading.marks.at(word) else continue
    tag = "{short_names[reading.person]} {span.label + 1}"
    bars.push(Bar { person: reading.person, lane, span, tag })
  }

  bars
}

// The gap after a word has a bar for each span that goes on across it.
pub fn under_gap(readings: [Reading], word: Int) -> List<Bar> {
  var bars = List<Bar>()
  for lane, reading in readings {
    span = reading.marks.at(word) else continue
    if span.covers(word + 1) {
      bars.push(Bar { person: reading.person, lane, span, tag: none })
    }
  }

  bars
}

// How much wider a word has to be for its tags to fit, in ems. A browser gives a least width only
// to a box, and words in boxes lose their order in mixed scripts.
pub fn room_for(bars: [Bar], word: Str) -> F64 {
  longest = bars.filter_map(bar => bar.tag?.size).max() else return 0.0
  word_width = unicode.graphemes(word).list().sum(letter => least_width(letter))
  max(F64(longest) * tag_letter_width - word_width, 0.0)
}

// A low guess, in ems, so that a word gets too much room sooner than too little.
fn least_width(letter: Str) -> F64 {
  if letter.size > 1 {
    return if unicode.display_width(letter) > 1 { 0.6 } else { 0.2 }
  }

  if "fijlrtIJ'.,:|".contains(letter) { 0.22 } else { 0.4 }
}
