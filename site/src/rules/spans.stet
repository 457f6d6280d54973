// Spans of labelled words, and the set of them that one person has put on one passage.
import json { Json }

// `from` and `to` are positions among a passage's words, and `to` is just past the last word.
// `label` is a position among the study's labels.
pub data Span { from: Size, to: Size, label: Size } where from < to
pub Span is Json

pub fn Span.covers(self, word: Int) -> Bool { @from <= word < @to }

pub fn Span.overlaps(self, other: Span) -> Bool {
  claim if result {
    @covers(max(@from, other.from)) and other.covers(max(@from, other.from))
  }

  claim if not result {
    every word: Int { not (@covers(word) and other.covers(word)) }
  }

  @from < other.to and other.from < @to
}

pub fn Span.has_same_words(self, other: Span) -> Bool { @from == other.from and @to == other.to }

pub type Marks { pub readonly spans: List<Span> }
  // No word has two labels.
  // allow(slow-guard): these are the marks that one person made by hand on one passage.
  claim every later in 0..@spans.size {
    every earlier in 0..later { not @spans[earlier].overlaps(@spans[later]) }
  }

pub Marks is Json

pub fn Marks.new() -> Marks {
  claim result.spans.is_empty()

  Marks { spans: [] }
}

// Removes every span that shares a word with `area`.
pub fn Marks.erase(edit self, area: Span) {
  claim @spans == (old @spans).filter(span => not span.overlaps(area))

  @spans.retain(span => not span.overlaps(area))
}

// The new span takes the place of any that it overlaps.
pub fn Marks.put(edit self, span: Span) {
  claim @spans == (old @spans).filter(other => not other.overlaps(span)) + [span]

  @erase(span)
  @spans.push(span)
}

pub fn Marks.of(spans: [Span]) -> Marks {
  var marks = Marks()
  for span in spans { marks.put(span) }
  marks
}

pub fn Marks.at(self, word: Int) -> Span? {
  claim if result is some(found) { @spans.has(found) and found.covers(word) }
  claim every span in @spans {
    if span.covers(word) { result == span }
  }

  @spans.first_where(span => span.covers(word))
}

// What one person made of a passage that they finished.
pub data Reading { person: Size, marks: Marks }
