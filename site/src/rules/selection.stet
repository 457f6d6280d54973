// The words that someone has picked and not yet labelled.
import ./spans { Marks, Span }

// `anchor` is where it began and `end` is the end that moves. Both words are selected.
pub data Selection { anchor: Size, end: Size }

pub fn Selection.span(self, label: Size = 0) -> Span {
  Span { from: min(@anchor, @end), to: max(@anchor, @end) + 1, label }
}

pub fn Selection.of(span: Span) -> Selection { Selection { anchor: span.from, end: span.to - 1 } }

// Picking a marked word picks its whole span, ready to relabel or erase.
pub fn Selection.at(word: Size, marks: Marks) -> Selection {
  span = marks.at(word) else return Selection { anchor: word, end: word }
  Selection.of(span)
}

pub fn Selection.moved(self, step: Int, word_count: Size, extends: Bool) -> Selection {
  require word_count > 0
  claim result.end < word_count

  end = (@end + step).clamp(0, word_count - 1)
  Selection { anchor: if extends { @anchor } else { end }, end }
}

expect Selection { anchor: 4, end: 2 }.span(1) == Span { from: 2, to: 5, label: 1 }
expect Selection { anchor: 1, end: 0 }.moved(-1, 5, true) == Selection { anchor: 1, end: 0 }
expect Selection { anchor: 1, end: 4 }.moved(1, 5, false) == Selection { anchor: 4, end: 4 }
