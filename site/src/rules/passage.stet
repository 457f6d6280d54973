// A passage as the page shows it. Its words go together with its direction, and so does any quote
// from it, since a part can't tell which way the whole runs.
import unicode
import ./direction { Direction }
import ./spans { Span }
import ./words { Splitting, Word }

pub type Passage { pub readonly words: List<Word>, pub readonly direction: Direction }

pub fn Passage.new(text: Str, splitting: Splitting) -> Passage {
  Passage { words: words.split(text, splitting), direction: Direction.of(text) }
}

pub type Quote { pub readonly text: Text, pub readonly direction: Direction }

pub fn Passage.quote(self, span: Span) -> Quote {
  Quote { text: words.quote(@words[span.from..span.to]), direction: @direction }
}

pub fn Quote.truncated(self, length: Size) -> Quote {
  Quote { text: unicode.truncate(@text, length), direction: @direction }
}

// For one of the page's own sentences, which run left to right. It may have unseen characters
// around it, so it isn't for a download.
pub fn Quote.in_sentence(self) -> Text {
  if @direction == :rtl { "\u{2067}{@text}\u{2069}" } else { @text }
}
