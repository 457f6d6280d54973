// Lays a passage out above its lanes: which words are shown, the pieces that they're drawn in, and
// how each piece makes way for the tags below it.
import unicode
import ./bars { Bar }
import ./direction { Direction, of_letter }
import ./passage { Passage }
import ./spans { Reading, Span }
import ./words { Word }

const words_of_context = 25

pub data Layout { is_cut_before: Bool, clusters: List<Cluster>, is_cut_after: Bool }

// A word or a number, with its punctuation. A line never breaks inside one. The punctuation has its
// own pieces, since a change of direction can part it from its word.
pub data Cluster { key first_word: Size, opening: Piece?, body: List<Piece>, closing: Piece? }

// Whether it's a number in several parts, such as 2027-01-08.
pub fn Cluster.has_parts(self) -> Bool { @body.size > 1 }

// A word, or what's in the gap after that word.
pub data Piece { text: Text, word: Int, is_gap: Bool, bars: List<Bar>, fit: Fit }

// A short word is widened to fit its tags, and its punctuation is pulled back across that room.
pub type Fit = as_written | widened(ems: F64) | pulled(ems: F64)

// Shows `area`, and the words around it.
pub fn of(passage: Passage, area: Span, readings: [Reading], short_names: [Text]) -> Layout {
  text = passage.words
  shown = Stretch {
    from: max(area.from - words_of_context, 0),
    to: min(area.to + words_of_context, text.size),
  }

  flow = flow_of(passage, shown)
  clusters = unbroken_stretches(text, shown)
    .map(stretch => cluster_of(text, stretch, flow, readings, short_names))
  Layout { is_cut_before: shown.from > 0, clusters, is_cut_after: shown.to < text.size }
}

// Words in a row. `to` is just past the last.
data Stretch { from: Size, to: Size }

// Each word by itself, except for the parts of a number. With bars between them, the browser
// wouldn't see that those go from left to right.
fn unbroken_stretches(text: [Word], shown: Stretch) -> List<Stretch> {
  var stretches = List<Stretch>()
  for at in shown.from..shown.to {
    if at > shown.from
        and text[at - 1].after is "-" | "/"
        and text[at - 1..=at].all(word => is_number(word)) {
      stretches[stretches.size - 1].to = at + 1
    } else {
      stretches.push(Stretch { from: at, to: at + 1 })
    }
  }

  stretches
}

fn is_number(word: Word) -> Bool { unicode.trim_where(word.text, unicode.is_digit).is_empty() }

fn cluster_of(
  text: [Word],
  stretch: Stretch,
  flow: Flow,
  readings: [Reading],
  short_names: [Text],
) -> Cluster {
  var body = List<Piece>()

  // How much the latest word was widened.
  var room = 0.0
  for at in stretch.from..stretch.to {
    if at > stretch.from
        and gap_piece(text[at - 1].after, at - 1, readings, pull: room) is some(gap) {
      body.push(gap)
    }

    under = bars.under_word(readings, short_names, at)
    room = bars.room_for(under, text[at].text)
    fit: Fit = if room > 0.0 { :widened(room) } else { :as_written }
    body.push(Piece { text: text[at].text, word: at, is_gap: false, bars: under, fit })
  }

  last = stretch.to - 1
  pull = if flow.ends_in_room(stretch) { room } else { 0.0 }
  Cluster {
    first_word: stretch.from,
    opening: gap_piece(text[stretch.from].before, stretch.from - 1, readings),
    body,
    closing: gap_piece(text[last].after, last, readings, pull: pull),
  }
}

// Returns none if there's no text to draw. Spaces alone aren't pulled.
fn gap_piece(text: Str, word: Int, readings: [Reading], pull: F64 = 0.0) -> Piece? {
  if text.is_empty() { return none }
  fit: Fit = if pull > 0.0 and not text.is_blank() { :pulled(pull) } else { :as_written }
  Piece { text, word, is_gap: true, bars: bars.under_gap(readings, word), fit }
}

// Which way a passage runs, and which of the words shown, from `first_word` on, run the other way.
// A word that has no letters goes with the one before it.
data Flow { overall: Direction, first_word: Size, against: List<Bool> }

fn flow_of(passage: Passage, shown: Stretch) -> Flow {
  var against = List<Bool>(), latest = passage.direction
  for word in passage.words[shown.from..shown.to] {
    latest = word.text.chars.list().filter_map(each => of_letter(each)).first() else latest
    against.push(latest != passage.direction)
  }

  Flow { overall: passage.direction, first_word: shown.from, against }
}

fn Flow.is_against(self, word: Int) -> Bool { @against.get(word - @first_word) == true }

// Room is added on the side where the passage goes on, so it comes before the punctuation that ends
// these words, unless they're in a phrase that runs the other way.
fn Flow.ends_in_room(self, stretch: Stretch) -> Bool {
  last = stretch.to - 1
  if last > stretch.from and @overall == :rtl { return false }
  not @is_against(last) or not (@is_against(last - 1) or @is_against(last + 1))
}
