import ./helpers { readings_of, span }

// One reader, whose tags are as long as "AO 1", has marked every word as one span.
fn all_marked(text: Str) -> Layout {
  passage = Passage(text, :elisions)
  area = span(0, passage.words.size)
  of(passage, area, readings_of([[area]]), ["AO"])
}

fn Cluster.pieces(self) -> List<Piece> {
  [@opening].filter_map(piece => piece) + @body + [@closing].filter_map(piece => piece)
}

fn Layout.pieces(self) -> List<Piece> { @clusters.flat_map(cluster => cluster.pieces()) }

fn pulled(text: Str) -> List<Text> {
  all_marked(text).pieces().filter(piece => piece.fit is :pulled(_)).map(piece => piece.text)
}

test "a cluster is a word or a whole number, with its punctuation" {
  clusters = all_marked("On (2027-01/08), re-read").clusters
  expect clusters.map(cluster => cluster.pieces().map(piece => piece.text).join("|"))
    == ["On| ", "(|2027|-|01|/|08|), ", "re|-", "read"]
  expect clusters.map(cluster => cluster.has_parts()) == [false, true, false, false]
}

test "a span's bar crosses the gaps inside it, and has a tag under each word" {
  expect all_marked("(Kim Lee).").pieces().map(piece => piece.bars.map(bar => bar.tag else "-"))
    == [[], ["AO 1"], ["-"], ["AO 1"], []]
}

test "punctuation is pulled back by just the room that its short word was given" {
  [short, comma, long, stop] = all_marked("I, Alexandra.").pieces()[..] else panic("there are four")
  expect short.fit is :widened(ems) and comma.fit == :pulled(ems)
  expect long.fit == :as_written and stop.fit == :as_written
}

test "nothing is pulled if it's only a space, or ends a phrase that runs against its passage" {
  expect pulled("I am here").is_empty()
  expect pulled("הוא שאל אותי it, ואז הלך") == [", "]
  expect pulled("הוא שאל אותי do it, ואז הלך").is_empty()
}

test "the pieces spell out the whole passage" (start: Text, end: Text) {
  text = "{start} word {end}"
  expect all_marked(text).pieces().map(piece => piece.text).join("") == text
}
