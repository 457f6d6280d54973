import ./helpers { span }

test "a quote runs the way that its whole passage does, however it's cut" {
  hebrew = Passage("Google קנתה את Waze בשנה שעברה.", :elisions)
  expect hebrew.quote(span(0, 1)) == Quote { text: "Google", direction: :rtl }
  expect hebrew.quote(span(0, 3)).truncated(4).in_sentence() == "\u{2067}Goo…\u{2069}"
  expect Passage("שלום is the word.", :elisions).quote(span(0, 1)).in_sentence() == "שלום"
}
