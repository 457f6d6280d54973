fn texts(passage: Str) -> List<Text> { split(passage).map(word => word.text) }

test "punctuation is kept beside the words and not in them" {
  expect split(`(Yes), "no".`) == [
    Word { before: "(", text: "Yes", after: "), " },
    Word { before: `"`, text: "no", after: `".` },
  ]
}

expect texts("O'Shea didn't see Ana’s dog") == ["O'Shea", "didn't", "see", "Ana", "s", "dog"]
expect texts("£1,200.50 at 9:30, up 5%.") == ["£", "1,200.50", "at", "9:30", "up", "5", "%"]
expect texts("Chloe\u{301} 在北京 👩‍🔬!") == ["Chloe\u{301}", "在", "北", "京", "👩‍🔬"]
expect texts("").is_empty() and texts(" … ").is_empty()
expect quote(split("Oh, (St. Anne), yes")[1..3]) == "St. Anne"

test "splitting loses nothing" (start: Text, end: Text) {
  passage = "{start} word {end}"
  expect join(split(passage)) == passage
}
