fn texts(passage: Str, splitting: Splitting = for_new_studies) -> List<Text> {
  split(passage, splitting).map(word => word.text)
}

test "punctuation is kept beside the words and not in them" {
  expect split(`(Yes), "no".`, for_new_studies) == [
    Word { before: "(", text: "Yes", after: "), " },
    Word { before: `"`, text: "no", after: `".` },
  ]
}

expect texts("O'Shea didn't see Ana’s dog") == ["O'Shea", "didn't", "see", "Ana", "s", "dog"]
expect texts("£1,200.50 at 9:30, up 5%.") == ["£", "1,200.50", "at", "9:30", "up", "5", "%"]
expect texts("Chloe\u{301} 在北京 👩‍🔬!") == ["Chloe\u{301}", "在", "北", "京", "👩‍🔬"]
expect texts("").is_empty() and texts(" … ").is_empty()
expect quote(split("Oh, (St. Anne), yes", for_new_studies)[1..3]) == "St. Anne"

test "splitting loses nothing" (start: Text, end: Text, splitting: Splitting) {
  passage = "{start} word {end}"
  expect join(split(passage, splitting)) == passage
}

expect texts("ANA'S L'Italie l'eau qu'Anne dell’Italia O'SHEA'S").join("|")
  == "ANA|S|L|Italie|l|eau|qu|Anne|dell|Italia|O'SHEA|S"

expect texts("O'Shea O'SHEA don't DON'T I'll aujourd'hui").join("|")
  == "O'Shea|O'SHEA|don't|DON'T|I'll|aujourd'hui"

// Those that an apostrophe ends, and then some that only look like them or like a possessive.
const stems: List<Text> = [
  "l", "d", "qu", "un", "all", "dall", "dell", "nell", "sull",
  "s", "shea", "o", "ll", "jusqu", "aujourd", "shall", "una", "élysée",
]

type Casing = small | capitals | first_capital

table Joint | text: Str {
  straight  | "'"
  curly     | "’"
  space     | " "
  hyphen    | "-"
}

fn cased(stem: Str, casing: Casing) -> Text {
  first = unicode.first_graphemes(stem, 1)
  match casing {
    :small => stem
    :capitals => unicode.upper(stem)
    :first_capital => unicode.upper(first) + stem[first.size..]
  }
}

test "an apostrophe parts words just before a lone s, or in a new study after a listed word" (
  pieces: [(Joint, u8, Casing)],
  splitting: Splitting,
) {
  var passage = "Go", expected: List<Text> = ["Go"]
  for (joint, number, casing) in pieces {
    piece = cased(stems[Int(number) % stems.size], casing)
    passage.add("{joint.text}{piece}")
    last = expected.size - 1
    is_parted = match splitting {
      :small_s => piece == "s"
      :elisions => piece is "s" | "S" or stems[..9].has(unicode.lower(expected[last]))
    }

    if is_parted or joint is :space | :hyphen {
      expected.push(piece)
    } else {
      expected[last].add("{joint.text}{piece}")
    }
  }

  expect texts(passage, splitting) == expected
  expect join(split(passage, splitting)) == passage
}
