expect Direction.of("Google קנתה את Waze בשנה שעברה.") == :rtl
expect Direction.of("שלום is the word that Dana used.") == :ltr
expect Direction.of("שלום Dana") == :ltr and Direction.of("Dan שלום") == :rtl

// Digits, vowel points and punctuation aren't letters, in any script.
expect Direction.of("2027-01-08, 10:30 (א)") == :rtl and Direction.of("٢٠٢٧") == :ltr
expect Direction.of("שָׁלוֹם؟ Dana") == :ltr and Direction.of("") == :ltr

test "a letter runs right to left just when its script does" {
  for name in [
    "Hebrew", "Arabic", "Syriac", "Thaana", "Nko", "Adlam", "Mandaic", "Samaritan", "Rohg",
  ] {
    expect letters_of(name).all(letter => of_letter(letter) == :rtl)
  }

  for name in [
    "Latin", "Greek", "Cyrillic", "Armenian", "Devanagari", "Ethiopic", "Hangul", "Han",
  ] {
    expect letters_of(name).all(letter => of_letter(letter) == :ltr)
  }
}

// The first and the last character of each of the script's ranges, if they're letters.
fn letters_of(script: Str) -> List<Char> {
  ends = unicode.property_ranges(script) else panic("it's a script")
  letters = ends.filter_map(code => Char.of(code)).filter(each => unicode.is_letter(each))
  expect not letters.is_empty()
  letters
}
