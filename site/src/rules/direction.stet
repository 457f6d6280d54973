// Which way a passage runs. Any part of it runs the same way, whatever that part begins with.
import unicode

// A case's name is its value for `dir`.
pub type Direction = ltr | rtl

pub fn Direction.of(passage: Str) -> Direction {
  var lead = 0
  for character in passage.chars {
    if of_letter(character) is some(direction) {
      lead += if direction == :rtl { 1 } else { -1 }
    }
  }

  if lead > 0 { :rtl } else { :ltr }
}

// Returns none if it isn't a letter. Unicode keeps these ranges for right-to-left scripts.
pub fn of_letter(character: Char) -> Direction? {
  if not unicode.is_letter(character) { return none }
  match character {
    '\u{590}'..='\u{8ff}' | '\u{fb1d}'..='\u{fdff}' | '\u{fe70}'..='\u{feff}' => :rtl
    '\u{10800}'..='\u{10fff}' | '\u{1e800}'..='\u{1efff}' => :rtl
    else => :ltr
  }
}
