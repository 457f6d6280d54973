// Splits a passage into words, which are what people mark and what agreement is counted in.
import unicode

// `before` and `after` hold the punctuation and the spaces around a word. They can't begin or end a
// span, so nobody has to argue over a comma.
pub data Word { before: Text = "", text: Text, after: Text = "" }

// Which apostrophes part two words. Marks are saved as positions of words, so a study keeps the
// rule that it was started with, and a new rule needs a new case.
pub type Splitting =
  | small_s   // Only the one in "Ana's".
  | elisions  // Also those in "ANA'S" and "l'Italie".

pub const for_new_studies = Splitting.elisions

const elided: List<Text> = ["l", "d", "qu", "un", "all", "dall", "dell", "nell", "sull"]

// A `symbol` is a word by itself. So is each character of a script that's written without spaces.
type Role = letter | digit | symbol | gap

fn role_of(character: Str) -> Role {
  first = character.chars.list().first() else return :gap
  if unicode.is_digit(first) { return :digit }
  if unicode.is_word_char(first) {
    return match unicode.script(first) {
      :han | :hiragana | :katakana | :thai | :lao | :khmer | :myanmar => :symbol
      else => :letter
    }
  }

  match unicode.category(first) {
    :currency_symbol | :math_symbol | :other_symbol | :other_number => :symbol
    else => if first == '%' { :symbol } else { :gap }
  }
}

// Whether this punctuation is inside a word, as in "don't" or "3.5". A possessive's or an elision's
// isn't, so that a name can be marked without it.
fn is_inside_word(
  characters: [Str],
  roles: [Role],
  at: Int,
  so_far: Str,
  splitting: Splitting,
) -> Bool {
  around = (roles.get(at - 1) else :gap, roles.get(at + 1) else :gap)
  match (characters[at], around) {
    ("." | "," | ":", (:digit, :digit)) => true
    ("'" | "’", (:letter, :letter)) => {
      lone_letter = if roles.get(at + 2) == :letter { "" } else { characters[at + 1] }
      match splitting {
        :small_s => lone_letter != "s"
        :elisions => lone_letter is not "s" | "S" and not is_elided(so_far)
      }
    }
    else => false
  }
}

fn is_elided(word: Str) -> Bool { elided.any(each => word.equals_no_case_ascii(each)) }

pub fn has_any(passage: Str) -> Bool {
  unicode.graphemes(passage).any(character => role_of(character) != :gap)
}

pub fn split(passage: Str, splitting: Splitting) -> List<Word> {
  characters = unicode.graphemes(passage).list()
  roles = characters.map(character => role_of(character))
  var words = List<Word>(), gap = "", is_in_word = false
  for at, character in characters {
    is_inside =
      is_in_word and is_inside_word(characters, roles, at, words[words.size - 1].text, splitting)
    role = if is_inside { Role.letter } else { roles[at] }
    match role {
      :gap => gap.add(character)
      :letter | :digit if is_in_word => words[words.size - 1].text.add(character)
      else => begin_word(edit words, replace(edit gap, ""), character)
    }

    is_in_word = role is :letter | :digit
  }

  if edit words.last() is some(last) { last.after = gap }
  words
}

// What follows the gap's last space, such as an opening quote, goes with the new word.
fn begin_word(edit words: List<Word>, gap: Str, first: Str) {
  var cut = 0
  if edit words.last() is some(previous) {
    cut = (gap.bytes.find_last_where(byte => byte is ' ' | '\n') else (gap.size - 1)) + 1
    previous.after = gap[..cut]
  }

  words.push(Word { before: gap[cut..], text: first })
}

// The words as they were written, with all that's around them.
pub fn join(words: [Word]) -> Text {
  words.map(word => "{word.before}{word.text}{word.after}").join("")
}

// The words as they were written, from the first one's first letter to the last one's last.
pub fn quote(words: [Word]) -> Text {
  if words.is_empty() { return "" }
  whole = join(words)
  whole[words[0].before.size..whole.size - words[words.size - 1].after.size]
}
