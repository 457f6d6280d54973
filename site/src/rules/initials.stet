// Short forms of people's names, for where a whole name won't fit.
import unicode

const alphabet = "abcdefghijklmnopqrstuvwxyz"

// No two are alike. Those who share their initials, or have none, also get small letters.
pub fn of_all(people: [Text]) -> List<Text> {
  capitals = people.map(name => capitals_of(name))
  List.filled_by(people.size, person => {
    own = capitals[person]
    if not own.is_empty() and capitals.count(other => other == own) == 1 { return own }
    place = capitals[..person].count(other => other == own)
    own + "{Char(alphabet[place % alphabet.size])}".repeat(place / alphabet.size + 1)
  })
}

// The first and last initials. Only A to Z count, since other scripts have letters that look the
// same.
fn capitals_of(name: Str) -> Text {
  parts = unicode.words(name).map(part => unicode.nfd(part).upper_ascii())
  all = parts.filter(part => part[0] is 'A'..='Z').map(part => Text(part[..1])).join("")
  if all.size <= 2 { all } else { "{all[..1]}{all[all.size - 1..]}" }
}
