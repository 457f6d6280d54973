// Where to put the labels' names above a passage's highlights, so that each is whole and clear of
// the rest. Lengths are in pixels, and go from the side where the passage's lines begin.

// A name at the start of its highlight. `line` is how far down the page that is.
pub data Flag { line: F64, start: F64, width: F64, height: F64 }

// How far a name is pulled back along its line, and lifted. `top` is where it then reaches, above
// its highlight.
pub data Place { pull: F64 = 0.0, lift: F64 = 0.0, top: F64 = 0.0 }

const gap = 6.0

// The flags are in the order of the text. An earlier name goes above a later one that's in its way,
// so that its pole stands clear.
pub fn place(flags: [Flag], line_width: F64) -> List<Place> {
  var places = List.filled(flags.size, Place {})
  var on_line = List<(Flag, Place)>()
  for at, flag in reverse flags {
    on_line.retain(((other, _)) => (other.line - flag.line).abs() < 2.0)
    pull = max(flag.start + flag.width - line_width, 0.0)
    pulled = Flag { ..flag, start: flag.start - pull }
    var lift = 0.0
    for (other, taken) in on_line {
      is_in_the_way = are_close(pulled, other) and taken.lift < lift + flag.height
      if is_in_the_way { lift = max(lift, taken.top) }
    }

    places[at] = Place { pull, lift, top: lift + flag.height }

    // They're kept from the lowest up, so that one pass finds the lowest room.
    on_line.insert(on_line.count(((_, taken)) => taken.lift <= lift), (pulled, places[at]))
  }

  places
}

fn are_close(one: Flag, other: Flag) -> Bool {
  one.start < other.start + other.width + gap and other.start < one.start + one.width + gap
}
