fn flag(start: Int, width: Int, line: Int = 0) -> Flag {
  Flag { line: F64(line * 50), start: F64(start), width: F64(width), height: 12.0 }
}

test "a name moves only as far as its neighbours and the line's end make it" {
  flags = [flag(0, 100), flag(20, 100), flag(130, 100), flag(250, 80), flag(0, 100, line: 1)]
  expect place(flags, 300.0).map(each => (each.pull, each.lift))
    == [(0.0, 12.0), (0.0, 0.0), (0.0, 12.0), (30.0, 0.0), (0.0, 0.0)]
}

data Drawn { start: u8, width: u8, is_second_line: Bool, is_wrapped: Bool }

test "every name is inside the line, over its highlight's start, and clear of the others" (
  drawn: [Drawn],
) {
  flags = drawn.sorted_by(each => each.is_second_line).map(each => Flag {
    ..flag(each.start, each.width, line: if each.is_second_line { 1 } else { 0 }),
    height: if each.is_wrapped { 24.0 } else { 12.0 },
  })

  places = place(flags, 255.0)
  for at, own in flags {
    start = own.start - places[at].pull
    expect 0.0 <= start <= own.start <= start + own.width <= 255.0
    expect places[at].top == places[at].lift + own.height
    for earlier, other in flags[..at] {
      other_start = other.start - places[earlier].pull
      expect other.line != own.line
        or other_start + other.width < start
        or start + own.width < other_start
        or places[earlier].top <= places[at].lift
        or places[at].top <= places[earlier].lift
    }
  }
}
