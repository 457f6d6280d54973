import ./example

expect read(write(example.meeting())) == example.meeting()
expect read(write(example.marked_study())) == example.marked_study()

test "a file whose parts don't fit is refused" {
  text = write(example.meeting())
  damage: List<(Text, Text)> = [
    (`"label":3`, `"label":4`),
    (", retires this week", ""),
    (`,"Chloé"`, ""),
    (`{"from":0,"to":3,`, `{"from":0,"to":9,`),
    (`{"passage":5,`, `{"passage":6,`),
    (`"keep":{"from":12,"to":13,`, `"keep":{"from":12,"to":99,`),
  ]
  for (good, bad) in damage { expect read(text.replace(good, bad)) is none }
}
