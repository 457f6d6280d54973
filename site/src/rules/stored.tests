import ./fixtures { saved_apostrophes, saved_meeting }
import ./helpers { small_plan }
import ./report

// Writes something else in place of one of a study's numbers or names, and leaves it valid JSON.
fn altered(saved: Str, place: Size, choice: Size) -> Text {
  pieces = saved.split_text(`":`).list()
  at = 1 + place % (pieces.size - 1)
  (before, after) = (pieces[..at].join(`":`), pieces[at..].join(`":`))
  digits = after.bytes.find_where(byte => not byte.is_digit()) else panic("a brace follows")
  if digits == 0 { return "{before}_\":{after}" }
  values = ["0", "2", "7", "99", "-1", "1.5", "9223372036854775807", "null", `"é"`, `0,"to":1`]
  "{before}\":{values[choice % values.size]}{after[digits..]}"
}

fn reloaded(shelf: Shelf) -> Shelf { json.decode<Shelf>(json.encode(shelf)) }

test "however a stored study is altered, it's judged as its file would be, and is kept" (
  place: u16,
  choice: u8,
) {
  other = altered(saved_meeting.trim(), place, choice)
  var shelf = json.decode<Shelf>(
    `{"entries":[{"id":2,"study":GOOD},{"id":1,"study":OTHER}],"last_id":2}`
      .replace("GOOD", saved_apostrophes)
      .replace("OTHER", other)
  )
  _ = shelf.change(2, none, good => good.set_note(none, "Changed"))
  added = shelf.add(Study(small_plan()))
  shelf = reloaded(shelf)
  shelf.delete(added)
  shelf = reloaded(shelf)

  expect shelf.entries.map(entry => entry.id) == [2, 1]
  expect shelf.entries[0].check() is :sound(good) and good.minutes?.general_note == "Changed"
  expect shelf.entries[1].text() == other
  match shelf.entries[1].check() {
    :damaged(_) => expect study_file.read(other) is none
    :sound(found) => {
      expect study_file.read(other) == found

      // These would panic on a mark or a ruling that didn't fit.
      minutes = found.minutes else return
      _ = report.minutes_text(found.round, minutes)
      _ = report.agreed_lines(found.round, minutes)
    }
  }
}

test "two sound studies that were stored under one id get one each" {
  entry = "\{\"id\":4,\"study\":{saved_apostrophes}\}"
  shelf = json.decode<Shelf>("\{\"entries\":[{entry},{entry}],\"last_id\":6\}")
  expect shelf.entries.map(each => each.id) == [4, 7]
}
