// The studies as a browser stores them. Each is kept as its file's text, and is read by itself, so
// one that's damaged is carried along untouched.
import format { Coded }
import json { Json, RawJson }
import ./study { Study }
import ./study_file { Checked }

pub type Entry { pub readonly key id: Int, study: RawJson }
pub Entry is Json

pub fn Entry.text(self) -> Str { @study.text() }

pub fn Entry.title(self) -> Text { study_file.title_of(@text()) else "Study {@id}" }

// A sound study as a change left it. Checking a large one again would slow each key that's typed.
pub type Written { study: Study, text: Text }

pub fn Entry.check(self, latest: Written? = none) -> Checked {
  if latest is some(written) and written.text == @text() { return :sound(written.study) }
  study_file.check(@text())
}

pub type Shelf { pub readonly entries: List<Entry> = [], last_id: Int = 0 }
  // An id names just one study, and the next id names none.
  claim every later in 0..@entries.size {
    every earlier in 0..later { @entries[earlier].id != @entries[later].id }
  }
  claim every entry in @entries { entry.id <= @last_id }

pub fn Shelf.new() -> Shelf { Shelf {} }

// Adds the study unless the very same one is already here, and returns its id.
pub fn Shelf.add(edit self, added: Study) -> Int {
  claim identical(self, old self)
    or (identical(@entries[1..], old @entries[..])
      and @entries[0].id == result
      and @entries[0].text() == json.encode(added))
  claim any entry in @entries { entry.id == result }

  if @entries.first_where(entry => json.try_decode<Study>(entry.text()) == added) is some(same) {
    return same.id
  }

  @last_id += 1
  @entries.insert(0, Entry { id: @last_id, study: json.encode_raw(added) })
  @last_id
}

pub fn Shelf.delete(edit self, id: Int) {
  claim identical(@entries, (old @entries).filter(entry => entry.id != id))

  @entries.retain(entry => entry.id != id)
}

// Also returns what `make_change` did. It does nothing, and returns none, if that study is damaged
// or gone.
pub fn Shelf.change<R: Owned, E>(
  edit self,
  id: Int,
  latest: Written?,
  make_change: pure fn(edit Study) -> R fails E,
) -> (Written, R)? fails E {
  claim @entries.size == old @entries.size
  claim every at, entry in old @entries {
    @entries[at].id == entry.id and (entry.id == id or identical(@entries[at], entry))
  }

  at = try @entries.find_where(entry => entry.id == id)
  :sound(found) = @entries[at].check(latest) else return none
  var changed = found
  outcome = make_change(edit changed)
  @entries[at].study = json.encode_raw(changed)
  (Written { study: changed, text: @entries[at].text() }, outcome)
}

pub Shelf is Json {
  fn put_to(self, edit out: json.Out, depth: format.Levels) {
    PlainShelf { entries: @entries, last_id: @last_id }.put_to(edit out, depth)
  }

  fn get_from<I: format.Reader of json.In>(edit input: I, depth: format.Levels) -> Shelf? {
    shelf_of(try FoundShelf.get_from(edit input, depth))
  }
}

pub Shelf is format.AsWritten

data PlainShelf is Json { entries: List<Entry>, last_id: Int }

// These ask only as much of the text as it takes to tell the studies apart.
data FoundShelf is Json { entries: List<RawJson> = [], last_id: RawJson? }
data FoundEntry is Json { id: RawJson? = none, study: RawJson }

// A study that has no id of its own gets a new one.
fn shelf_of(whole: FoundShelf) -> Shelf {
  found =
    whole.entries.map(raw => json.try_decode<FoundEntry>(raw.text()) else FoundEntry { study: raw })
  ids = found.map(entry => id_in(entry.id))
  var last_id: Int = (ids + [id_in(whole.last_id)]).filter_map(id => id).max() else 0
  var entries = List<Entry>()
  for at, entry in found {
    invariant every kept in entries { kept.id <= last_id }

    // A damaged study mustn't take a sound one's address.
    gives_way = ids.count(id => id == ids[at]) > 1 and study_file.read(entry.study.text()) is none
    if ids[at] is some(id) and not gives_way and not entries.any(other => other.id == id) {
      entries.push(Entry { id, study: entry.study })
    } else {
      last_id += 1
      entries.push(Entry { id: last_id, study: entry.study })
    }
  }

  Shelf { entries, last_id }
}

fn id_in(raw: RawJson?) -> Size? { Size.of(try (try raw).text().to_int()) }
