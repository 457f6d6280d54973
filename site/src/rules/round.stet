// A round of marking: what there is to mark, and what each person made of it.
import json { Json }
import unicode
import ./agenda { Item }
import ./agreement { Tally }
import ./pairing { Mark }
import ./passage { Passage }
import ./spans { Marks, Reading, Span }
import ./words { Splitting, Word }

part proofs/round

pub data Label { name: Text = "", guideline: Text = "" }

// Labels, people and passages are known by their positions here, so none is ever removed or moved.
pub data Plan {
  title: Text,
  labels: List<Label>,
  people: List<Text>,
  passages: List<Text>,
  // The default is for studies that were saved without one.
  splitting: Splitting = :small_s,
}

pub fn Plan.words_in(self, passage: Size) -> List<Word> {
  words.split(@passages[passage], @splitting)
}

pub fn Plan.passage(self, at: Size) -> Passage { Passage(@passages[at], @splitting) }

// A span's words as they were written, for a download. A screen takes `Passage.quote`, which also
// has their direction.
pub fn Plan.text_of(self, passage: Size, span: Span) -> Text {
  words.quote(@words_in(passage)[span.from..span.to])
}

pub fn Plan.fits(self, passage: Size, marked: [Span]) -> Bool {
  if passage >= @passages.size { return false }
  word_count = @words_in(passage).size
  marked.all(span => span.to <= word_count and span.label < @labels.size)
}

pub fn Plan.find_person(self, name: Str) -> Size? {
  @people.find_where(other => unicode.name_key(other) == unicode.name_key(name))
}

pub fn Plan.has_person(self, name: Str) -> Bool { @find_person(name) is not none }

pub fn Plan.names(self, people: [Size]) -> Text {
  if people.is_empty() { "nobody" } else { people.map(person => @people[person]).join(", ") }
}

// One person's work on one passage. It can be finished with no marks, if there was nothing to mark.
pub data Sheet { marks: Marks = Marks(), is_finished: Bool = false }

pub fn Sheet.has_work(self) -> Bool { @is_finished or not @marks.spans.is_empty() }

// A sheet's key is its person and its passage.
pub type Round { pub readonly plan: Plan, sheets: Map<(Size, Size), Sheet> }
pub Round is Json

pub fn Round.new(take plan: Plan) -> Round { Round { plan, sheets: Map() } }

pub fn Round.sheet(self, person: Size, passage: Size) -> Sheet {
  @sheets.get((person, passage)) else Sheet {}
}

pub fn Round.set_sheet(edit self, person: Size, passage: Size, sheet: Sheet) {
  claim @sheet(person, passage) == sheet
  claim every other: Size {
    every place: Size {
      (other == person and place == passage) or @sheet(other, place) == old @sheet(other, place)
    }
  }

  @sheets[(person, passage)] = sheet
}

pub fn Round.sheets_fit(self) -> Bool {
  @sheets.all((key, sheet) => key.0 < @plan.people.size and @plan.fits(key.1, sheet.marks.spans))
}

pub fn Round.add_person(edit self, name: Str) { @plan.people.push(name) }

pub fn Round.everyone(self) -> List<Size> {
  claim result.size == @plan.people.size and every at, person in result { person == at }

  List.filled_by(@plan.people.size, person => person)
}

pub fn Round.sheets_of(self, person: Size) -> List<Sheet> {
  claim result.size == @plan.passages.size
  claim every passage in 0..result.size { result[passage] == @sheet(person, passage) }

  List.filled_by(@plan.passages.size, passage => @sheet(person, passage))
}

pub fn Round.has_begun(self, person: Size) -> Bool {
  @sheets_of(person).any(sheet => sheet.has_work())
}

pub fn Round.finished_count(self, person: Size) -> Int {
  @sheets_of(person).count(sheet => sheet.is_finished)
}

// Every comparison starts here. It has the marks of just those of `people` who finished the
// passage.
pub fn Round.readings(self, passage: Size, people: [Size]) -> List<Reading> {
  claim result.map(reading => reading.person)
    == people.filter(person => @sheet(person, passage).is_finished)
  claim every reading in result { reading.marks == @sheet(reading.person, passage).marks }

  people
    .filter(person => @sheet(person, passage).is_finished)
    .map(person => Reading { person, marks: @sheet(person, passage).marks })
}

// The marks of everyone who finished the passage.
pub fn Round.all_readings(self, passage: Size) -> List<Reading> { @readings(passage, @everyone()) }

// Whether at least two of `people` finished the passage.
pub spec fn Round.is_compared(self, passage: Size, people: [Size]) -> Bool {
  passage < @plan.passages.size and people.count(person => @sheet(person, passage).is_finished) >= 2
}

pub fn Round.compared(self, people: [Size]) -> List<Size> {
  claim every passage: Size { result.has(passage) == @is_compared(passage, people) }
  claim every later in 0..result.size {
    every earlier in 0..later { result[earlier] < result[later] }
  }

  List
    .filled_by(@plan.passages.size, passage => Size(passage))
    .filter(passage => @readings(passage, people).size >= 2)
}

// How often those of `people` who finished the passage put one of its words in the category.
pub spec fn Round.uses_in(self, passage: Int, people: [Size], category: Int) -> Int {
  opaque
  text = @plan.passages.get(passage) else return 0
  word_count = words.split(text, @plan.splitting).size
  agreement.uses_in(word_count, @readings(passage, people), category, @plan.labels.size)
}

pub fn Round.tally(self, people: [Size]) -> Tally {
  // Each word of every compared passage counts once for each of `people` who finished it.
  claim result.label_count() == @plan.labels.size
  claim every category in 0..=@plan.labels.size {
    result.uses(category)
      == range_list(0, @plan.passages.size).sum(passage => @uses_in(passage, people, category))
  }

  // A passage's readers are all compared at once, and nothing else goes in.
  claim before Tally.add_passage(_, word_count, given) {
    any passage in 0..@plan.passages.size {
      word_count == words.split(@plan.passages[passage], @plan.splitting).size
        and given == @readings(passage, people)
    }
  }

  var tally = Tally(@plan.labels.size)
  for passage in 0..@plan.passages.size {
    invariant tally.label_count() == @plan.labels.size
    invariant every category in 0..=@plan.labels.size {
      tally.uses(category) == range_list(0, passage).sum(done => @uses_in(done, people, category))
    }

    tally.add_passage(@plan.words_in(passage).size, @readings(passage, people))
  }

  tally
}

// Whether someone made this mark on a passage that they, and someone else, finished.
pub spec fn Round.is_for_meeting(self, passage: Size, mark: Mark) -> Bool {
  opaque
  sheet = @sheet(mark.person, passage)
  mark.person < @plan.people.size
    and sheet.is_finished
    and sheet.marks.spans.has(mark.span)
    and @is_compared(passage, @everyone())
}

// An item's kind, and who missed it, go by all who finished its passage and by nobody else.
pub spec fn Round.accounts_for(self, item: Item) -> Bool {
  opaque
  agenda.is_item_of(item, @readings(item.id.passage, @everyone()))
}

pub fn Round.items(self) -> List<Item> {
  // Each such mark, in any passage, is in just one item, and no other mark is in any.
  claim every passage: Size {
    every mark: Mark {
      @is_for_meeting(passage, mark)
        == any item in result { item.id.passage == passage and item.group.marks.has(mark) }
    }
  }

  claim agenda.are_all_apart(result)
  claim agenda.can_all_be_agreed(result)

  claim every item in result { @accounts_for(item) }

  passages = @compared(@everyone())
  by_passage = passages.map(passage => @items_in(passage))
  proof passages_add_up(self, passages, by_passage)
  items = by_passage.flatten()
  proof unanimous_items_are_apart(self, items)
  items
}

fn Round.items_in(self, passage: Size) -> List<Item> {
  claim if @is_compared(passage, @everyone()) { are_items_of(result, self, passage) }

  readings = @readings(passage, @everyone())
  prove readings.size == @everyone().count(person => @sheet(person, passage).is_finished)

  prove every person in 0..@plan.people.size {
    if @sheet(person, passage).is_finished {
      @everyone()[person] == person and any reading in readings { reading.person == person }
    }
  }

  prove if @is_compared(passage, @everyone()) {
    every mark: Mark {
      @is_for_meeting(passage, mark) == agenda.was_made(mark, readings)
    }
  }

  agenda.items_in(passage, readings)
}

// Nobody has to discuss a span that all of a passage's readers marked alike.
pub proof fn agreement_is_never_disputed(round: Round, item: Item, mark: Mark) {
  require round.items().has(item), item.group.marks.has(mark)
  require agenda.all_marked(round.readings(item.id.passage, round.everyone()), mark.span)

  claim item.kind == :unanimous and item.group.marks[0].span == mark.span

  readings = round.readings(item.id.passage, round.everyone())
  prove round.is_for_meeting(item.id.passage, mark)

  agenda.common_span_is_unanimous(round.items(), item, readings, mark)
}
