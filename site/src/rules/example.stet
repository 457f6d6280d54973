// A small study that three people have already marked, with guidelines that are loose on purpose.
import ./round { Label, Plan, Sheet }
import ./spans { Marks, Span }
import ./study { Study }
import ./words

table Entity   | title: Str     | guideline: Str {
  person       | "Person"       | "The name of a person."
  organisation | "Organisation" | "A company, club or public body."
  place        | "Place"        | "Somewhere that you could find on a map."
  time         | "Time"         | "A date or a day."
}

// Each mark has its words, its label and the initials of those who made it.
data Story { text: Text, marks: List<(Text, Entity, Text)>, finished_by: Text = "ABC" }

const people: List<Text> = ["Amara", "Ben", "Chloé"]

const stories: List<Story> = [
  Story {
    text: "Dr Priya Nair, who has worked at St Brendan’s Hospital since 1998, retires this week.",
    marks: [
      ("Dr Priya Nair", :person, "AC"),
      ("Priya Nair", :person, "B"),
      ("St Brendan’s Hospital", :organisation, "A"),
      ("St Brendan’s Hospital", :place, "BC"),
      ("1998", :time, "ABC"),
      ("this week", :time, "AC"),
    ],
  },
  Story {
    text: "Tom Reilly scored twice on Saturday as Portmarrow beat Kelby United at Gull Lane.",
    marks: [
      ("Tom Reilly", :person, "ABC"), ("Saturday", :time, "ABC"),
      ("Portmarrow", :organisation, "AC"), ("Portmarrow", :place, "B"),
      ("Kelby United", :organisation, "ABC"), ("Gull Lane", :place, "ABC"),
    ],
  },
  Story {
    text: "Mayor Ines Okafor told the Harbour Trust on Monday that the ferry to Skerry Island will run again next spring.",
    marks: [
      ("Mayor Ines Okafor", :person, "A"),
      ("Ines Okafor", :person, "BC"),
      ("Harbour Trust", :organisation, "AB"),
      ("the Harbour Trust", :organisation, "C"),
      ("Monday", :time, "ABC"),
      ("Skerry Island", :place, "ABC"),
      ("next spring", :time, "AC"),
    ],
  },
  Story {
    text: "Divers from the University of Kelby found the wreck off Cormorant Point in March.",
    marks: [
      ("University of Kelby", :organisation, "AC"),
      ("University", :organisation, "B"),
      ("Kelby", :place, "B"),
      ("Cormorant Point", :place, "ABC"),
      ("March", :time, "ABC"),
    ],
  },
  Story {
    text: "The council has apologised to Agnes Moss, whose goat was towed from Market Square along with her van.",
    marks: [
      ("council", :organisation, "C"), ("Agnes Moss", :person, "ABC"),
      ("Market Square", :place, "ABC"),
    ],
  },
  Story {
    text: "Sam Adeyemi will reopen the Blue Anchor on 14 June, with music from the Portmarrow Silver Band.",
    marks: [
      ("Sam Adeyemi", :person, "ABC"),
      ("Blue Anchor", :organisation, "A"),
      ("Blue Anchor", :place, "B"),
      ("14 June", :time, "AB"),
      ("Portmarrow Silver Band", :organisation, "A"),
      ("Silver Band", :organisation, "B"),
    ],
    finished_by: "AB",
  },
]

pub fn marked_study() -> Study {
  var example = Study(Plan {
    title: "Names in the Portmarrow Gazette",
    labels: Entity.all.map(entity => Label { name: entity.title, guideline: entity.guideline }),
    people,
    passages: stories.map(story => story.text),
    splitting: words.for_new_studies,
  })

  for person, name in people {
    for passage, story in stories {
      example.set_sheet(person, passage, story.sheet_of(name[..1]))
    }
  }

  example
}

pub fn with_guest() -> Study {
  var example = marked_study()
  example.add_person("Guest")
  example
}

pub fn meeting() -> Study {
  var example = marked_study()
  example.open_meeting()
  example
}

fn Story.sheet_of(self, initial: Str) -> Sheet {
  var marks = Marks()
  for (phrase, entity, initials) in @marks {
    if initials.contains(initial) { marks.put(@locate(phrase, entity)) }
  }

  Sheet { marks, is_finished: @finished_by.contains(initial) }
}

fn Story.locate(self, phrase: Str, entity: Entity) -> Span {
  from = words.split(@text.cut_text(phrase).0, words.for_new_studies).size
  Span { from, to: from + words.split(phrase, words.for_new_studies).size, label: Int(entity) }
}
