import ./helpers {
  FewWords, SmallSpan, Team, in_meeting, meeting_of, minutes_of, numbered_people, small_plan, span,
  study_of, visits,
}
import ./round { Sheet }
import ./spans { Marks, Span }
import ./study { Study }

fn disputes_of(held: Study) -> List<Item> { agenda.queue(held.round.items()) }
fn offer_for(held: Study) -> List<ItemId> { offer(minutes_of(held), held.round, disputes_of(held)) }

// Each dispute's ruling once the offer is accepted, in the queue's order.
fn accepted(take held: Study) -> List<Ruling?> {
  _ = held.settle_by_majority(offer_for(held))
  disputes_of(held).map(item => minutes_of(held).rulings.get(item.id))
}

fn after(marked: [List<Span>]) -> List<Ruling?> {
  accepted(meeting_of(small_plan(people: numbered_people(marked.size)), marked))
}

test "more than half of those who finished is a majority, and exactly half isn't" {
  expect accepted(visits())
    == [:keep(span(0, 2)), none, :keep(span(4, 5, 1)), :drop, :keep(span(0, 1))]
  expect after([[span(0, 1)], []]) == [none]
  expect after([[span(0, 1)], [span(0, 1)], [], []]) == [none]
}

test "the most popular choice isn't enough" {
  expect after([[span(2, 3, 1)], [span(2, 3, 1)], [span(2, 3)], [], []]) == [none]
}

test "a word that was marked as part of a longer span wasn't left unmarked" {
  long: List<Span> = [span(0, 3)]
  apart: List<Span> = [span(0, 1), span(2, 3)]
  expect after([long, apart, apart]) == [:keep(span(0, 1)), :keep(span(2, 3))]
  expect after([long, long, apart]) == [:keep(span(0, 3)), none]
}

test "a majority's span that overlaps an agreed one is neither offered nor settled" {
  apart: List<Span> = [span(0, 1), span(2, 3)]
  var held = meeting_of(small_plan(), [[span(0, 3)], apart, apart])
  offered = offer_for(held)
  held.settle(offered[0], :keep(span(0, 3)))
  before = copy held
  expect offer_for(held).is_empty()
  expect held.settle_by_majority(offered) == (0, [offered[1]]) and held == before
}

test "a dispute that was reopened after the offer stays open" {
  var held = visits()
  ids = disputes_of(held).map(item => item.id)
  held.settle(ids[0], :drop)
  offered = offer_for(held)
  held.reopen(ids[0])
  expect held.settle_by_majority(offered) == (3, [ids[0], ids[1]])
}

// Each finisher votes for what they did with the dispute's words, looked at one by one.
fn slow_choices(sheets: [Sheet], item: Item) -> List<Ruling> {
  voters = sheets.filter(sheet => sheet.is_finished)
  var ballots = Map<Ruling, Int>()
  for voter in voters {
    var touched = Set<Span>()
    for word in 0..10 {
      if not item.group.marks.any(mark => mark.span.covers(word)) { continue }
      if voter.marks.at(word) is some(found) { _ = touched.add(found) }
    }

    if touched.is_empty() { ballots.get_or_insert(:drop, 0) += 1 }
    for found in touched {
      if item.proposals().any(each => each.span == found) {
        ballots.get_or_insert(:keep(found), 0) += 1
      }
    }
  }

  ballots.keys().filter(ruling => (ballots.get(ruling) else 0) * 2 > voters.size)
}

test "it's the same as picking each open dispute's majority by hand, in any order" (
  team: Team,
  unfinished: [FewWords],
  earlier: [(FewWords, SmallSpan?)],
) {
  marked = team.spans()
  sheets = List.filled_by(marked.size, person => Sheet {
    marks: Marks.of(marked[person]),
    is_finished: person < 2 or not unfinished.any(other => other == person),
  })

  plan = small_plan(people: numbered_people(sheets.size))
  var held = in_meeting(study_of(plan, sheets.map(sheet => [sheet])))
  disputes = disputes_of(held)
  for (at, small) in earlier {
    item = disputes.get(at) else continue
    held.set_note(item.id, "Why?")
    ruling: Ruling = if small is some(kept) { :keep(kept.span()) } else { :drop }
    held.settle(item.id, ruling) catch Overlap(_) {}
  }

  var by_hand = copy held, picked = 0
  for item in reverse disputes {
    if minutes_of(by_hand).rulings.has(item.id) { continue }
    choices = slow_choices(sheets, item)
    expect choices.size <= 1
    by_hand.settle(item.id, choices.first() else continue) catch Overlap(_) { continue }
    picked += 1
  }

  offered = offer_for(held)
  (count, still_open) = held.settle_by_majority(offered)
  expect held == by_hand and offered.size == picked and count == picked
  expect still_open.size == minutes_of(by_hand).open_count(disputes)
  expect offer_for(held).is_empty()
}
