// Pairs up the spans that different people put on one passage.
import ./spans { Span }

part proofs/pairing

pub data Mark { person: Size, span: Span }

fn can_pair(a: Mark, b: Mark) -> Bool { a.person != b.person and a.span.overlaps(b.span) }

// Marks that are taken to be about the same thing. Each is paired with all the others.
pub type Group { pub readonly marks: List<Mark> }
  claim not @marks.is_empty()
  // A span pairs with at most one span from each other person, and only with spans that it
  // overlaps.
  claim every later in 0..@marks.size {
    every earlier in 0..later {
      @marks[earlier].person != @marks[later].person
        and @marks[earlier].span.overlaps(@marks[later].span)
    }
  }

pub fn pair_up(marks: [Mark]) -> List<Group> {
  // No mark is lost, made up or put in two groups.
  claim every mark: Mark {
    times_in(result, mark) == marks.count(other => other == mark)
  }

  // No two groups are left apart that could have been one.
  claim if every mark: Mark { marks.count(other => other == mark) <= 1 } {
    every a in result {
      every b in result { not can_join(a, b) }
    }
  }

  var groups = List<Group>()
  for mark in marks { groups.push(Group { marks: [mark] }) }
  pairs = closest_first(marks)
  for at, (a, b) in pairs {
    invariant if has_no_repeats(groups) {
      every pair in pairs[..at] { is_decided(groups, pair.0, pair.1) }
    }

    join_if_free(edit groups, a, b)
  }

  proof nothing_is_left_to_join(marks, pairs, groups)
  groups
}

pub spec fn can_join(a: Group, b: Group) -> Bool {
  every one in a.marks {
    every other in b.marks { one.person != other.person and one.span.overlaps(other.span) }
  }
}

pub spec fn times_in(groups: [Group], mark: Mark) -> Int {
  groups.sum(group => group.marks.count(other => other == mark))
}

// Joins the groups of `a` and `b`, if all their marks can be paired.
fn join_if_free(edit groups: List<Group>, a: Mark, b: Mark) {
  claim every mark: Mark { times_in(groups, mark) == times_in(old groups, mark) }
  claim if has_no_repeats(old groups) { is_decided(groups, a, b) }
  claim stays_decided(old groups, groups)

  proof no_mark_is_shared(groups)
  first = groups.find_where(group => group.marks.has(a)) else return
  second = groups.find_where(group => group.marks.has(b)) else return
  if first == second { return }
  if groups[first].marks.all(one => groups[second].marks.all(other => can_pair(one, other))) {
    joined = Group { marks: groups[first].marks + groups[second].marks }
    spec both = joined
    groups[first] = joined
    _ = groups.remove(second)
    proof joining_decides(old groups, groups, first, second, both, a, b)
  }
}

// Every possible pair, starting with those that share the largest part of their words. A tie goes
// to a matching label and then to the earlier words, so the order of the people doesn't matter.
fn closest_first(marks: [Mark]) -> List<(Mark, Mark)> {
  claim has_every_pair(result, marks)

  var pairs = List<(Mark, Mark)>()
  for at, a in marks {
    for b in marks[..at] {
      invariant every later in 0..at {
        every earlier in 0..later {
          if can_pair(marks[later], marks[earlier]) { pairs.has((marks[later], marks[earlier])) }
        }
      }

      if can_pair(a, b) { pairs.push((a, b)) }
    }
  }

  pairs.sorted_by(((a, b)) => {
    one = (a.span.from, a.span.to)
    other = (b.span.from, b.span.to)
    place = if one < other { (one, other) } else { (other, one) }
    (-closeness(a.span, b.span), a.span.label != b.span.label, place)
  })
}

// The words that two overlapping spans share, in millionths of the words that they cover.
fn closeness(a: Span, b: Span) -> Int {
  shared = min(a.to, b.to) - max(a.from, b.from)
  covered = max(a.to, b.to) - min(a.from, b.from)
  shared * 1_000_000 / covered
}
