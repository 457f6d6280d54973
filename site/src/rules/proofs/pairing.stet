// The lemmas behind pairing.stet's claims.
part of pairing

pub proof fn each_mark_is_in_one_group(marks: [Mark], groups: [Group]) {
  require every mark: Mark {
    times_in(groups, mark) == marks.count(other => other == mark)
  }

  require every mark: Mark { marks.count(other => other == mark) <= 1 }

  claim every mark: Mark {
    marks.has(mark) == any group in groups { group.marks.has(mark) }
  }

  claim every i, a in groups {
    every j, b in groups {
      i == j or every mark in a.marks { not b.marks.has(mark) }
    }
  }
}

spec fn has_no_repeats(groups: [Group]) -> Bool {
  every mark: Mark { times_in(groups, mark) <= 1 }
}

spec fn share_no_mark(groups: [Group]) -> Bool {
  every i, a in groups {
    every j, b in groups {
      i == j or every mark in a.marks { not b.marks.has(mark) }
    }
  }
}

proof fn no_mark_is_shared(groups: [Group]) {
  claim if has_no_repeats(groups) { share_no_mark(groups) }
}

spec fn has_every_pair(pairs: [(Mark, Mark)], marks: [Mark]) -> Bool {
  every later in 0..marks.size {
    every earlier in 0..later {
      if can_pair(marks[later], marks[earlier]) { pairs.has((marks[later], marks[earlier])) }
    }
  }
}

// The two marks are in one group, or in two that can't be joined.
spec fn is_decided(groups: [Group], a: Mark, b: Mark) -> Bool {
  opaque
  every one in groups {
    every other in groups {
      if one.marks.has(a) and other.marks.has(b) { not can_join(one, other) }
    }
  }
}

spec fn stays_decided(before: [Group], after: [Group]) -> Bool {
  every a: Mark {
    every b: Mark {
      if is_decided(before, a, b) { is_decided(after, a, b) }
    }
  }
}

// Groups only grow, so two that can't be joined never can be.
proof fn joining_decides(
  before: [Group],
  after: [Group],
  first: Size,
  second: Size,
  joined: Group,
  a: Mark,
  b: Mark,
) {
  require first < before.size, second < before.size, first != second
  require before[first].marks.has(a), before[second].marks.has(b)
  require joined.marks == before[first].marks + before[second].marks
  require every group in after {
    group == joined
      or any at in 0..before.size { at != first and at != second and group == before[at] }
  }

  claim if share_no_mark(before) { is_decided(after, a, b) }
  claim stays_decided(before, after)
}

proof fn nothing_is_left_to_join(marks: [Mark], pairs: [(Mark, Mark)], groups: [Group]) {
  require has_every_pair(pairs, marks)
  require every mark: Mark {
    times_in(groups, mark) == marks.count(other => other == mark)
  }

  claim if every pair in pairs { is_decided(groups, pair.0, pair.1) } {
    every a in groups {
      every b in groups { not can_join(a, b) }
    }
  }

  prove every group in groups {
    group.marks.has(group.marks[0]) and marks.has(group.marks[0])
  }

  prove every a in groups {
    every b in groups {
      if can_join(a, b) {
        pairs.has((a.marks[0], b.marks[0])) or pairs.has((b.marks[0], a.marks[0]))
      }
    }
  }
}
