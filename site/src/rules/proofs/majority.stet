// The lemmas behind majority.stet's claims.
part of majority

proof fn missers_mark_no_word(round: Round, item: Item) {
  spec readings = round.readings(item.id.passage, round.everyone())
  claim if round.accounts_for(item) {
    readings.count(reading => item.missed_by.has(reading.person))
      == readings.count(reading => marks_no_word(reading, item))
  }

  if not round.accounts_for(item) { return }
  prove agenda.blames_fairly(item, readings)
  prove every reading in readings {
    item.missed_by.has(reading.person) == marks_no_word(reading, item)
  }
}

proof fn majorities_agree(round: Round, item: Item) {
  claim every one: Ruling {
    every other: Ruling {
      if has_majority(round, item, one) and has_majority(round, item, other) { one == other }
    }
  }

  prove every one: Ruling {
    every other: Ruling {
      if has_majority(round, item, one) and has_majority(round, item, other) { one == other }
    }
  } by {
    someone_backs_both(round, item, one, other)
  }
}

// Two majorities have a reader in common, who can't have marked the same words in two ways.
proof fn someone_backs_both(round: Round, item: Item, one: Ruling, other: Ruling) {
  claim if has_majority(round, item, one) and has_majority(round, item, other) { one == other }

  readings = round.readings(item.id.passage, round.everyone())
  if one is :keep(a) {
    counts_overlap(
      readings,
      reading => reading.marks.spans.has(a),
      reading => marks_no_word(reading, item),
    )
    if other is :keep(b) {
      counts_overlap(
        readings,
        reading => reading.marks.spans.has(a),
        reading => reading.marks.spans.has(b),
      )
    }
  } else if other is :keep(b) {
    counts_overlap(
      readings,
      reading => reading.marks.spans.has(b),
      reading => marks_no_word(reading, item),
    )
  }
}
