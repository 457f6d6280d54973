// A passage with a lane under each line for every reader, so that their marks can be compared.
import ../rules/round { Plan }
import ../rules/spans { Reading }
import ../rules/words
import ./labels { hue_of }

pub view Lanes(plan: Plan, passage: Size, readings: [Reading]) {
  <p class="passage lanes" dir="auto" style.--lanes={readings.size}>
    for at, word in words.split(plan.passages[passage]) key at {
      <span class="piece">
        "{word.before}{word.text}"
        <Bars plan={plan} readings={readings} word={at} is_gap={false}/>
      </span>
      <span class="piece">
        {word.after} <Bars plan={plan} readings={readings} word={at} is_gap={true}/>
      </span>
    }
  </p>
}

// The bars under one word, or under the gap that follows it.
view Bars(plan: Plan, readings: [Reading], word: Size, is_gap: Bool) {
  for lane, reading in readings key reading.person {
    span = reading.marks.at(word) else continue
    if is_gap and not span.covers(word + 1) { continue }
    name = plan.people[reading.person]
    <i
      class="bar hued"
      style.--hue={hue_of(span.label)}
      style.--lane={lane}
      data-tip="{name}: {plan.labels[span.label].name}"
      data-name={if span.from == word and not is_gap { some(name) } else { none }}
    ></i>
  }
}
