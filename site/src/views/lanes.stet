// A passage with a lane under each line for every reader, so that their marks can be compared.
import ../rules/round { Plan }
import ../rules/spans { Reading, Span }
import ../rules/words
import ./labels { hue_of }

const words_of_context = 25

// With a `focus`, everything else is faded, and a long passage is cut down to the words around it.
pub view Lanes(plan: Plan, passage: Size, readings: [Reading], focus: Span? = none) {
  live text = words.split(plan.passages[passage])
  live area = focus else Span { from: 0, to: @text.size, label: 0 }
  live from = max(@area.from - words_of_context, 0)
  live to = min(@area.to + words_of_context, @text.size)

  <p class="passage lanes" dir="auto" style.--lanes={readings.size}>
    if @from > 0 { "… " }
    for at in @from..@to {
      word = @text[at]
      <span class="unbroken" class.aside={not @area.covers(at)}>
        <span class="piece">
          "{word.before}{word.text}"
          <Bars plan={plan} readings={readings} area={@area} word={at} is_gap={false}/>
        </span>
        <span class="piece">
          {word.after}
          <Bars plan={plan} readings={readings} area={@area} word={at} is_gap={true}/>
        </span>
      </span>
    }
    if @to < @text.size { "…" }
  </p>
}

// The bars under one word, or under the gap that follows it.
view Bars(plan: Plan, readings: [Reading], area: Span, word: Size, is_gap: Bool) {
  for lane, reading in readings key reading.person {
    span = reading.marks.at(word) else continue
    if is_gap and not span.covers(word + 1) { continue }
    name = plan.people[reading.person]
    <i
      class="bar hued"
      class.faded={not span.overlaps(area)}
      style.--hue={hue_of(span.label)}
      style.--lane={lane}
      data-tip="{name}: {plan.labels[span.label].name}"
      data-name={if span.from == word and not is_gap { some(name) } else { none }}
    ></i>
  }
}
