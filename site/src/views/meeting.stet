// The meeting, which goes from the scores to the disputes and then to what was agreed.
import widgets/tabs
import ../rules/minutes { Minutes }
import ../rules/round { Round }
import ./labels { Legend }
import ./lanes { Lanes }
import ./scores { Scores }

table Part | title: Str {
  scores   | "Agreement"
  marks    | "Marks"
}

pub view Meeting(round: Round, minutes: Minutes) {
  var part = Part.scores
  live items = round.items()

  <main class="screen">
    <h1>{round.plan.title}</h1>
    <tabs.Tabs
      id="parts"
      aria-label="The meeting"
      items={Part.all}
      selected={@part}
      on.select={@part = value}
    >
      view label(each) { {each.title} }
    </tabs.Tabs>
    <tabs.Panel id="parts" class="panel">
      match @part {
        :scores => <Scores round={round} items={@items}/>
        :marks => <OriginalMarks round={round}/>
      }
    </tabs.Panel>
  </main>
}

view OriginalMarks(round: Round) {
  <section class="paper stack">
    <header class="row spread">
      <h2>"What everyone marked"</h2>
      <Legend labels={round.plan.labels}/>
    </header>
    for passage in 0..round.plan.passages.size {
      readings = round.readings(passage, round.everyone())
      names = readings.map(reading => round.plan.people[reading.person])
      <article class="ruled">
        <small class="muted">
          "Passage {passage + 1} · finished by "
          if names.is_empty() { "nobody" } else { {names.join(", ")} }
        </small>
        <Lanes plan={round.plan} passage={passage} readings={readings}/>
      </article>
    }
  </section>
}
