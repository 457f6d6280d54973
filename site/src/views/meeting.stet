// The meeting, which goes from the scores to the disputes and then to what was agreed.
import widgets/tabs
import ../rules/agenda { Item, ItemId }
import ../rules/minutes { Minutes }
import ../rules/round { Round }
import ./lanes { Lanes, LanesKey }
import ./outcome { Outcome }
import ./queue { Queue }
import ./scores { Scores }

table Part | title: Str {
  scores   | "Agreement"
  disputes | "Disputes"
  outcome  | "Outcome"
  marks    | "Marks"
}

pub view Meeting(round: Round, minutes: Minutes) {
  var part = Part.scores
  var current: ItemId? = none
  live items = round.items()
  live disputes = agenda.queue(@items)
  live settled = @disputes.size - minutes.open_count(@disputes)

  // Starts on the first of these that's unsettled, or on the first if they all are.
  fn discuss(among: [Item]) {
    @current = minutes.next_open(among, none)
    if @current is none { @current = among.first()?.id }
    @part = :disputes
  }

  fn show(chosen: Part) {
    if chosen == :disputes and @current is none { discuss(@disputes) } else { @part = chosen }
  }

  <main class="screen">
    <header class="row spread">
      <h1>{round.plan.title}</h1>
      if not @disputes.is_empty() {
        <label class="muted">
          "{@settled} of {@disputes.size.with_noun("dispute", "disputes")} settled"
          <progress value={@settled} max={@disputes.size}></progress>
        </label>
      }
    </header>
    <tabs.Tabs
      id="parts"
      aria-label="The meeting"
      items={Part.all}
      selected={@part}
      on.select={show(value)}
    >
      view label(each) { {each.title} }
    </tabs.Tabs>
    <tabs.Panel id="parts" class="panel">
      match @part {
        :scores => <Scores
          round={round}
          items={@items}
          on.discuss={discuss(@disputes.filter(item => item.kind == value))}
        />
        :disputes => <Queue
          round={round}
          minutes={minutes}
          items={@items}
          current={edit @current}
          on.done={@part = :outcome}
        />
        :outcome => <Outcome
          round={round}
          minutes={minutes}
          items={@items}
          on.discuss={discuss(value)}
        />
        :marks => <OriginalMarks round={round}/>
      }
    </tabs.Panel>
  </main>
}

view OriginalMarks(round: Round) {
  <section class="paper stack">
    <h2>"What everyone marked"</h2>
    <LanesKey plan={round.plan}/>
    for passage in 0..round.plan.passages.size {
      readings = round.all_readings(passage)
      names = round.plan.names(readings.map(reading => reading.person))
      <article class="ruled">
        <small class="muted">"Passage {passage + 1} · finished by {names}"</small>
        <Lanes plan={round.plan} passage={passage} readings={readings}/>
      </article>
    }
  </section>
}
