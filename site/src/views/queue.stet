// The disputes, queued by kind, beside the one that's being discussed.
import icons { Icon }
import ../rules/agenda { Item, ItemId, Kind }
import ../rules/minutes { Minutes }
import ../rules/round { Plan, Round }
import ../rules/words
import ./dispute { Dispute }

pub view Queue(round: Round, minutes: Minutes, items: [Item], edit current: ItemId?, on.done) {
  live shown: Item? = items.first_where(item => item.id == @current)
  live next = minutes.next_open(agenda.queue(items), @current)

  fn show(id: ItemId) {
    @current = id
    Window.focus("dispute-title")
  }

  <div class="queue-layout">
    <section class="paper stack floor">
      if @shown is some(item) {
        <Dispute key={item.id} round={round} minutes={minutes} item={item}/>
      } else {
        <h2>"There's nothing to dispute"</h2>
        <p class="muted">"Everyone marked the compared passages alike."</p>
      }
      <div class="row">
        <button class="primary end" on.click={if @next is some(id) { show(id) } else { on.done() }}>
          if @next is none { "See the outcome" } else { "Next dispute" }
          <Icon name={icons.arrow_right}/>
        </button>
      </div>
    </section>
    <nav class="paper queue" aria-label="The queue">
      for kind in Kind.all {
        <KindList
          plan={round.plan}
          minutes={minutes}
          kind={kind}
          items={items.filter(item => item.kind == kind)}
          current={@current}
          on.pick={show(value)}
        />
      }
    </nav>
  </div>
}

view KindList(
  plan: Plan,
  minutes: Minutes,
  kind: Kind,
  items: [Item],
  current: ItemId?,
  on.pick: ItemId,
) {
  <details class="kind-{kind.name}" open={kind != :unanimous}>
    <summary>
      "{kind.plural} "
      <small class="muted">
        "{items.count(item => minutes.rulings.has(item.id))}/{items.size}"
      </small>
    </summary>
    if items.is_empty() { <small class="muted">"There are none."</small> }
    for item in items {
      extent = item.extent()
      is_settled = minutes.rulings.has(item.id)
      <button
        class="plain entry"
        class.settled={is_settled}
        aria-current={if item.id == current { "true" }}
        on.click={on.pick(item.id)}
      >
        <Icon name={if is_settled { icons.circle_check } else { icons.circle }}/>
        <Quote passage={plan.passages[item.id.passage]} from={extent.from} to={extent.to}/>
        if is_settled { <span class="sr-only">", settled"</span> }
      </button>
    }
  </details>
}

// As a view with plain arguments, this doesn't split its passage again at each key of a note.
view Quote(passage: Str, from: Size, to: Size) {
  <span>{words.quote(words.split(passage)[from..to])}</span>
}
