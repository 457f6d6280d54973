// The disputes, queued by kind, beside the one that's being discussed.
import icons { Icon }
import extra/tree_view
import widgets/dialog
import widgets/toasts
import ../rules/agenda { Item, ItemId, Kind }
import ../rules/majority
import ../rules/minutes { Minutes }
import ../rules/passage { Quote }
import ../rules/round { Plan, Round }
import ../shelf
import ./dispute { Dispute }

pub view Queue(round: Round, minutes: Minutes, items: [Item], edit current: ItemId?, on.done) {
  live shown: Item? = items.first_where(item => item.id == @current)
  live disputes = agenda.queue(items)
  live next = minutes.next_open(@disputes, @current)

  fn show(id: ItemId) {
    @current = id
    Window.focus("dispute-title")
  }

  action settle_by_majority() {
    skip if running

    offered = majority.offer(minutes, round, @disputes)
    if offered.is_empty() {
      toasts.show("A majority can settle none of the open disputes.")
      return
    }

    question = "Settle {offered.size.with_noun("dispute", "disputes")} by majority?"
    detail = "Each gets the choice of more than half of those who finished its passage, and can be reopened."
    if not await dialog.confirm(question, detail, accept: "Settle") { return }

    // Another window may have settled some meanwhile, so the figures come from the newest study.
    (count, still_open) = await shelf.settle_by_majority(offered) else return
    toasts.show(
      "Settled {count.with_noun("dispute", "disputes")} by majority. {still_open.size.with_noun("is", "are")} still open.",
      kind: :success,
      duration: 10s,
    )
    @current = still_open.first() else @current
    Window.focus("dispute-title")
  }

  <div class="queue-layout">
    <section class="paper stack">
      if @shown is some(item) {
        <Dispute key={item.id} round={round} minutes={minutes} item={item}/>
      } else {
        <h2>"There's nothing to dispute"</h2>
        <p class="muted">"Everyone marked the compared passages alike."</p>
      }
      <div class="row">
        <button class="primary end" on.click={if @next is some(id) { show(id) } else { on.done() }}>
          if @next is none { "See the outcome" } else { "Next dispute" }
          <Icon name={icons.arrow_right}/>
        </button>
      </div>
    </section>
    <div class="paper queue">
      if minutes.open_count(@disputes) > 0 {
        <button on.click={settle_by_majority()}>
          <Icon name={icons.vote}/>"Settle by majority"
        </button>
      }
      <ByKind
        plan={round.plan}
        minutes={minutes}
        items={items}
        current={@current}
        on.pick={show(value)}
      />
    </div>
  </div>
}

// A branch's id is its kind's name, and a leaf's is its position among the items.
fn branches(items: [Item], quotes: [Quote], minutes: Minutes) -> List<tree_view.Item> {
  var kinds = Kind.all.map(kind => {
    of_kind = items.filter(item => item.kind == kind)
    detail = "{of_kind.size - minutes.open_count(of_kind)}/{of_kind.size}"
    tree_view.Item { id: kind.name, label: kind.plural, detail, starts_open: kind != :unanimous }
  })

  for at, item in items {
    kinds[Int(item.kind)].children.push(tree_view.Item { id: "{at}", label: quotes[at].text })
  }

  kinds
}

view ByKind(plan: Plan, minutes: Minutes, items: [Item], current: ItemId?, on.pick: ItemId) {
  live passages = List.filled_by(plan.passages.size, at => plan.passage(at))
  live quotes = items.map(item => @passages[item.id.passage].quote(item.extent()))
  live selected = items.find_where(item => item.id == current).map(at => "{at}")

  <tree_view.Tree
    class="kinds"
    label="The queue"
    items={branches(items, @quotes, minutes)}
    selected={@selected}
    on.select={if value.to_int() is some(at) { on.pick(items[at].id) }}
  >
    view text(row) {
      if row.id.to_int() is some(at) {
        is_settled = minutes.rulings.has(items[at].id)
        <span class="entry" class.settled={is_settled}>
          <Icon name={if is_settled { icons.circle_check } else { icons.circle }}/>
          <span dir={@quotes[at].direction.name}>{row.label}</span>
          if is_settled { <span class="sr-only">", settled"</span> }
        </span>
      } else {
        <span class="kind">"{row.label} " <small class="muted">{row.detail}</small></span>
      }
    }
  </tree_view.Tree>
}
