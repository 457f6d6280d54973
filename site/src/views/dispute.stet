// One dispute: how each person marked it, the ways to settle it, and its note.
import icons { Icon }
import widgets/dialog
import widgets/toasts
import ../rules/agenda { Item, ItemId, Kind }
import ../rules/minutes { Minutes, Overlap, Ruling }
import ../rules/round { Plan, Round }
import ../rules/spans { Marks, Span }
import ../shelf
import ./labels { LabelChip }
import ./lanes { Excerpt, LanesKey }
import ./marker { Marker }

table question_for(kind: Kind) -> Str {
  :boundary  => "Where does it begin and end?"
  :clash     => "Which label is it?"
  :miss      => "Should it be marked at all?"
  :unanimous => "Everyone marked this alike"
}

// Returns false, and says why, if the ruling was refused.
fn settle(plan: Plan, id: ItemId, ruling: Ruling) -> Bool {
  shelf.settle(id, ruling) catch Overlap(refusal) {
    toasts.show(overlap_message(plan, id, refusal.agreed), kind: :warning)
    return false
  }

  true
}

fn overlap_message(plan: Plan, id: ItemId, agreed: Span) -> Text {
  "That overlaps “{plan.passage(id.passage).quote(agreed).in_sentence()}”, which is already agreed."
}

pub view Dispute(round: Round, minutes: Minutes, item: Item) {
  var is_marking = false
  live plan = round.plan
  live passage = item.id.passage

  // Beside the queue, the disputed words and the first row of choices are in sight together.
  task show_words {
    if not Window.matches_media("(width > 52rem)") { return }
    Window.scroll_into_view("choice-0")
    lanes.scroll_to_focus(item.extent())
  }

  <header class="row spread">
    <h2 id="dispute-title" tabindex="-1">{question_for(item.kind)}</h2>
    <span class="muted">"{item.kind.title} in passage {@passage + 1}"</span>
  </header>
  <Excerpt
    plan={@plan}
    passage={@passage}
    readings={round.all_readings(@passage)}
    focus={item.extent()}
  />
  <Choices plan={@plan} minutes={minutes} item={item}/>
  if not item.crossing.is_empty() { <Crossing plan={@plan} item={item}/> }
  <LanesKey plan={@plan}/>
  <div class="row">
    <button class="small" on.click={@is_marking = true}>
      <Icon name={icons.highlighter}/>"Mark it another way"
    </button>
    if minutes.rulings.has(item.id) {
      <span class="status success end">"Settled"</span>
      if item.kind != :unanimous {
        <button class="small ghost" on.click={shelf.reopen(item.id)}>"Reopen"</button>
      }
    }
  </div>
  <Note plan={@plan} minutes={minutes} item={item}/>
  if @is_marking {
    <AnotherWay plan={@plan} minutes={minutes} item={item} on.close={@is_marking = false}/>
  }
}

view Crossing(plan: Plan, item: Item) {
  <small class="muted">
    for mark in item.crossing key (mark.person, mark.span.from) {
      quote = plan.passage(item.id.passage).quote(mark.span)
      "{plan.people[mark.person]} has “{quote.in_sentence()}” as {plan.labels[mark.span.label].name}. "
    }
    "That has its own place in the queue."
  </small>
}

data Choice { key ruling: Ruling, backers: Text }

fn choices_for(plan: Plan, item: Item, current: Ruling?) -> List<Choice> {
  var choices = item.proposals()
    .map(each => Choice { ruling: :keep(each.span), backers: plan.names(each.people) })
  if current is some(:keep(span)) and not item.group.marks.any(mark => mark.span == span) {
    choices.push(Choice { ruling: :keep(span), backers: "The meeting" })
  }

  choices.push(Choice { ruling: :drop, backers: plan.names(item.outsiders()) })
  choices
}

view Choices(plan: Plan, minutes: Minutes, item: Item) {
  live current: Ruling? = minutes.rulings.get(item.id)
  live passage = plan.passage(item.id.passage)

  <div class="choices" role="group" aria-label="Settle it">
    for at, choice in choices_for(plan, item, @current) {
      obstacle = minutes.obstacle(item.id, choice.ruling)
      <button
        id="choice-{at}"
        class="plain choice"
        aria-pressed={@current == choice.ruling}
        disabled={obstacle is not none}
        on.click={_ = settle(plan, item.id, choice.ruling)}
      >
        match choice.ruling {
          :keep(span) => {
            quote = @passage.quote(span)
            <span class="quote" dir={quote.direction.name}>"“{quote.text}”"</span>
            <LabelChip labels={plan.labels} label={span.label}/>
          }
          :drop => <span class="quote">
            if item.crossing.is_empty() { "Leave it unmarked" } else { "No span of its own" }
          </span>
        }
        <small class="muted">{choice.backers}</small>
        if obstacle is some(agreed) { <small>{overlap_message(plan, item.id, agreed)}</small> }
      </button>
    }
  </div>
}

view Note(plan: Plan, minutes: Minutes, item: Item) {
  <div class="ruled guidance">
    <div class="as-written">
      <strong>"The guidelines say"</strong>
      for label in minutes.labels_for_note(item) {
        guideline = plan.labels[label].guideline
        <p>
          <LabelChip labels={plan.labels} label={label}/> " "
          if guideline.is_empty() { "Nothing yet." } else { {guideline} }
        </p>
      }
    </div>
    <label>
      <strong>"What should they add?"</strong>
      <textarea
        placeholder="A rule that would settle this next time"
        value={minutes.note_on(item.id)}
        on.input={shelf.set_note(item.id, value)}
      ></textarea>
    </label>
  </div>
}

view AnotherWay(plan: Plan, minutes: Minutes, item: Item, on.close) {
  live passage = plan.passage(item.id.passage)
  live disputed = @passage.quote(item.extent()).in_sentence()

  fn keep(span: Span) {
    if not span.overlaps(item.extent()) {
      toasts.show("Include at least one word of “{@disputed}”.", kind: :warning)
    } else if settle(plan, item.id, :keep(span)) {
      on.close()
    }
  }

  <dialog.Dialog class="roomy" aria-label="Mark it another way" on.close={on.close()}>
    <h2>"How should “{@disputed}” be marked?"</h2>
    <Marker
      passage={@passage}
      marks={Marks.of(minutes.agreed(item.id.passage))}
      initial={item.extent()}
      has_eraser={false}
      labels={plan.labels}
      on.mark={keep(value)}
    />
    <footer><button type="button" on.click={on.close()}>"Cancel"</button></footer>
  </dialog.Dialog>
}
