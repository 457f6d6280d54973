// A passage with a lane under each line for every reader, so that their marks can be compared.
import ../rules/initials
import ../rules/layout { Piece }
import ../rules/round { Plan }
import ../rules/spans { Reading, Span }
import ./labels { hue_of }

// With a `focus`, everything else is faded, and a long passage is cut down to the words around it.
pub view Lanes(plan: Plan, passage: Size, readings: [Reading], focus: Span? = none) {
  live whole = plan.passage(passage)
  live area = focus else Span { from: 0, to: @whole.words.size, label: 0 }
  live laid_out = layout.of(@whole, @area, readings, initials.of_all(plan.people))

  <p class="passage lanes" dir={@whole.direction.name} style.--lanes={readings.size}>
    if @laid_out.is_cut_before { "… " }
    for cluster in @laid_out.clusters {
      <span class="unbroken">
        if cluster.opening is some(piece) {
          <PieceAndBars plan={plan} piece={piece} area={@area} focus={focus}/>
        }
        <span dir={if cluster.has_parts() { "ltr" }}>
          for at, piece in cluster.body key at {
            <PieceAndBars plan={plan} piece={piece} area={@area} focus={focus}/>
          }
        </span>
        if cluster.closing is some(piece) {
          <PieceAndBars plan={plan} piece={piece} area={@area} focus={focus}/>
        }
      </span>
      <wbr/>
    }
    if @laid_out.is_cut_after { "…" }
  </p>
}

// The words around a dispute. On a wide screen they scroll in a box of a few lines, to leave room
// for what's below.
pub view Excerpt(plan: Plan, passage: Size, readings: [Reading], focus: Span) {
  <div class="excerpt" style.--lanes={readings.size}>
    <Lanes plan={plan} passage={passage} readings={readings} focus={focus}/>
  </div>
}

// The first word is scrolled to last, so if not all of the words fit, the first ones are shown.
fn scroll_targets(focus: Span) -> List<Int> { [focus.to - 1, focus.from] }

pub fn scroll_to_focus(focus: Span) {
  for word in scroll_targets(focus) { Window.scroll_into_view("focus-{word}") }
}

fn scroll_id(piece: Piece, focus: Span?) -> HtmlName? {
  if piece.is_gap or not scroll_targets(try focus).has(piece.word) { return none }
  "focus-{piece.word}"
}

view PieceAndBars(plan: Plan, piece: Piece, area: Span, focus: Span?) {
  <span id={scroll_id(piece, focus)} class="piece" class.aside={not area.covers(piece.word)}>
    match piece.fit {
      :as_written => "{piece.text}"
      // Padding on the piece itself would follow its bars past a change of direction.
      :widened(ems) => <span style.padding-inline-end="{ems}em">{piece.text}</span>
      :pulled(ems) => <span class="pulled" style.inset-inline-start="{-ems}em">{piece.text}</span>
    }
    for bar in piece.bars {
      name = plan.people[bar.person]
      <i
        class="bar hued"
        class.faded={not bar.span.overlaps(area)}
        style.--hue={hue_of(bar.span.label)}
        style.--lane={bar.lane}
        data-tip="{name}: {plan.labels[bar.span.label].name}"
        data-tag={bar.tag}
        data-person={
          if bar.span.from == piece.word and not piece.is_gap { some(name) } else { none }
        }
      ></i>
    }
  </span>
}

// What the two halves of a tag stand for.
pub view LanesKey(plan: Plan) {
  <div class="key" role="group" aria-label="Key to the bars">
    <ul class="row" aria-label="People">
      for person, short in initials.of_all(plan.people) key person {
        <li><b>{short}</b> " " <bdi>{plan.people[person]}</bdi></li>
      }
    </ul>
    <ul class="row legend" aria-label="Labels">
      for at, label in plan.labels key at {
        <li class="label-chip hued" style.--hue={hue_of(at)}>
          <b>{at + 1}</b> " " <bdi>{label.name}</bdi>
        </li>
      }
    </ul>
    <p class="muted">"A bar shows its person and its label, in bold where a span begins."</p>
  </div>
}
