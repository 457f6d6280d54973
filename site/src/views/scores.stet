// How well the team agreed: overall, for each label, and between each two people.
import fields
import icons { Icon }
import extra/data_table { column }
import ../rules/agenda { Item }
import ../rules/agreement { Tally, alpha_text, verdict_on }
import ../rules/report
import ../rules/round { Label, Round }
import ./labels { LabelChip }

pub view Scores(round: Round, items: [Item], on.discuss: agenda.Kind) {
  live tally = round.tally(round.everyone())
  live alpha = @tally.overall()?.alpha()

  <div class="summary">
    <section class="paper tile overall">
      <strong>"Agreement beyond chance"</strong>
      <div class="row">
        <span class="figure">{alpha_text(@alpha)}</span><VerdictBadge alpha={@alpha}/>
      </div>
      <small class="muted">
        "{items.count(item => item.kind == :unanimous)} of {items.size} spans were marked alike by everyone."
        for at, label in round.plan.labels key at {
          if verdict_on(@tally.for_label(at)?.alpha()) == :unreliable {
            " {label.name} needs work."
          }
        }
      </small>
    </section>
    for kind in agenda.dispute_kinds {
      count = items.count(item => item.kind == kind)
      <button class="plain paper tile" disabled={count == 0} on.click={on.discuss(kind)}>
        <strong>
          {kind.plural} if count > 0 { <Icon name={icons.arrow_right}/> }
        </strong>
        <span class="figure">{count}</span>
        <small class="muted">{kind.meaning}</small>
      </button>
    }
  </div>
  <small class="muted">
    "Scores go word by word, so one span and two spans over the same words score alike, and the difference is still queued as a dispute."
  </small>
  <section class="paper stack" id="by-label">
    <h2>"For each label"</h2>
    <LabelTable labels={round.plan.labels} tally={@tally} items={items}/>
    <small class="muted">
      "When one person gave a word a label, “Matched” is how often another did too, and “By chance” is how often shuffled labels would. Agreement is Krippendorff's alpha, which is 0 at chance and 1 when perfect. The ticks are at 0.67 for tentative and 0.80 for reliable."
    </small>
  </section>
  <section class="paper stack" id="by-pair">
    <h2>"Between each two people"</h2>
    <PairTable round={round}/>
    <small class="muted">
      "Two people are compared on the passages that both finished. {report.left_out(round).join(" ")}"
    </small>
  </section>
}

view VerdictBadge(alpha: Int?) {
  <span class="verdict verdict-{verdict_on(alpha).name}">{verdict_on(alpha).title}</span>
}

// Each table is one long page, since a table with no pages cuts its cells to one line.
const all_rows = data_table.Query { page_size: u32.max_value() }

data LabelRow { label: Size, name: Text, alpha: Int?, observed: F64?, chance: F64?, disputes: Int }
LabelRow is fields.Fields

view LabelTable(labels: [Label], tally: Tally, items: [Item]) {
  live rows = List.filled_by(labels.size, label => {
    score = tally.for_label(label)
    LabelRow {
      label,
      name: labels[label].name,
      alpha: score?.alpha(),
      observed: score?.observed,
      chance: score?.chance,
      disputes: items.count(item => item.kind != :unanimous and item.labels_at_stake().has(label)),
    }
  })

  live columns = [
    column("name", "Label"),
    column("alpha", "Agreement", width: 340),
    column("verdict", "Verdict", has_data: false),
    column("observed", "Matched"),
    column("chance", "By chance"),
    column("disputes", "In dispute"),
  ]
  var query = all_rows
  live table =
    data_table.table(@rows, row => "{row.label}", @columns, @query, on.query: @query = value)

  <data_table.Table table={@table} label="Agreement for each label">
    view cell(row, field) {
      match field {
        "name" => <LabelChip labels={labels} label={row.label}/>
        "alpha" => <Gauge alpha={row.alpha}/>
        "verdict" => <VerdictBadge alpha={row.alpha}/>
        "observed" => "{percent(row.observed)}"
        "chance" => "{percent(row.chance)}"
        else => "{row.disputes}"
      }
    }
  </data_table.Table>
}

fn percent(share: F64?) -> Text {
  known = share else return "n/a"
  "{(known * 100.0).round().to_fixed(0)}%"
}

view Gauge(alpha: Int?) {
  <span class="gauge verdict-{verdict_on(alpha).name}">
    <span class="track"><span class="fill" style.width="{max(alpha else 0, 0)}%"></span></span>
    <strong>{alpha_text(alpha)}</strong>
  </span>
}

data PairRow { id: Text, names: Text, passages: Int, alpha: Int?, by_label: List<Int?> }
PairRow is fields.Fields

fn pair_rows(round: Round) -> List<PairRow> {
  people = round.plan.people
  var rows = List<PairRow>()
  for first in 0..people.size {
    for second in first + 1..people.size {
      tally = round.tally([first, second])
      rows.push(PairRow {
        id: "{first}-{second}",
        names: "{people[first]} and {people[second]}",
        passages: round.compared([first, second]).size,
        alpha: tally.overall()?.alpha(),
        by_label: List.filled_by(round.plan.labels.size, label => tally.for_label(label)?.alpha()),
      })
    }
  }

  rows
}

view PairTable(round: Round) {
  live labels = round.plan.labels
  live rows = pair_rows(round)

  // A label's column has that label's position as its field.
  live columns = [
    column("names", "People"), column("passages", "Passages"), column("alpha", "Overall"),
  ]
    + List.filled_by(
      @labels.size,
      at => column("{at}", @labels[at].name, numeric: true, has_data: false),
    )
  var query = all_rows
  live table = data_table.table(@rows, row => row.id, @columns, @query, on.query: @query = value)

  <data_table.Table
    table={@table}
    label="Agreement between each two people"
    cards={false}
    class="pin-first"
  >
    view cell(row, field) {
      if field == "names" {
        <span class="pair">{row.names}</span>
      } else if field == "passages" {
        {@table.cell_text(row, field)}
      } else {
        alpha = if field.to_int() is some(label) { row.by_label[label] } else { row.alpha }
        <span class="verdict verdict-{verdict_on(alpha).name}">{alpha_text(alpha)}</span>
      }
    }
  </data_table.Table>
}
