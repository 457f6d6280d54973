// The first screen, which shows what the page is for.
import ../rules/agenda
import ../rules/example
import ./labels { Legend }
import ./lanes { Lanes }

const sample = example.marked_study().round

pub view Home() {
  <main class="screen home">
    <div class="pitch">
      <h1>"Do you all read the guidelines the same way?"</h1>
      <p class="muted">
        "Find out before you divide up the labelling. Take turns marking the same passages, unseen by each other. Then meet, and settle the differences one kind at a time."
      </p>
    </div>
    <Specimen/>
  </main>
}

view Specimen() {
  <figure class="paper specimen" aria-label="One passage, as three people marked it">
    <Legend labels={sample.plan.labels}/>
    <Lanes plan={sample.plan} passage={0} readings={sample.readings(0, sample.everyone())}/>
    <figcaption class="columns">
      for kind in agenda.dispute_kinds {
        <div><strong>{kind.title}</strong><p class="muted">{question_about(kind)}</p></div>
      }
    </figcaption>
  </figure>
}

table question_about(kind: agenda.Kind) -> Str {
  :boundary => "Is “Dr” part of her name?"
  :clash    => "Is a hospital a place or an organisation?"
  else      => "Does “this week” count as a time?"
}
