// The first screen, which shows what the page is for.
import icons { Icon }
import uploads
import widgets/dialog
import widgets/toasts
import ../rules/agenda
import ../rules/example
import ../rules/stored { Entry }
import ../rules/study_file
import ../shelf
import ./downloads
import ./lanes { Lanes, LanesKey }

const sample = example.marked_study().round

pub view Home() {
  <main class="screen home">
    <div class="pitch">
      <h1>"Do you all read the guidelines the same way?"</h1>
      <p class="muted">
        "Find out before you divide up the labelling. Take turns marking the same passages, unseen by each other. Then meet, and settle the differences one kind at a time."
      </p>
      <div class="row">
        <a class="button primary" href="?new">"Set up a study"</a>
        <button on.click={await shelf.add(example.meeting())}>"See an example meeting"</button>
        <button on.click={await shelf.add(example.with_guest())}>
          "Take a turn in the example"
        </button>
      </div>
    </div>
    <Specimen/>
    <uploads.DropZone on.files={for file in value { open_file(file) }}>
      <Studies/>
    </uploads.DropZone>
  </main>
}

action open_file(file: File) {
  queue if running

  if await Files.read_text(file) is some(text) and study_file.read(text) is some(study) {
    await shelf.add(study)
  } else {
    toasts.show("That isn't a study that this page saved.", kind: :error)
  }
}

view Studies() {
  <section class="paper stack">
    <header class="row spread">
      <h2>"Your studies"</h2>
      <uploads.FileButton
        class="ghost"
        accept=".json"
        on.files={for file in value { open_file(file) }}
      >
        <Icon name={icons.folder_open}/>"Open a file"
      </uploads.FileButton>
    </header>
    if shelf.is_unreadable {
      <p class="muted">"These can't be read."</p>
    } else if shelf.entries.is_empty() {
      <p class="muted">
        "None yet. Studies are saved in this browser, and nothing is sent anywhere."
      </p>
    } else {
      <ul class="list" tabindex="-1">
        for entry in shelf.entries { <StudyRow entry={entry}/> }
      </ul>
    }
  </section>
}

view StudyRow(entry: Entry) {
  live checked = entry.check()
  live title = entry.title()

  action delete() {
    skip if running

    detail = "Its marks, rulings and notes will be gone for good."
    if await dialog.confirm("Delete “{@title}”?", detail, accept: "Delete", is_destructive: true) {
      await shelf.delete(entry.id)
    }
  }

  <li>
    match @checked {
      :sound(study) => <div>
        <a href="?study={entry.id}">{@title}</a>
        <small>
          if study.minutes is none { "Taking turns" } else { "Meeting opened" }
          " · {study.round.plan.people.join(", ")}"
        </small>
      </div>
      :damaged(damage) => {
        <div class="damaged">
          <span>{@title}</span>
          <small class="danger">"Damaged, so it can't be opened"</small>
          <small>{damage.reason}</small>
        </div>
        <button
          class="small"
          aria-label="Save {@title} as a file"
          on.click={downloads.damaged_study(entry)}
        >
          "Save as a file"
        </button>
      }
    }
    <button class="ghost icon" aria-label="Delete {@title}" on.click={delete()}>
      <Icon name={icons.trash}/>
    </button>
  </li>
}

view Specimen() {
  <figure class="paper specimen" aria-label="One passage, as three people marked it">
    <LanesKey plan={sample.plan}/>
    <Lanes plan={sample.plan} passage={0} readings={sample.all_readings(0)}/>
    <figcaption class="columns">
      for kind in agenda.dispute_kinds {
        <div><strong>{kind.title}</strong><p class="muted">{question_about(kind)}</p></div>
      }
    </figcaption>
  </figure>
}

table question_about(kind: agenda.Kind) -> Str {
  :boundary => "Is “Dr” part of her name?"
  :clash    => "Is a hospital a place or an organisation?"
  else      => "Does “this week” count as a time?"
}
