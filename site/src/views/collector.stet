// Collects files into the open study, one by one. Nothing here shows marks, or how many there are,
// since whoever collects may not have marked yet.
import widgets/dialog
import ../rules/collecting { Answer, Arrival, Question, Refusal }
import ../rules/study_file
import ../shelf

// What became of a file.
type Fate =
  | taken(List<Arrival>)
  | cancelled
  | refused(Refusal)
  | damaged(study_file.Damage)
  | not_a_study

data Receipt { file_name: Text, fate: Fate }
data Asked { file_name: Text, question: Question }
type Reply = keep | use_file | cancel

pub helper collection() {
  var waiting = List<File>()
  var reply: Reply? = none
  pub var asked: Asked? = none
  pub var receipts = List<Receipt>()

  // Whether the meeting was opened before every file had been dealt with.
  pub live was_overtaken = @receipts.any(receipt => receipt.fate == :refused(:own_meeting))

  pub fn add(files: [File]) { @waiting.extend(files) }

  pub fn answer(given: Reply) { @reply = given }

  pub fn dismiss() { @receipts.clear() }

  // A task stops when its study is left. An action would go on, and collect into the next study.
  task collect_waiting {
    run while not @waiting.is_empty()

    while @waiting.first() is some(file) {
      if await collect(file) is some(fate) {
        @receipts.push(Receipt { file_name: Files.name(file), fate })
        Window.scroll_into_view("collected")
      }

      _ = @waiting.remove(0)
    }
  }

  // Returns none if the study has been deleted or damaged, which the page then says in its place.
  fn collect(file: File) -> Fate? {
    text = await Files.read_text(file) else return :not_a_study
    found = match study_file.check(text) {
      :sound(study) => study
      :damaged(damage) => {
        return if study_file.title_of(text) is none { :not_a_study } else { :damaged(damage) }
      }
    }

    // Each try starts from the newest saved study, and takes nothing until no question is left.
    var answers = List<Answer>()
    loop {
      arrivals = await shelf.collect(found, answers) catch stop {
        match stop {
          Refusal(refusal) => return :refused(refusal)
          Question(question) => {
            given = await ask(Asked { file_name: Files.name(file), question })
            if given == :cancel { return :cancelled }
            answers.push(Answer { question, uses_file: given == :use_file })
            continue
          }
        }
      }

      return :taken(try arrivals)
    }
  }

  fn ask(take what: Asked) -> Reply {
    @asked = what
    await until @reply is not none
    @asked = none
    @reply.take() else panic("there's a reply")
  }
}

pub view Asking(collection: collection) {
  if collection.asked is some(asked) {
    name = asked.question.name
    <dialog.AlertDialog key={asked} aria-labelledby="differs" on.close={collection.answer(:cancel)}>
      <h2 id="differs">"Which version of {name}’s work?"</h2>
      <p>"“{asked.file_name}” differs from what's here on these passages."</p>
      <ul class="differences">
        for each in asked.question.differences {
          <li>
            "Passage {each.passage + 1}: {state(each.is_finished_here())} here, {state(each.is_finished_in_file())} in the file"
          </li>
        }
      </ul>
      <p class="muted">
        "Either way, any other new work of {name}’s is taken. Cancelling takes nothing from this file."
      </p>
      <footer>
        <button type="button" on.click={collection.answer(:cancel)}>"Cancel"</button>
        <button type="button" on.click={collection.answer(:keep)}>"Keep what's here"</button>
        <button type="button" on.click={collection.answer(:use_file)}>"Use the file's"</button>
      </footer>
    </dialog.AlertDialog>
  }
}

fn state(is_finished: Bool) -> Str {
  if is_finished { "finished" } else { "unfinished" }
}

pub view Report(collection: collection) {
  if not collection.receipts.is_empty() {
    <div class="report" id="collected" role="status">
      <ul>
        for at, receipt in collection.receipts key at {
          <li class.danger={receipt.fate is not :taken(_) | :cancelled}>
            <strong><bdi>{receipt.file_name}</bdi></strong> ": {describe(receipt.fate)}"
          </li>
        }
      </ul>
      <button class="small" aria-label="Dismiss the report" on.click={collection.dismiss()}>
        "Dismiss"
      </button>
    </div>
  }
}

fn describe(fate: Fate) -> Text {
  match fate {
    :taken([]) => "Nothing was new."
    :taken(arrivals) => arrivals
      .map(
        each => "Took {each.name}’s work on {each.passage_count.with_noun("passage", "passages")}."
      )
      .join(" ")
    :cancelled => "Cancelled, so nothing was taken."
    :refused(refusal) => "Refused. {refusal.reason}"
    :damaged(damage) => "Refused. It's damaged. {damage.reason}"
    :not_a_study => "Refused. It isn't a study, or is too damaged to read."
  }
}
