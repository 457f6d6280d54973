import icons { Icon }
import router
import uploads
import widgets/dialog
import widgets/toasts
import widgets/tooltips
import ./rules/study { Study }
import ./shelf
import ./views/collector
import ./views/downloads
import ./views/handing
import ./views/home { Home }
import ./views/lobby { Lobby }
import ./views/meeting { Meeting }
import ./views/setup { Setup }
import ./views/study_menu { StudyMenu }
import ./views/turn { Turn }
import ./windows

// Neither of these can be undone.
claim before shelf.delete(_) { dialog.confirm returned true }
claim before shelf.open_meeting() { dialog.confirm returned true }

// This can be undone only one dispute at a time.
claim before shelf.settle_by_majority(_) { dialog.confirm returned true }

view Page() {
  live has_save_failed = shelf.has_save_failed or setup.has_save_failed
  live leaving =
    router.hold_before_leaving(@has_save_failed or shelf.has_waiting_edits, "Leave without saving?")

  // The work lasts as long as the window does, so moving between screens needs no question.
  task allow_moves {
    run while @leaving.is_held

    @leaving.go_on()
  }

  <header class="top-bar">
    <a class="wordmark" href="?"><Icon name={icons.highlighter}/>"Coding Agreement Meeting"</a>
    if shelf.opened is some(:sound(study)) { <StudyMenu study={study}/> }
  </header>
  if @has_save_failed { <UnsavedWarning/> }
  if windows.is_saving { <SlowSave/> }
  if shelf.is_unreadable {
    <p class="alert danger" id="unreadable" role="alert">
      "The studies in this browser can't be read. They may be damaged, or from a newer version of this page. Adding a study here will replace them."
    </p>
  }
  if shelf.opened is some(:sound(study)) {
    <StudyScreen key={router.query("study")} study={study}/>
  } else if router.query("new") is not none {
    <Setup/>
  } else {
    if shelf.opened is some(:damaged(damage)) {
      <p class="alert danger" role="alert">
        "That study is damaged, so it can't be opened. {damage.reason} To mend it, save it as a file from the list below, correct the file and open that."
      </p>
    } else if router.query("study") is not none and not shelf.is_unreadable {
      <p class="alert warning" role="alert">"That study isn't saved in this browser."</p>
    }
    <Home/>
  }
  <dialog.ConfirmDialog/>
  <toasts.ToastList/>
  <tooltips.Tooltips/>
}

view UnsavedWarning() {
  <p class="alert danger" id="unsaved">
    "Your latest work isn't saved in this browser, and will be lost when this tab closes. To keep a study, choose “Save as a file” in its menu. Deleting an old study may make room."
  </p>
}

// A save usually ends unnoticed, but may have to wait for a window that's busy.
view SlowSave() {
  var is_slow = false

  task wait {
    await sleep(1s)
    @is_slow = true
  }

  if @is_slow { <p class="paper saving" role="status">"Saving…"</p> }
}

view StudyScreen(study: Study) {
  // This isn't saved, so whoever opens the page next doesn't land in someone else's turn.
  var turn: Size? = none

  // This outlasts the screen between turns, since another window may open the meeting mid-question.
  live collection = collector.collection()

  fn start_turn(person: Size) {
    @collection.dismiss()
    @turn = person
  }

  if study.minutes is some(minutes) {
    if @collection.was_overtaken { <collector.Report collection={@collection}/> }
    <Meeting round={study.round} minutes={minutes}/>
  } else if @turn is some(person) {
    <Turn
      plan={study.round.plan}
      name={study.round.plan.people[person]}
      sheets={study.round.sheets_of(person)}
      on.save={shelf.set_sheet(person, value.0, value.1)}
      on.hand_in={downloads.marks_of(study, person)}
      on.leave={@turn = none}
    />
  } else {
    <uploads.DropZone on.files={@collection.add(value)}>
      <Lobby round={study.round} on.turn={start_turn(value)}>
        <handing.Steps on.hand_out={downloads.blank_copy(study)} on.files={@collection.add(value)}>
          <collector.Report collection={@collection}/>
        </handing.Steps>
      </Lobby>
    </uploads.DropZone>
  }
  <collector.Asking collection={@collection}/>
}
