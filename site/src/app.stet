import icons { Icon }
import router
import widgets/dialog
import widgets/tooltips
import ./rules/study { Study }
import ./shelf
import ./views/home { Home }
import ./views/lobby { Lobby }

claim before shelf.delete(_) { dialog.confirm returned true }

view Page() {
  <header class="top-bar">
    <a class="wordmark" href="?"><Icon name={icons.highlighter}/>"Coding Agreement Meeting"</a>
  </header>
  if shelf.opened is some(entry) {
    <StudyScreen key={entry.id} study={entry.study}/>
  } else {
    if router.query("study") is not none {
      <p class="alert warning" role="alert">"That study isn't saved in this browser."</p>
    }
    <Home/>
  }
  <dialog.ConfirmDialog/>
  <tooltips.Tooltips/>
}

view StudyScreen(study: Study) {
  <Lobby round={study.round}/>
}
