// What can be done with a whole study.
import icons { Icon }
import widgets/menus
import ../rules/draft { Draft }
import ../rules/study { Study }
import ./downloads
import ./setup

pub view StudyMenu(study: Study) {
  <menus.Menu class="ghost icon" aria-label="This study" data-tip="This study">
    view label() { <Icon name={icons.ellipsis}/> }
    <menus.MenuItem on.click={downloads.whole_study(study)}>"Save as a file"</menus.MenuItem>
    <menus.MenuItem on.click={setup.start_from(Draft.of(study.round.plan))}>
      "Edit a copy of the setup"
    </menus.MenuItem>
    <menus.MenuLink href="?">"All studies"</menus.MenuLink>
  </menus.Menu>
}
