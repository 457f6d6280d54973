import icons { Icon }
import widgets/tooltips
import ./views/home { Home }

view Page() {
  <div class="app">
    <header class="top-bar">
      <span class="wordmark"><Icon name={icons.highlighter}/>"Coding Agreement Meeting"</span>
    </header>
    <Home/>
    <tooltips.Tooltips/>
  </div>
}
