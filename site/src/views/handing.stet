// Marking on separate devices: what to do with the files that go out and come back.
import icons { Icon }
import uploads

pub view Steps(children: view(), on.hand_out, on.files: List<File>) {
  <section class="paper stack">
    <h2>"Or mark on separate devices"</h2>
    <ol class="muted">
      <li>"Save a blank copy, and send it to everyone."</li>
      <li>"Each person opens it on this page's first screen, and marks in their own turn."</li>
      <li>"They choose “Save my marks” there, and send that file back."</li>
      <li>"Collect the files here, by choosing them or dropping them on this screen."</li>
    </ol>
    <div class="row">
      <button on.click={on.hand_out()}><Icon name={icons.download}/>"Save a blank copy"</button>
      <uploads.FileButton accept=".json" on.files={on.files(value)}>
        <Icon name={icons.folder_open}/>"Collect marks"
      </uploads.FileButton>
    </div>
    children()
  </section>
}
