// The form for a new study. It's saved as it's typed, so it can be left half filled.
import icons { Icon }
import router
import storage
import uploads
import widgets/combobox
import widgets/dialog
import widgets/toasts
import ../rules/draft { Draft }
import ../rules/round { Label }
import ../rules/study { Study }
import ../shelf
import ./labels { hue_of }

live saved = storage.slot("draft", Draft {})
pub live has_save_failed = @saved.has_failed

pub action start_from(prepared: Draft) {
  skip if running

  if @saved.value != Draft {} and @saved.value != prepared {
    detail = "You began setting up another study, and haven't started it."
    if not await dialog.confirm("Replace your draft?", detail, accept: "Replace") { return }
  }

  @saved.set(prepared)
  router.push("?new")
}

pub view Setup() {
  var has_tried = false
  live plan = @saved.value.plan()
  live problems = draft.problems(@plan)

  fn begin() {
    @has_tried = true
    if not @problems.is_empty() { return }
    await shelf.add(Study(@plan))
    if not shelf.has_save_failed { @saved.set(Draft {}) }
  }

  <main class="screen setup">
    <h1>"Set up a study"</h1>
    <section class="paper stack">
      <label>
        "Title"
        <input
          placeholder="Support tickets, first check"
          value={@saved.value.title}
          on.input={@saved.change(it => it.title = copy value)}
        />
      </label>
      <People/>
    </section>
    <Labels/>
    <Passages count={@plan.passages.size}/>
    if @has_tried and not @problems.is_empty() {
      <p class="alert danger" role="alert">{@problems.join(" ")}</p>
    }
    <div class="row spread">
      <small class="muted">
        "The labels and passages are then fixed, so that everyone gets the same."
      </small>
      <button class="primary" on.click={await begin()}>"Start taking turns"</button>
    </div>
  </main>
}

view People() {
  <div class="people">
    <label for="people">"People"</label>
    <combobox.MultiSelect
      id="people"
      allows_custom={true}
      options={[]}
      chosen={@saved.value.people.map(name => combobox.Option { value: name, label: name })}
      on.change={@saved.change(it => it.people = value.map(person => person.label))}
    />
    <small class="muted">"Put a comma after each name. More can join later."</small>
  </div>
}

view Labels() {
  fn add_label() {
    @saved.change(it => it.labels.push(Label {}))
    Window.focus("label-{@saved.value.labels.size}")
  }

  <section class="paper stack">
    <h2>"Labels and their guidelines"</h2>
    for at, label in @saved.value.labels key at {
      <div class="label-row hued" style.--hue={hue_of(at)}>
        <input
          id="label-{at + 1}"
          aria-label="Label {at + 1}"
          placeholder="Label"
          value={label.name}
          on.input={@saved.change(it => it.labels[at].name = copy value)}
        />
        <textarea
          rows="1"
          aria-label="Guideline {at + 1}"
          placeholder="When to use it"
          value={label.guideline}
          on.input={@saved.change(it => it.labels[at].guideline = copy value)}
        ></textarea>
        // The second half of a double click would remove the label that moves up into this row.
        <button
          class="ghost icon"
          aria-label="Remove label {at + 1}"
          on.click={if event.click_count < 2 { _ = @saved.change(it => it.labels.remove(at)) }}
        >
          <Icon name={icons.x}/>
        </button>
      </div>
    }
    <div><button on.click={add_label()}><Icon name={icons.plus}/>"Add a label"</button></div>
  </section>
}

action add_passages(file: File) {
  queue if running

  text =
    await Files.read_text(file) else return toasts.show("That isn't a text file.", kind: :error)
  @saved.change(it => it.text = "{it.text}\n{text}".trim())
}

view Passages(count: Int) {
  <uploads.DropZone on.files={for file in value { add_passages(file) }}>
    <section class="paper stack">
      <h2>"Passages"</h2>
      <textarea
        class="passages"
        aria-label="Passages"
        placeholder="Paste a sample of your text, with a passage on each line."
        value={@saved.value.text}
        on.input={@saved.change(it => it.text = copy value)}
      ></textarea>
      <div class="row spread">
        <uploads.FileButton
          accept=".txt,text/plain"
          on.files={for file in value { add_passages(file) }}
        >
          <Icon name={icons.upload}/>"Add from a text file"
        </uploads.FileButton>
        <small class="muted">"{count.with_noun("passage", "passages")}, one to a line"</small>
      </div>
    </section>
  </uploads.DropZone>
}
