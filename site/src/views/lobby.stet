// The screen between turns. It shows how far each person has got, and never what they marked.
import avatar { Avatar }
import icons { Icon }
import unicode
import widgets/dialog
import ../rules/report
import ../rules/round { Plan, Round }
import ../shelf

pub view Lobby(round: Round, children: view(), on.turn: Size) {
  // A slip of the finger mustn't show someone else's marks.
  action start_turn(person: Size) {
    skip if running

    name = round.plan.people[person]
    if round.has_begun(person) {
      detail = "This shows {name}’s marks, which nobody else should see yet."
      if not await dialog.confirm("Are you {name}?", detail, accept: "I'm {name}") { return }
    }

    await on.turn(person)
  }

  <main class="screen lobby">
    <hgroup>
      <h1>{round.plan.title}</h1>
      <p class="muted">
        "Pass this device around. Everyone's marks stay hidden until the meeting."
      </p>
    </hgroup>
    <section class="paper stack">
      <h2>"Whose turn is it?"</h2>
      <ul class="people">
        for person, name in round.plan.people key person {
          done = round.finished_count(person)
          total = round.plan.passages.size
          <li>
            <Avatar name={name}/>
            <div class="person">
              <strong>{name}</strong>
              <small class="muted">"{done} of {total} finished"</small>
            </div>
            <progress aria-label="{name}’s progress" value={done} max={total}></progress>
            <button aria-label="Take {name}’s turn" on.click={start_turn(person)}>
              if done == total {
                "Review"
              } else if round.has_begun(person) {
                "Continue"
              } else {
                "Start"
              }
            </button>
          </li>
        }
      </ul>
      <JoinForm plan={round.plan}/>
    </section>
    children()
    <MeetingDoor round={round}/>
  </main>
}

view JoinForm(plan: Plan) {
  var name = ""
  live key = unicode.name_key(@name)
  live is_taken = plan.has_person(@name)

  fn join() {
    shelf.add_person(unicode.trim(@name))
    @name = ""
  }

  <form class="row" on.submit={join()}>
    <input
      aria-label="Another person's name"
      placeholder="Not listed? Add your name"
      value={edit @name}
    />
    <button disabled={@key.is_empty() or @is_taken}><Icon name={icons.user_plus}/>"Join"</button>
    if @is_taken {
      <small class="danger" role="alert">"Someone already has that name."</small>
    }
  </form>
}

view MeetingDoor(round: Round) {
  live ready = round.compared(round.everyone()).size

  action open_meeting() {
    skip if running

    warning = "Everyone's marks will be shown, and nobody can mark any more."
    detail = ([warning] + report.left_out(round)).join(" ")
    if await dialog.confirm("Open the meeting?", detail, accept: "Show the marks") {
      await shelf.open_meeting()
    }
  }

  <section class="paper row">
    <div>
      <h2>"Ready to talk?"</h2>
      <p class="muted" id="readiness">
        if @ready == 0 {
          "Two people have to finish the same passage first."
        } else {
          "{@ready} of {round.plan.passages.size.with_noun("passage", "passages")} can be compared."
        }
      </p>
    </div>
    <button class="primary end" disabled={@ready == 0} on.click={open_meeting()}>
      <Icon name={icons.eye}/>"Open the meeting"
    </button>
  </section>
}
