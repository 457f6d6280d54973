import ./helpers { finished, small_plan, span }
import ./study { Study }

// The second passage has only one reader, and the miss is left unsettled.
fn held() -> (Round, Minutes) {
  var meeting = Study(Plan { ..small_plan(), passages: ["🐐 and “Zoë Day”, too", "Alone"] })
  meeting.set_sheet(0, 0, finished([span(2, 4), span(4, 5)]))
  meeting.set_sheet(1, 0, finished([span(2, 4, 1)]))
  meeting.set_sheet(0, 1, finished([span(0, 1)]))
  meeting.open_meeting()
  clash = meeting.round.items()[0].id
  meeting.settle(clash, :keep(span(2, 4, 1)))
  meeting.set_note(clash, " Names are green.\nAlways. ")
  meeting.set_note(none, "Meet again.")
  (meeting.round, meeting.minutes else panic("the meeting is open"))
}

test "the agreed labels count characters, and own up to what's unsettled" {
  (round, minutes) = held()
  expect agreed_lines(round, minutes).lines() == [
    `{"passage":1,"text":"🐐 and “Zoë Day”, too","spans":[{"start":7,"end":14,"text":"Zoë Day","label":"Green"}],"unsettled":1}`,
  ]
}

test "the minutes have the scores, the notes and every ruling" {
  (round, minutes) = held()
  expect minutes_text(round, minutes).trim() == """
    # Letters

    Marked by Ana, Ben, Cy.

    ## Agreement (Krippendorff's alpha, by word)

    - Overall: 0.13 (Needs work)
    - Red: -0.29 (Needs work)
    - Green: -0.13 (Needs work)
    - Blue: n/a (Nothing to go on)
    - Ben’s comparison leaves out 1 unfinished passage.
    - Cy’s comparison leaves out 2 unfinished passages.

    ## Notes for the guidelines

    - Red / Green: Names are green.
      Always. (“Zoë Day” is marked Green in passage 1.)
    - Meet again.

    ## Boundary quibbles

    None.

    ## Label clashes

    - “Zoë Day” is marked Green in passage 1.

    ## Outright misses

    - “too” isn't settled in passage 1.

    ## Full agreements

    None.
    """
}
