#!/usr/bin/env -S python3 -B
"""Whatever one window has saved, no change in a window that hasn't yet heard of it may undo it.

The second window is kept busy while the first works, and makes its change before it has heard. So
this doesn't depend on the study's size, or on the machine's speed.
"""
import json, time
from collections import namedtuple
from concurrent.futures import ThreadPoolExecutor
from chromium import PATIENCE, Browser, choose_file, find, says
from studies import finished, span, study

PEOPLE = ["Ann", "Bo", "Cy"]


def trips(marked, title="Trips"):
    return study(title, people=PEOPLE, labels=["Person", "Place"],
                 passages=["Kim left Paris for Rome", "Ana left Oslo"], marked=marked)


# "Paris" and "Rome" are disputed, and a majority has each as a Place.
TRIPS = trips({(person, 0): [span(2, 3, label), span(4, 5, label)] for person, label in enumerate([1, 1, 0])})


# A busy window can't be clicked or typed in from outside, so each change is JavaScript for it to run.
def clicking(selector, text=""):
    return f"{find(selector, text)}.click()"


def typing(selector, text):
    return f"""(field => {{
        field.value = {json.dumps(text)}
        field.dispatchEvent(new Event('input', {{bubbles: true}}))
    }})({find(selector)})"""


def saved(window):
    """The studies in this window's copy of the storage, by their titles."""
    text = window.run("localStorage[Object.keys(localStorage).find(key => key.endsWith('/studies'))]")
    return {each["study"]["round"]["plan"]["title"]: each["study"] for each in json.loads(text)["entries"]}


def minutes(studies, part):
    return {key["word"]: value for key, value in studies["Trips"]["minutes"][part]}


def sheets(studies):
    return {tuple(key): value for key, value in studies["Trips"]["round"]["sheets"]}


# `route` is what's clicked to get ready, and `script` makes the change. Two changes that are `about`
# the same thing can't both stand.
Change = namedtuple("Change", "about route script is_made")

HOME = [("a", "Coding Agreement Meeting")]
DISPUTES = [("[role=tab]", "Disputes")]
WORDS = {"Ana": 0, "Oslo": 2, "Paris": 2, "Rome": 4}


def span_on(word, label):
    return span(WORDS[word], WORDS[word] + 1, label)


def ruling(word, choice, expected):
    return Change(f"the ruling on {word}", DISPUTES + [(".entry", word)], clicking(".choice", choice),
                  lambda studies: minutes(studies, "rulings").get(WORDS[word]) == expected)


def reopen(word):
    entry = (".entry", word)
    return Change(f"the ruling on {word}", DISPUTES + [entry, (".choice", "Place"), entry],
                  clicking("button", "Reopen"),
                  lambda studies: WORDS[word] not in minutes(studies, "rulings"))


def note(word, text):
    return Change(f"the note on {word}", DISPUTES + [(".entry", word)], typing("textarea", text),
                  lambda studies: minutes(studies, "notes").get(WORDS[word]) == text)


def general_note(text):
    return Change("the general note", [("[role=tab]", "Outcome")], typing("textarea", text),
                  lambda studies: studies["Trips"]["minutes"]["general_note"] == text)


def in_turn(person, word, script, is_made):
    name = PEOPLE[person]
    route = [("button", f"Take {name}"), ("dialog button", f"I'm {name}"), (".word", word)]
    return Change(f"{name}'s work", route, script,
                  lambda studies: (own := sheets(studies).get((person, 1))) and is_made(own))


def mark(person, word):
    return in_turn(person, word, clicking(".pen", "Person"),
                   lambda own: span_on(word, 0) in own["marks"]["spans"])


def finish(person):
    return in_turn(person, "Ana", clicking("button", "Finish passage"), lambda own: own["is_finished"])


def join(name):
    script = f"{typing('form input', name)}; queueMicrotask(() => {clicking('button', 'Join')})"
    return Change(f"{name}'s joining", [], script,
                  lambda studies: name in studies["Trips"]["round"]["plan"]["people"])


def collect(person):
    return Change(f"file {person}", [], choose_file(trips({(person, 1): [span(0, 1)]})),
                  lambda studies: sheets(studies).get((person, 1)) == finished([span(0, 1)]))


majority = Change("the majorities", DISPUTES + [("button", "by majority")],
                  clicking("dialog button", "Settle"),
                  lambda studies: len(minutes(studies, "rulings")) == 2)
open_meeting = Change("the meeting", [("button", "Open the meeting")],
                      clicking("dialog button", "Show the marks"),
                      lambda studies: studies["Trips"].get("minutes"))
add = Change("a new study", HOME, clicking("button", "See an example meeting"),
             lambda studies: "Names in the Portmarrow Gazette" in studies)
delete = Change("a spare study", HOME + [("button", "Delete Spare")], clicking("dialog button", "Delete"),
                lambda studies: "Spare" not in studies)


def wait_until(condition, complaint):
    deadline = time.monotonic() + PATIENCE
    while not condition():
        assert time.monotonic() < deadline, complaint
        time.sleep(0.02)


def get_ready(window, change):
    window.visit("/?study=2")
    for step in change.route:
        window.click(*step)


def wait_for_saves(window):
    is_saving = "navigator.locks.query().then(all => all.held.some(lock => lock.name == 'studies'))"
    wait_until(lambda: not window.run(is_saving), "a save never ended")


def make(window, change):
    window.run(change.script)
    wait_until(lambda: change.is_made(saved(window)), f"{change.about} wasn't saved")
    wait_for_saves(window)


def new_windows(count, is_meeting):
    windows = browser.windows(count)
    windows[0].open(trips({}, title="Spare"))
    windows[0].open(TRIPS)
    if is_meeting:
        get_ready(windows[0], open_meeting)
        make(windows[0], open_meeting)
    return windows


def undone_by(late, earlier, is_meeting):
    first, second = new_windows(2, is_meeting)
    get_ready(second, late)
    wait_for_saves(second)
    with second.busy(then=late.script):
        for change in earlier:
            get_ready(first, change)
            make(first, change)

        # The first window isn't there to put anything right.
        first.close()

    def has_refused():
        return second.run(says("Another window changed"))

    wait_until(lambda: has_refused() or late.is_made(saved(second)), f"{late.about} came to nothing")
    undone = [change.about for change in earlier if not change.is_made(saved(second))]
    if has_refused():
        assert any(change.about == late.about for change in earlier), f"{late.about} was refused"
        second.click(*late.route[-1])
        make(second, late)
    second.close()
    return [f"A change to {late.about} undid {about}." for about in undone]


def undone_by_typing_at_once():
    text = "Each of three windows has a note typed in it at the same time."
    changes = [note("Paris", text), note("Rome", text), general_note(text)]
    windows = new_windows(3, is_meeting=True)
    for window, change in zip(windows, changes):
        get_ready(window, change)
        window.click("textarea")
    with ThreadPoolExecutor() as pool:
        list(pool.map(lambda window: window.type(text, keys_a_second=50), windows))
    for window in windows:
        wait_for_saves(window)
    windows[0].visit("/")
    return [f"Typing at once undid some of {change.about}."
            for change in changes if not change.is_made(saved(windows[0]))]


with Browser() as browser:
    harms = []
    done = [mark(0, "Ana"), join("Dee"), collect(2)]
    for late in [mark(0, "Oslo"), finish(0), mark(1, "Oslo"), join("Eli"), collect(1), open_meeting]:
        harms += undone_by(late, done, is_meeting=False)

    done = [ruling("Paris", "Person", {"keep": span_on("Paris", 0)}), note("Paris", "One"), general_note("One")]
    for late in [ruling("Paris", "unmarked", "drop"), ruling("Rome", "unmarked", "drop"), reopen("Paris"),
                 note("Paris", "Two"), note("Rome", "Two"), general_note("Two"), majority, add, delete]:
        harms += undone_by(late, done, is_meeting=True)

    harms += undone_by_typing_at_once()
    assert not harms, "\n".join(harms)
