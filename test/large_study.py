"""A study so large that one window falls behind what's typed in another, and the steps taken in it."""
import json
from chromium import find
from studies import span, study

NOTE = "Count the first three words as one span, and give it B whenever it opens a new thought"
assert len(NOTE) == 86


def large_study(passage_count, word_count):
    """Five people mark three words in twenty as A, but the fifth gives every fourth span B."""
    def spans(person):
        return [span(at, at + 3, int(person == 4 and at % 80 == 0)) for at in range(0, word_count, 20)]

    return study(
        "Large", people=["Ann", "Bo", "Cy", "Dee", "Eli"], labels=["A", "B"],
        passages=[" ".join(f"word{at}" for at in range(word_count))] * passage_count,
        marked={(person, at): spans(person) for person in range(5) for at in range(passage_count)})


def two_at_the_disputes(browser, large):
    first, second = browser.windows(2)
    first.open(large)
    first.start_meeting()
    first.click("[role=tab]", "Disputes")
    second.visit("/?study=1")
    second.click("[role=tab]", "Disputes")
    return first, second


def type_note(window):
    window.click("textarea")
    window.type(NOTE, keys_a_second=7)
    window.wait_for(f"{find('textarea')}.value == {json.dumps(NOTE)}")


def chosen(label):
    return find(".choice[aria-pressed=true] .label-chip", label)


def show_dispute(window, at):
    words = f"word{at * 80} word{at * 80 + 1} "
    window.click(".entry", words)
    window.wait_for(find(".choice", words))


def in_both_and_after_a_reload(windows, settled):
    for window in windows:
        window.wait_for(find("header label", settled))
        yield window
    windows[0].visit("/?study=1")
    windows[0].click("[role=tab]", "Disputes")
    windows[0].wait_for(find("header label", settled))
    yield windows[0]
    for window in windows:
        window.close()
