#!/usr/bin/env -S python3 -B
"""Wherever a passage's words are drawn, they run the way that most of its letters do.

Every other word is in the other script, so each word has to follow the last in the passage's own
direction. The whole screen is searched for them, whatever it is that quotes them.
"""
import json
from chromium import Browser, find

LATIN, HEBREW, ARABIC = "bcdfghjk", "אבגדהוזח", "بتثجحخسش"

# How many pairs of words are on one line, and those of them that are the wrong way round.
PAIRS = """((words, is_right_to_left) => {
    const walker = document.createTreeWalker(document.body, NodeFilter.SHOW_TEXT), drawn = []
    while (walker.nextNode()) {
        for (const match of walker.currentNode.data.matchAll(/\\p{L}+/gu)) {
            const range = new Range()
            range.setStart(walker.currentNode, match.index)
            range.setEnd(walker.currentNode, match.index + 1)
            const box = range.getBoundingClientRect(), parent = walker.currentNode.parentElement
            if (box.width > 0 && !parent.closest('.sr-only, [aria-live]:not(:has(button))')) {
                drawn.push({at: words.indexOf(match[0]), box, parent})
            }
        }
    }
    const pairs = drawn.slice(1).map((next, at) => [drawn[at], next]).filter(([one, next]) =>
        one.at >= 0 && next.at == one.at + 1 && Math.abs(one.box.bottom - next.box.bottom) < 8)
    const wrong = pairs.filter(([one, next]) => next.box.x < one.box.x != is_right_to_left)
    return [pairs.length, [...new Set(wrong.map(([one]) => one.parent.closest('[class]').classList[0]))]]
})"""


def words_of(scripts, lengths):
    def word(at):
        letters = scripts[at % 2]
        return letters[at // 8] + letters[at % 8] * (lengths[at % 2] - 1)
    return [word(at) for at in range(64)]


def study(words, start):
    """Ann has one long span where Bo has two. Any excerpt leaves out the passage's beginning."""
    def sheet(*edges):
        spans = [{"from": start + first, "to": start + end, "label": 0} for first, end in edges]
        return {"marks": {"spans": spans}, "is_finished": True}

    plan = {"title": "Mixed", "labels": [{"name": "Thing", "guideline": ""}],
            "people": ["Ann", "Bo"], "passages": [" ".join(words)]}
    sheets = [[[0, 0], sheet((0, 5))], [[1, 0], sheet((0, 3), (3, 6))]]
    return {"round": {"plan": plan, "sheets": sheets}, "minutes": None}


def scrambled(window, words, start, is_right_to_left):
    found = []

    def look(screen, ready):
        window.wait_for(ready)
        count, wrong = window.run(f"{PAIRS}({json.dumps(words)}, {json.dumps(is_right_to_left)})")
        assert count > 30, screen
        found.extend(f"{screen}: .{place}" for place in wrong)

    def press(*buttons):
        for button in buttons:
            window.click("button", button)

    def says(text):
        return f"document.body.textContent.includes({json.dumps(text)})"

    window.open(study(words, start))
    press("Take Ann", "I'm Ann")
    window.click(".word", words[start])
    look("A turn", says("Choose a label for"))
    press("End my turn", "Open the meeting", "Show the marks", "Marks")
    look("Marks", find(".lanes"))
    press("Disputes")
    window.click(".choice", "Ann")
    window.click("textarea")
    window.type("x", keys_a_second=100)
    look("A dispute", says("Reopen"))
    press("Next dispute")
    look("A blocked dispute", says("its own place in the queue"))
    press("Mark it another way")
    window.click(".pen")
    window.click(".word", words[0])
    window.click(".pen")
    look("Mark it another way", says("Include at least one word"))
    press("Cancel", "Outcome")
    look("Outcome", find(".note"))
    return found


with Browser() as browser:
    window, = browser.windows(1)
    found = []
    for scripts, lengths, is_right_to_left in [
        ((LATIN, HEBREW), (3, 4), True),
        ((ARABIC, LATIN), (4, 3), True),
        ((HEBREW, LATIN), (3, 4), False),
        ((ARABIC, LATIN), (3, 3), False),
    ]:
        for start in [30, 31]:
            found += scrambled(window, words_of(scripts, lengths), start, is_right_to_left)
    assert not found, "\n".join(sorted(set(found)))
