#!/usr/bin/env -S python3 -B
"""Wherever a passage's words are drawn, they run the way that most of its letters do.

Every other word is in the other script, so each word has to follow the last in the passage's own
direction. The whole screen is searched for them, whatever it is that quotes them.
"""
import json
from chromium import Browser, find, says
from studies import span, study

LATIN, HEBREW, ARABIC = "bcdfghjk", "אבגדהוזח", "بتثجحخسش"

# How many pairs of words are on one line, and those of them that are the wrong way round.
PAIRS = """((words, is_right_to_left) => {
    const walker = document.createTreeWalker(document.body, NodeFilter.SHOW_TEXT), drawn = []
    while (walker.nextNode()) {
        for (const match of walker.currentNode.data.matchAll(/\\p{L}+/gu)) {
            const range = new Range()
            range.setStart(walker.currentNode, match.index)
            range.setEnd(walker.currentNode, match.index + 1)
            const box = range.getBoundingClientRect(), parent = walker.currentNode.parentElement
            if (box.width > 0 && !parent.closest('.sr-only, [aria-live]:not(:has(button))')) {
                drawn.push({at: words.indexOf(match[0]), box, parent})
            }
        }
    }
    const pairs = drawn.slice(1).map((next, at) => [drawn[at], next]).filter(([one, next]) =>
        one.at >= 0 && next.at == one.at + 1 && Math.abs(one.box.bottom - next.box.bottom) < 8)
    const wrong = pairs.filter(([one, next]) => next.box.x < one.box.x != is_right_to_left)
    return [pairs.length, [...new Set(wrong.map(([one]) => one.parent.closest('[class]').classList[0]))]]
})"""


def words_of(scripts, lengths):
    def word(at):
        letters = scripts[at % 2]
        return letters[at // 8] + letters[at % 8] * (lengths[at % 2] - 1)
    return [word(at) for at in range(64)]


def mixed_study(words, start):
    """Ann has one long span where Bo has two. Any excerpt leaves out the passage's beginning."""
    anns, bos = [span(start, start + 5)], [span(start, start + 3), span(start + 3, start + 6)]
    return study("Mixed", people=["Ann", "Bo"], labels=["Thing"], passages=[" ".join(words)],
                 marked={(0, 0): anns, (1, 0): bos})


def scrambled(window, words, start, is_right_to_left):
    found = []

    def look(screen, ready):
        window.wait_for(ready)
        count, wrong = window.run(f"{PAIRS}({json.dumps(words)}, {json.dumps(is_right_to_left)})")
        assert count > 30, screen
        found.extend(f"{screen}: .{place}" for place in wrong)

    window.open(mixed_study(words, start))
    window.press("Take Ann", "I'm Ann")
    window.click(".word", words[start])
    look("A turn", says("Choose a label for"))
    window.press("End my turn")
    window.start_meeting()
    window.press("Marks")
    look("Marks", find(".lanes"))
    window.press("Disputes")
    window.click(".choice", "Ann")
    window.click("textarea")
    window.type("x", keys_a_second=100)
    look("A dispute", says("Reopen"))
    window.press("Next dispute")
    look("A blocked dispute", says("its own place in the queue"))
    window.press("Mark it another way")
    window.click(".pen")
    window.click(".word", words[0])
    window.click(".pen")
    look("Mark it another way", says("Include at least one word"))
    window.press("Cancel", "Outcome")
    look("Outcome", find(".note"))
    return found


with Browser() as browser:
    window, = browser.windows(1)
    found = []
    for scripts, lengths, is_right_to_left in [
        ((LATIN, HEBREW), (3, 4), True),
        ((ARABIC, LATIN), (4, 3), True),
        ((HEBREW, LATIN), (3, 4), False),
        ((ARABIC, LATIN), (3, 3), False),
    ]:
        for start in [30, 31]:
            found += scrambled(window, words_of(scripts, lengths), start, is_right_to_left)
    assert not found, "\n".join(sorted(set(found)))
