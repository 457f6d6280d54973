#!/usr/bin/env -S python3 -B
"""Wherever highlights are drawn, at any width, a name is on the line of its highlight's first word.

A page test sees only an element's box, and so can't tell where a highlight's first letter is.
"""
from chromium import Browser, find, says
from studies import span, study

# A name may be lifted on its pole, whose foot is then on the line. It has to cover no words.
STRAYS = """new Promise(drawn => requestAnimationFrame(() => setTimeout(drawn))).then(() =>
    [...document.querySelectorAll('.marked')].flatMap(passage => {
        const lettersIn = element => {
            const walker = document.createTreeWalker(element, NodeFilter.SHOW_TEXT), boxes = []
            while (walker.nextNode()) {
                const range = new Range()
                range.selectNodeContents(walker.currentNode)
                boxes.push(...[...range.getClientRects()].filter(box => box.width > 0))
            }
            return boxes
        }
        const all = lettersIn(passage)
        return [...passage.querySelectorAll('mark')].filter(mark => {
            const name = mark.querySelector('.flag').getBoundingClientRect()
            const pole = mark.querySelector('.pole').getBoundingClientRect()
            return Math.abs(pole.bottom - lettersIn(mark)[0].top) > 3
                || Math.abs(name.bottom - pole.top) > 1
                || all.some(box => name.left < box.right && box.left < name.right
                    && name.top + 3 < box.bottom && box.top + 3 < name.bottom)
        }).map(mark => mark.textContent)
    }))"""

# What can come before a highlight's first word: a space, several, a bracket, a quote, a hyphen, an
# apostrophe, a change of direction, or nothing. One word is longer than a phone's line.
PASSAGES = [
    ("Kim Lee, of Stoke-on-Trent (in “Staffs”), left l'Italie   on 2027-01-08 with £5 — and Ana's "
     + "Llanfairpwllgwyngyllgogerychwyrndrobwllllantysiliogogogoch map/guide. ", 23),
    ("רוב הימים אני (New York) עייף מכל זה, בשנים 1990-1995 של “Stoke-on-Trent” ממש כך. ", 17),
    ("他在北京住了很久，「上海」也去过。 ", 13),
]


def all_marked(passage, word_count, length):
    """Ann and Bo have every word in a span of this length, but Bo has left out the first."""
    spans = [span(at, at + length, at // length % 2) for at in range(0, 3 * word_count - length, length)]
    return study(
        "Names", people=["Ann", "Bo"], labels=["Time", "Physical environment"], passages=[passage * 3],
        marked={(0, 0): spans, (1, 0): spans[1:]}, splitting="elisions")


def strays(window, screen, step):
    window.wait_for(find("mark"))
    found = []
    for width in range(320, 1441, step):
        window.resize(width)
        found += [f"{screen} at {width}: {words}" for words in window.run(STRAYS)]
    return found


with Browser() as browser:
    window, = browser.windows(1)
    window.press("See an example meeting")
    window.click("[role=tab]", "Disputes")
    window.press("Settle by majority")
    window.click("dialog button", "Settle")
    window.wait_for(says("still open"))
    window.click("[role=tab]", "Outcome")
    found = strays(window, "The example", step=5)

    for passage, word_count in PASSAGES:
        for length in [1, 3]:
            window.open(all_marked(passage, word_count, length))
            window.press("Take Ann")
            window.click("dialog button", "I'm Ann")
            found += strays(window, "A turn", step=53)
            window.press("End my turn")
            window.start_meeting()
            window.press("Outcome")
            found += strays(window, "Outcome", step=53)
            window.press("Disputes", "Mark it another way")
            found += strays(window, "Mark it another way", step=53)

    assert not found, "\n".join(found)
