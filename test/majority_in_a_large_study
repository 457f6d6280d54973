#!/usr/bin/env -S python3 -B
"""Settling by majority mustn't undo the note and the ruling that another window has just saved."""
import time
from chromium import Browser, find, says
from large_study import (NOTE, chosen, in_both_and_after_a_reload, large_study, show_dispute,
                         two_at_the_disputes, type_note)

with Browser() as browser:
    first, second = two_at_the_disputes(browser, large_study(1, 10_000))
    second.press("Settle by majority")
    settle = second.place_of("dialog button", "Settle")
    type_note(first)
    first.click(".choice .label-chip", "B")
    first.wait_for(chosen("B"))
    time.sleep(1)
    second.click_at(settle)
    second.wait_for(says("still open"))
    report = second.run("document.body.textContent.match(/Settled \\d+ .*? still open/)[0]")
    assert report == "Settled 124 disputes by majority. 0 are still open", report
    for window in in_both_and_after_a_reload([first, second], "125 of 125"):
        show_dispute(window, 0)
        assert window.run(f"!!{chosen('B')}")
        assert (note := window.run(f"{find('textarea')}.value")) == NOTE, note
