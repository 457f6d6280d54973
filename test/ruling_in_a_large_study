#!/usr/bin/env -S python3 -B
"""A ruling mustn't cut short the note that another window has just saved."""
import time
from chromium import Browser, find
from large_study import (NOTE, chosen, in_both_and_after_a_reload, large_study, show_dispute,
                         two_at_the_disputes, type_note)

with Browser() as browser:
    first, second = two_at_the_disputes(browser, large_study(12, 3_000))
    show_dispute(second, 1)
    choice = second.place_of(".choice .label-chip", "A")
    type_note(first)
    time.sleep(1)
    second.click_at(choice)
    for window in in_both_and_after_a_reload([first, second], "1 of 456"):
        show_dispute(window, 0)
        assert (note := window.run(f"{find('textarea')}.value")) == NOTE, note
        show_dispute(window, 1)
        assert window.run(f"!!{chosen('A')}")
