#!/usr/bin/env python3
"""Plays a little in Chromium, kills it, and checks that the game is there when it starts again.

A page test can't do this, since only a real browser puts off writing its storage to disk.
"""
import time

from chromium import button, new_browser

STREET = "Mangle Row: Still feuding"
NOTE = "Quince: food is worth 5"


def expect_game(tab, complaint):
    tab.wait_for(f"{button(NOTE)}?.ariaPressed == 'true' && !{button('Undo')}.disabled", complaint)


def main():
    with new_browser() as start:
        with start() as tab:
            for label in ["Streets", STREET, NOTE, "Just sweep the yard today"]:
                tab.click(label)
            expect_game(tab, "The note and the day weren't taken.")

            # Chromium keeps localStorage in memory for at least five seconds.
            time.sleep(3)

        with start() as tab:
            expect_game(tab, "The street, the note or the day was lost when the browser was killed.")


main()
