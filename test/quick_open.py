#!/usr/bin/env python3
"""Opens a save with seven sweeps on every street and avenue, and checks that it takes under a second.

So must Streets. Neither has time to draw every street, to see whether its week ends in peace.
"""
import json
import sys
import time

from chromium import open_page

AVENUES = """conjurer umbrella windmill playhouse weathervane barometer puddle kite bandstand chimney
thunder rainbow""".split()
WEEK = {"deeds": [None] * 7}
SAVE = {
    "street": 100,
    "visits": [[number, WEEK] for number in range(1, 101)],
    "avenue_visits": [[avenue, WEEK] for avenue in AVENUES],
}
SHOWN = "[...document.querySelectorAll('.warning, .tally, .avenues > p')].map(it => it.textContent)"
TALLIES = ["0 of 100 streets at peace, 0 with a star.", "0 of 12 avenues at peace, 0 with a star."]


def main():
    opening, listing = [], []
    with open_page() as tab:
        # The other scripts run beside this one, so it takes the best of three.
        for _ in range(3):
            tab.open_save(json.dumps(SAVE))
            opening.append(tab.evaluate("performance.now()") / 1000)
            start = time.monotonic()
            tab.click("Streets")
            tab.wait_for("document.querySelector('.tally')?.offsetHeight", "Streets didn't open.")
            listing.append(time.monotonic() - start)
            if tab.evaluate(SHOWN) != TALLIES:
                sys.exit(f"The page says {tab.evaluate(SHOWN)}.")

    print(f"The page opened in {min(opening):.2f} s, and Streets in {min(listing):.2f} s.")
    if max(min(opening), min(listing)) >= 1:
        sys.exit("That's too slow.")


main()
