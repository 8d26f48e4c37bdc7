#!/usr/bin/env python3
"""Asks the cat on every avenue, in Chromium, and checks that it answers within a second.

It searches longest early in the week, so it's asked on Monday and after each of Monday's moves.
A page test can't time it, since its clock is simulated.
"""
import sys

from chromium import FIND_BUTTON, open_page

# This gives the time in milliseconds of each answer on one avenue.
TIME_AVENUE = """async (avenue, named) => {
  const all = selector => [...document.querySelectorAll(selector)]
  const press = async it => { it.click(); await new Promise(done => setTimeout(done)) }
  const times = []
  const ask = async () => {
    const start = performance.now()
    await press(named("Ask the cat"))
    if (all(".hint h2").length != 1) throw Error("the cat said nothing")
    times.push(performance.now() - start)
    await press(named("Thanks, cat"))
  }

  await press(named("Streets"))
  await press(all(".avenues button")[avenue])
  await ask()
  for (const card of all(".deed").keys()) {
    for (const way of [0, 1]) {
      await press(all(".deed")[card])
      if (all(".way button")[way].disabled) { await press(all(".deed")[card]); continue }
      await press(all(".way button")[way])
      await ask()
      await press(named("Undo"))
    }
  }

  await press(named("Just sweep the yard today"))
  await ask()
  return times
}"""


def main():
    with open_page() as tab:
        tab.wait_for("!!document.querySelector('.deed')", "The page didn't open.")
        for avenue in range(12):
            times = tab.evaluate(f"({TIME_AVENUE})({avenue}, {FIND_BUTTON})")
            print(f"Avenue {avenue + 1}: {len(times)} answers, in at most {max(times):.0f} ms")
            if max(times) >= 1000:
                sys.exit("That's too slow.")


main()
