#!/usr/bin/env python3
"""Double-clicks and double-taps moves and Skip ahead in Chromium, and checks that each acts once.

A page test can't choose the time between the two presses, or tap twice on one spot.
"""
import json
import sys
import time

from chromium import button, open_page

WINDOWS = [(360, 640), (390, 664), (844, 390), (1024, 768), (1366, 650), (1920, 1080)]
SWEEP = "Just sweep the yard today"
PIPE = ["The burst pipe", "Stage it at Larkspur"]

# Each is a save, the buttons that lead up to the double press, and the one that gets it.
PRESSES = [
    ({}, [], SWEEP),
    ({}, [SWEEP], "Skip ahead"),
    ({"avenue": "weathervane"}, [], SWEEP),
    ({"avenue": "weathervane"}, PIPE[:1], PIPE[1]),
    ({"avenue": "weathervane"}, PIPE, "Skip ahead"),
    # Nobody strikes that night, so the next morning comes at once.
    ({"avenue": "weathervane"}, PIPE + ["Skip ahead"], SWEEP),
]

# This lists the buttons whose handlers a click goes on to reach.
LISTEN = """window.pressed = []
for (const it of document.querySelectorAll("main, header")) {
  it.addEventListener("click", event => {
    const target = event.target.closest("button")
    if (target) pressed.push((target.ariaLabel ?? target.textContent).trim())
  }, true)
}"""


def click(tab, x, y, count):
    for kind in ["mousePressed", "mouseReleased"]:
        tab.call("Input.dispatchMouseEvent", type=kind, x=x, y=y, button="left", clickCount=count)


def tap(tab, x, y, _count):
    tab.call("Input.dispatchTouchEvent", type="touchStart", touchPoints=[{"x": x, "y": y}])
    tab.call("Input.dispatchTouchEvent", type="touchEnd", touchPoints=[])


def press_twice(tab, save, lead_up, label, press, gap):
    """Returns the labels of all that was pressed."""
    for _ in range(5):
        tab.open_save(json.dumps(save))
        for step in lead_up:
            tab.click(step)
        tab.evaluate(f"{button(label)}.scrollIntoView({{block: 'nearest'}}); {LISTEN}")
        box = tab.evaluate(f"{button(label)}.getBoundingClientRect().toJSON()")
        x, y = box["x"] + box["width"] / 2, box["y"] + box["height"] / 2
        start = time.monotonic()
        press(tab, x, y, 1)
        time.sleep(gap)
        press(tab, x, y, 2)

        # On a busy machine the presses may be too far apart to be a double one.
        if time.monotonic() - start < 0.5:
            time.sleep(0.05)
            return tab.evaluate("pressed")

    sys.exit("This machine is too busy to press twice in half a second.")


def main():
    failures = []
    with open_page() as tab:
        for i, (width, height) in enumerate(WINDOWS):
            for press in [click, tap]:
                tab.call("Emulation.setTouchEmulationEnabled", enabled=press is tap)
                tab.call(
                    "Emulation.setDeviceMetricsOverride",
                    width=width, height=height, deviceScaleFactor=1, mobile=press is tap,
                )
                for j, (save, lead_up, label) in enumerate(PRESSES):
                    gap = [0.02, 0.12][(i + j) % 2]
                    pressed = press_twice(tab, save, lead_up, label, press, gap)
                    if pressed != [label]:
                        failures.append(
                            f"At {width} by {height}, after {lead_up} in {save}, "
                            f"a double {press.__name__} pressed {pressed}."
                        )

    if failures:
        sys.exit("\n".join(failures))


main()
