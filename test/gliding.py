#!/usr/bin/env -S python3 -B
"""A finger that only stops the page from gliding isn't a tap. A page test's swipes never glide."""

import time

from chromium import open_site


def touch(tab, kind, *points, **more):
    tab.call("Input.dispatchTouchEvent", type=kind, touchPoints=[{"x": x, "y": y} for x, y in points], **more)


def flick(tab):
    start = time.time()
    touch(tab, "touchStart", (195, 700), timestamp=start)
    for step in range(1, 6):
        touch(tab, "touchMove", (195, 700 - 60 * step), timestamp=start + 0.01 * step)
    touch(tab, "touchEnd", timestamp=start + 0.05)
    time.sleep(0.1)


def clock_after_touch(tab):
    touch(tab, "touchStart", (195, 100))
    touch(tab, "touchEnd")
    tab.pause(0.5)
    return tab.run("document.querySelector('#slit .clock').textContent")


def clock_after_stopping_a_glide(tab):
    """On a busy machine the glide may be over too soon. The browser then sends a click, and this tries again."""
    for _ in range(5):
        tab.set_input("#slit .time", 10_000)
        tab.run("""
          scrollTo({ top: 0, behavior: 'instant' });
          was_clicked = false;
          onclick = () => { was_clicked = true };
          0
        """)
        flick(tab)
        clock = clock_after_touch(tab)
        if not tab.run("was_clicked"):
            return clock
    raise AssertionError("the page never glided")


for control in [".time", ".chart"]:
    with open_site() as tab:
        tab.call("Emulation.setDeviceMetricsOverride", width=390, height=800, deviceScaleFactor=1, mobile=True)
        tab.call("Emulation.setTouchEmulationEnabled", enabled=True)

        # The control is pinned under the finger, wherever the page has got to.
        tab.run(f"""
          document.querySelector('#slit {control}').style =
            'position: fixed; z-index: 1; inset: 80px 0 auto; height: 40px; margin: 0'
        """)
        tab.pause(0.5)
        assert clock_after_stopping_a_glide(tab) == "10,000\xa0µs", control
        assert clock_after_touch(tab) == "8,000\xa0µs", control
