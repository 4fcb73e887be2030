#!/usr/bin/env -S python3 -B
"""A pen's tap sets a slider, and one that strays off it leaves the keys working. A page test has no pen."""

from chromium import open_site


def stroke(tab, down):
    """Lands halfway across the first time slider, and lifts this many pixels lower."""
    x, y = tab.run("""
      box = document.querySelector('#slit .time').getBoundingClientRect();
      [box.x + box.width / 2, box.y + box.height / 2]
    """)
    for kind, at in [("mousePressed", y), ("mouseMoved", y + down), ("mouseReleased", y + down)]:
        tab.call("Input.dispatchMouseEvent", type=kind, x=x, y=at, button="left", pointerType="pen")


def clock(tab):
    return tab.run("document.querySelector('#slit .clock').textContent")


with open_site() as tab:
    stroke(tab, down=80)
    assert clock(tab) == "10,000\xa0µs", clock(tab)
    tab.press_key("End", 35)
    assert clock(tab) == "16,000\xa0µs", clock(tab)
    stroke(tab, down=0)
    assert clock(tab) == "8,000\xa0µs", clock(tab)
