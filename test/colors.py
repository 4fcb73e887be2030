#!/usr/bin/env -S python3 -B
"""The colors that carry a meaning: which curtain is which, a flash's verdict, and the dark room."""

import re

from chromium import open_site


def styles(tab, selector, name):
    found = tab.run(f"[...document.querySelectorAll(`{selector}`)].map(each => getComputedStyle(each)['{name}'])")
    assert found, f"nothing matches {selector}"
    return found


def expect_hue(tab, selector, name, is_right):
    for color in styles(tab, selector, name):
        red, green, blue = map(int, re.fullmatch(r"rgb\((\d+), (\d+), (\d+)\)", color).groups())
        assert is_right(red, green, blue), f"{selector} has the wrong {name}, {color}"


def is_teal(red, green, blue):
    return min(green, blue) > red + 30


def is_orange(red, green, blue):
    return red > green + 30 and green > blue


def is_green(red, green, blue):
    return green > max(red, blue) + 30


def is_red(red, green, blue):
    return red > max(green, blue) + 30


with open_site() as tab:
    for scheme in ["light", "dark"]:
        tab.call("Emulation.setEmulatedMedia", features=[{"name": "prefers-color-scheme", "value": scheme}])
        tab.run("document.getAnimations().forEach(each => each.finish())")
        for curtain, is_right in [(".first", is_teal), (".second", is_orange)]:
            for selector, name in [
                (f".curtain{curtain} .cloth", "fill"),
                (f".curtain{curtain} .lath", "fill"),
                (f".spring{curtain} path", "stroke"),
                (f".chart {curtain}", "stroke"),
                (f".reading {curtain}", "color"),
                (f".prose {curtain}", "color"),
                (f".guesses {curtain}", "color"),
                (f".entries {curtain}", "color"),
                (f".condition {curtain}", "color"),
            ]:
                expect_hue(tab, selector, name, is_right)

    # No light shows through a curtain, and little is seen of the parlor before the flash.
    assert set(styles(tab, ".cloth", "fill-opacity")) == {"1"}
    assert float(styles(tab, ".gloom", "fill-opacity")[0]) >= 0.7
    expect_hue(tab, ".gloom", "fill", lambda *levels: max(levels) < 20)

    tab.press("1/125, Not safe")
    expect_hue(tab, "#flash .finding b", "color", is_red)
    tab.press("1/60, Safe")
    expect_hue(tab, "#flash .finding b", "color", is_green)
    expect_hue(tab, ".safe-window", "fill", is_green)

    # The bench is at 1/1000, and only that row of the report is marked.
    chosen, *others = styles(tab, ".report tbody tr", "background-color")
    assert len(set(others)) == 1 and chosen not in others, (chosen, others)

    # A factory camera is safe with flash at the last two speeds, and passes at all of them.
    expect_hue(tab, ".report tr:nth-child(-n + 4) td:last-child b", "color", is_red)
    expect_hue(tab, ".report tr:nth-child(n + 5) td:last-child b", "color", is_green)
    daylight = ".report tr:first-child td:nth-last-child(2) b"
    expect_hue(tab, daylight, "color", is_green)
    tab.set_input(".entries input", "10")
    expect_hue(tab, daylight, "color", is_red)
