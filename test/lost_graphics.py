#!/usr/bin/env -S python3 -B
"""When the browser restarts its graphics or withholds a canvas, a picture is right or says why it's missing."""

import random

from chromium import holding, open_site
from pictures import DRAWINGS, LOADING, RELOAD, become, painted, watch

ACCELERATED = [
    "--enable-gpu",
    "--enable-gpu-rasterization",
    "--ignore-gpu-blocklist",
    "--use-angle=swiftshader",
    "--enable-unsafe-swiftshader",
]

draw = random.Random(1)


def words_and_fields(tab):
    return tab.run("[document.body.innerText, ...[...document.querySelectorAll('input')].map(each => each.value)]")


def restart_loses_nothing(tab):
    tab.set_input(".entries input", "10")
    tab.press("The first curtain")
    tab.press("Set the dial to X")
    before, said = painted(tab), words_and_fields(tab)
    assert "the flash lit 96 of 96 strips" in said[0] and "10" in said

    tab.restart_graphics()
    become(tab, before)
    assert words_and_fields(tab) == said
    tab.press("Next frame")
    assert len(painted(tab)) == 31


def set_up(tab):
    tab.press("Set the dial to X")
    tab.press("Tired second")


def restart_needs_no_network(tab):
    set_up(tab)
    right = painted(tab)

    # The graphics restart while some drawings have come and some haven't.
    with holding(draw.choice(DRAWINGS[1:])):
        tab.go_to("/")
        set_up(tab)
        watch(tab, right, [LOADING, RELOAD], draw.random())
        tab.restart_graphics()
        watch(tab, right, [LOADING, RELOAD], draw.random())
    become(tab, right)

    # They restart with no network, and the settings change while they're away.
    tab.call("Network.setBlockedURLs", urls=["*"])
    tab.press("As new")
    tab.restart_graphics()
    tab.press("Tired second")
    watch(tab, right, [LOADING, RELOAD], 2)
    become(tab, right)


def missing_canvas_asks_for_a_reload(tab):
    right = painted(tab)

    # Canceling this event tells the browser not to bring that canvas back.
    lost = draw.randrange(len(right))
    tab.run(f"document.querySelectorAll('canvas')[{lost}].oncontextlost = event => event.preventDefault(); 0")
    tab.restart_graphics()
    watch(tab, right, [LOADING, RELOAD], 1)
    become(tab, [RELOAD if index == lost else each for index, each in enumerate(right)])

    for kind in ["HTMLCanvasElement", "OffscreenCanvas"]:
        refusal = tab.call("Page.addScriptToEvaluateOnNewDocument", source=f"{kind}.prototype.getContext = () => null")
        tab.go_to("/")
        become(tab, [RELOAD] * len(right))
        tab.call("Page.removeScriptToEvaluateOnNewDocument", **refusal)


# Each check has a browser of its own, since one that keeps crashing stops accelerating its drawing.
for check, flags in [
    (restart_loses_nothing, []),
    (restart_loses_nothing, ACCELERATED),
    (restart_needs_no_network, []),
    (restart_needs_no_network, ACCELERATED),
    (missing_canvas_asks_for_a_reload, []),
]:
    with open_site(*flags) as tab:
        check(tab)
