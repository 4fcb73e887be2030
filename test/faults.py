#!/usr/bin/env -S python3 -B
"""Whatever goes wrong, and in whatever order, a picture is either right or says why it's missing."""

import random
import time

from chromium import holding, open_site
from pictures import ACCELERATED, LOADING, RELOAD, become, is_alike, painted, pictures

DRAWINGS = ["/harbor.svg", "/parlor.svg", "/track.svg", "/wheel.svg"]


def watch(tab, right, seconds):
    """Looks at least once, and goes on looking for this long."""
    end = time.monotonic() + seconds
    while True:
        for index, (found, wanted) in enumerate(zip(pictures(tab), right, strict=True)):
            assert found in (LOADING, RELOAD) or is_alike(found, wanted), f"picture {index} is wrong, and says nothing"
        if time.monotonic() > end:
            return


def set_up(tab):
    tab.press("Set the dial to X")
    tab.press("Tired second")


draw = random.Random(1)
for flags in [[], ACCELERATED]:
    with open_site(*flags) as tab:
        set_up(tab)
        right = painted(tab)

        # The graphics restart while some drawings have come and some haven't.
        with holding(draw.choice(DRAWINGS[1:])):
            tab.go_to("/")
            set_up(tab)
            watch(tab, right, draw.random())
            tab.restart_graphics()
            watch(tab, right, draw.random())
        become(tab, right)

        # They restart with no network, and the settings change while they're away.
        tab.call("Network.setBlockedURLs", urls=["*"])
        tab.press("As new")
        tab.restart_graphics()
        tab.press("Tired second")
        watch(tab, right, 2)
        become(tab, right)

with open_site() as tab:
    right = painted(tab)

    # Canceling this event tells the browser not to bring that canvas back.
    lost = draw.randrange(len(right))
    tab.run(f"document.querySelectorAll('canvas')[{lost}].oncontextlost = event => event.preventDefault(); 0")
    tab.restart_graphics()
    watch(tab, right, 1)
    become(tab, [RELOAD if index == lost else each for index, each in enumerate(right)])

    for drawing in DRAWINGS:
        tab.call("Network.setBlockedURLs", urls=[f"*{drawing}"])
        tab.go_to("/")
        become(tab, [RELOAD] * len(right))

    # The words aren't on black either.
    backgrounds = tab.run("[...document.querySelectorAll('canvas, .missing')].map(each => getComputedStyle(each).backgroundColor)")
    assert all(sum(map(int, color[4:-1].split(","))) > 200 for color in backgrounds), backgrounds

    tab.call("Network.setBlockedURLs", urls=[])
    for kind in ["HTMLCanvasElement", "OffscreenCanvas"]:
        refusal = tab.call("Page.addScriptToEvaluateOnNewDocument", source=f"{kind}.prototype.getContext = () => null")
        tab.go_to("/")
        become(tab, [RELOAD] * len(right))
        tab.call("Page.removeScriptToEvaluateOnNewDocument", **refusal)
