#!/usr/bin/env -S python3 -B
"""When a drawing is slow to download, or never comes, a picture is right or says why it's missing."""

from chromium import holding, open_site
from pictures import DRAWINGS, LOADING, RELOAD, become, painted, watch

with open_site() as tab:
    right = painted(tab)
    assert len(right) == 31

    # This is for longer than a lost canvas is waited for, since a download has no limit.
    with holding("/wheel.svg"):
        tab.go_to("/")
        watch(tab, right, [LOADING], 6)
    become(tab, right)
    assert LOADING not in tab.run("document.body.innerText")

    for drawing in DRAWINGS:
        tab.call("Network.setBlockedURLs", urls=[f"*{drawing}"])
        tab.go_to("/")
        become(tab, [RELOAD] * len(right))

    # The words aren't on black either.
    backgrounds = tab.run("[...document.querySelectorAll('canvas, .missing')].map(each => getComputedStyle(each).backgroundColor)")
    assert all(sum(map(int, color[4:-1].split(","))) > 200 for color in backgrounds), backgrounds
