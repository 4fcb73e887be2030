#!/usr/bin/env -S python3 -B
"""No picture is black after the browser restarts its graphics, or while a drawing downloads."""

import time

from chromium import holding, open_site
from pictures import ACCELERATED, LOADING, become, is_alike, painted, pictures


def words_and_fields(tab):
    return tab.run("[document.body.innerText, ...[...document.querySelectorAll('input')].map(each => each.value)]")


for flags in [[], ACCELERATED]:
    with open_site(*flags) as tab:
        tab.set_input(".entries input", "10")
        tab.press("The first curtain")
        tab.press("Set the dial to X")
        before, said = painted(tab), words_and_fields(tab)
        assert "the flash lit 96 of 96 strips" in said[0] and "10" in said

        tab.restart_graphics()
        become(tab, before)
        assert words_and_fields(tab) == said
        tab.press("Next frame")
        assert len(painted(tab)) == 31

with open_site() as tab:
    right = painted(tab)
    with holding("/wheel.svg"):
        tab.go_to("/")
        for _ in range(5):
            found = pictures(tab)
            assert len(found) == 31
            assert all(each == LOADING or is_alike(each, wanted) for each, wanted in zip(found, right))
            time.sleep(1)
    become(tab, right)
    assert LOADING not in words_and_fields(tab)[0]
