#!/usr/bin/env -S python3 -B
"""A link opens its own camera, even in a tab that has had it open, and shows if it can't be copied."""

from chromium import open_site

LINK = "/?first=87&second=100&name=Zorki#tester"


def follow_link(tab):
    tab.go_to(LINK)
    tab.wait_for_pictures()


def slide(tab, label, position):
    """Also gives the page time to mark its address."""
    tab.set_input(f"#tester input[aria-label='{label}']", position)
    tab.pause(0.5)


def settings(tab):
    figures = tab.run("[...document.querySelectorAll('#tester .setting .figure')].map(each => each.textContent)")
    return [figure.split()[0] for figure in figures]


with open_site() as tab:
    follow_link(tab)
    for label, position, changed in [("First spring", 100, ["100%", "100%", "1,000"]), ("Delay", 6, ["87%", "100%", "2,000"])]:
        slide(tab, label, position)
        assert settings(tab) == changed, settings(tab)
        follow_link(tab)
        assert settings(tab) == ["87%", "100%", "1,000"], settings(tab)
        assert 0 <= tab.run("document.querySelector('#tester h2').getBoundingClientRect().y") < 200

    tab.run("navigator.clipboard.writeText = () => Promise.reject(new DOMException('', 'NotAllowedError')); 0")
    tab.press("Copy link")
    tab.wait_for("document.querySelector('.sharing .outcome').textContent")
    shown = tab.run("[...document.querySelectorAll('.sharing p')].map(each => each.textContent)")
    assert shown == ["This browser wouldn’t copy it, so copy it from here.", tab.origin + LINK], shown

    # The camera changes while the browser is still deciding.
    tab.run("navigator.clipboard.writeText = () => new Promise(done => allow = done); 0")
    tab.press("Copy link")
    tab.wait_for("window.allow")
    slide(tab, "Second spring", 90)
    tab.run("allow()")
    tab.pause(0.5)
    assert tab.run("document.querySelector('.sharing').textContent") == "Copy link"
