#!/usr/bin/env -S python3 -B
"""A link opens its own camera, even in a tab that has had it open, and shows if it can't be copied."""

from chromium import open_site


def go_to(tab, address):
    """Does as pasting an address does. A browser may then move to its fragment, and load nothing."""
    if "loaderId" in tab.call("Page.navigate", url=address, transitionType="typed"):
        while tab.receive().get("method") != "Page.loadEventFired":
            pass
    tab.wait_for("document.querySelector('#tester .report')")


def slide(tab, label, position):
    tab.run(f"""
      slider = document.querySelector(`#tester input[aria-label='{label}']`);
      slider.value = {position};
      slider.dispatchEvent(new Event('input', {{ bubbles: true }}));
      new Promise(done => setTimeout(done, 500))
    """)


def settings(tab):
    figures = tab.run("[...document.querySelectorAll('#tester .setting .figure')].map(each => each.textContent)")
    return [figure.split()[0] for figure in figures]


with open_site() as tab:
    link = tab.run("location.origin") + "/?first=87&second=100&name=Zorki#tester"
    go_to(tab, link)
    for label, position, changed in [("First spring", 100, ["100%", "100%", "1,000"]), ("Delay", 6, ["87%", "100%", "2,000"])]:
        slide(tab, label, position)
        assert settings(tab) == changed, settings(tab)
        go_to(tab, link)
        assert settings(tab) == ["87%", "100%", "1,000"], settings(tab)
        assert 0 <= tab.run("document.querySelector('#tester h2').getBoundingClientRect().y") < 200

    tab.run("navigator.clipboard.writeText = () => Promise.reject(new DOMException('', 'NotAllowedError')); 0")
    tab.run("document.querySelector('.sharing button').click()")
    tab.wait_for("document.querySelector('.sharing .outcome').textContent")
    shown = tab.run("[...document.querySelectorAll('.sharing p')].map(each => each.textContent)")
    assert shown == ["This browser wouldn’t copy it, so copy it from here.", link], shown

    # The camera changes while the browser is still deciding.
    tab.run("navigator.clipboard.writeText = () => new Promise(done => allow = done); 0")
    tab.run("document.querySelector('.sharing button').click()")
    tab.wait_for("window.allow")
    slide(tab, "Second spring", 90)
    tab.run("allow(); new Promise(done => setTimeout(done, 500))")
    assert tab.run("document.querySelector('.sharing').textContent") == "Copy link"
