#!/usr/bin/env -S python3 -B
"""Someone on a keyboard can see which control has the focus."""

from chromium import open_site


def shows_its_focus(tab):
    """Whether the focused control, and the space just around it, look different without the focus."""
    clip = tab.run("""
      control = document.activeElement;
      box = control.getBoundingClientRect();
      ({ x: box.x + scrollX - 8, y: box.y + scrollY - 8, width: box.width + 16, height: box.height + 16, scale: 1 })
    """)

    def picture_after(step):
        tab.run(f"control.{step}(); document.getAnimations().forEach(each => each.finish())")
        return tab.call("Page.captureScreenshot", clip=clip)["data"]

    return picture_after("blur") != picture_after("focus")


def tab_through(tab, first):
    """Visits every stop from this one on, and gives its name and whether it shows its focus."""
    tab.run(f"document.querySelector('{first}').focus()")
    while name := tab.run("""
      control = document.activeElement;
      control != document.body && (control.ariaLabel ?? (control.labels?.[0] ?? control).textContent)
    """):
        yield name, shows_its_focus(tab)
        tab.press_key("Tab", 9)


with open_site() as tab:
    # Otherwise, tabbing past the last control takes the focus out of the window.
    tab.call("Emulation.setFocusEmulationEnabled", enabled=True)
    stops = list(tab_through(tab, "nav a"))

    # A guess brings out the rest of the controls.
    tab.press("The first curtain")
    tab.wait_for("document.querySelector('#mystery .picker')")
    stops += tab_through(tab, ".outcome button")

assert {"Dark edges", "Strip", "Give me a hint", "Next frame", "Copy link"} <= {name for name, _ in stops}, stops
hidden = [name for name, is_shown in stops if not is_shown]
assert not hidden, f"these look the same with the focus as without it: {hidden}"
