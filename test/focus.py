#!/usr/bin/env -S python3 -B
"""Someone on a keyboard can see which control has the focus."""

from chromium import open_site


def press_tab(tab):
    for kind in ["keyDown", "keyUp"]:
        tab.call("Input.dispatchKeyEvent", type=kind, key="Tab", windowsVirtualKeyCode=9)


def shows_its_focus(tab):
    """Whether the focused control, and the space just around it, look different without the focus."""
    clip = tab.run("""
      control = document.activeElement;
      box = control.getBoundingClientRect();
      ({ x: box.x + scrollX - 8, y: box.y + scrollY - 8, width: box.width + 16, height: box.height + 16, scale: 1 })
    """)

    def picture_after(step):
        tab.run(f"control.{step}(); document.getAnimations().forEach(each => each.finish())")
        return tab.call("Page.captureScreenshot", clip=clip)["data"]

    return picture_after("blur") != picture_after("focus")


with open_site() as tab:
    while tab.run("document.activeElement.ariaLabel") != "Strip":
        press_tab(tab)

    assert shows_its_focus(tab), "the strip's slider looks the same with the focus as without it"
