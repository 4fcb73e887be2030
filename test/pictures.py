"""Reads every picture on the page, and waits for them to be as they should."""

import time

DRAWINGS = ["/harbor.svg", "/parlor.svg", "/track.svg", "/wheel.svg"]

LOADING = "Loading…"
RELOAD = "The picture didn’t load. Please reload the page."


def pictures(tab):
    """What's in each picture's place: its words, or the colors of a small copy of it."""
    # Reading a canvas's own pixels would have the browser stop accelerating it.
    return tab.run("""
      [...document.querySelectorAll('canvas, .missing')].filter(each => each.checkVisibility()).map(each => {
        if (each.localName != 'canvas') return each.textContent;
        const pen = new OffscreenCanvas(18, 12).getContext('2d', { willReadFrequently: true });
        pen.imageSmoothingQuality = 'high';
        pen.drawImage(each, 0, 0, 18, 12);
        return [...pen.getImageData(0, 0, 18, 12).data];
      })
    """)


def is_alike(found, wanted):
    """A browser may smooth edges in another way once it has restarted its graphics."""
    if isinstance(found, str) or isinstance(wanted, str):
        return found == wanted
    return all(abs(a - b) <= 6 for a, b in zip(found, wanted))


def is_painted(picture):
    return not isinstance(picture, str) and min(picture[3::4]) == 255


def wait_until(tab, is_done):
    """Gives the pictures as soon as they pass, which has to be within ten seconds."""
    deadline = time.monotonic() + 10
    while True:
        is_late = time.monotonic() > deadline
        if is_done(found := pictures(tab)):
            return found
        assert not is_late, [each if isinstance(each, str) else is_painted(each) for each in found]
        time.sleep(0.1)


def painted(tab):
    return wait_until(tab, lambda found: found and all(map(is_painted, found)))


def become(tab, wanted):
    wait_until(tab, lambda found: len(found) == len(wanted) and all(map(is_alike, found, wanted)))


def watch(tab, right, excuses, seconds):
    """Sees that each picture is right, or shows one of these excuses, at least once and for this long."""
    end = time.monotonic() + seconds
    while True:
        for index, (found, wanted) in enumerate(zip(pictures(tab), right, strict=True)):
            assert found in excuses or is_alike(found, wanted), f"picture {index} is wrong, and doesn't say why"
        if time.monotonic() > end:
            return
