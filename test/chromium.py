"""Opens the built site in Chromium, for what a page test can't see or bring about."""

import contextlib
import functools
import http.server
import json
import os
import shutil
import subprocess
import tempfile
import threading


# A request for one of these paths gets no answer until its event is set.
held = {}


@contextlib.contextmanager
def holding(path):
    held[path] = threading.Event()
    try:
        yield
    finally:
        held.pop(path).set()


class QuietHandler(http.server.SimpleHTTPRequestHandler):
    def do_GET(self):
        if gate := held.get(self.path):
            gate.wait()
        super().do_GET()

    def log_message(self, *_):
        pass


class Tab:
    """Speaks the DevTools protocol, in which each message is JSON and ends with a zero byte."""

    def __init__(self, browser, origin):
        self.browser, self.origin = browser, origin
        self.unread, self.last_id, self.session = b"", 0, {}
        target = self.call("Target.createTarget", url="about:blank")
        self.session = self.call("Target.attachToTarget", flatten=True, **target)

    def call(self, method, **params):
        self.last_id += 1
        message = {"id": self.last_id, "method": method, "params": params, **self.session}
        self.browser.stdin.write(json.dumps(message).encode() + b"\0")
        self.browser.stdin.flush()
        while (reply := self.receive()).get("id") != self.last_id:
            pass
        assert "result" in reply, reply
        return reply["result"]

    def receive(self):
        while b"\0" not in self.unread:
            more = self.browser.stdout.read1()
            assert more, "Chromium has stopped"
            self.unread += more
        message, self.unread = self.unread.split(b"\0", 1)
        return json.loads(message)

    def run(self, script):
        reply = self.call("Runtime.evaluate", expression=script, returnByValue=True, awaitPromise=True)
        assert "exceptionDetails" not in reply, reply
        return reply["result"].get("value")

    def wait_for(self, condition):
        self.run(f"(async () => {{ while (!({condition})) await new Promise(requestAnimationFrame) }})()")

    def pause(self, seconds):
        """Waits on the page's own clock, so whatever it had to do by then is done."""
        self.run(f"new Promise(done => setTimeout(done, {1000 * seconds}))")

    def go_to(self, path):
        """Does as pasting an address does. A browser may then move to its fragment, and load nothing."""
        self.call("Page.navigate", url=self.origin + path, transitionType="typed")
        self.wait_for("document.querySelector('#tester .report')")

    def wait_for_pictures(self):
        self.wait_for("document.readyState == 'complete' && !document.querySelector('.missing')")

    def press(self, label):
        """Presses the first button that a screen reader would call this."""
        self.run(f"""
          [...document.querySelectorAll('button')]
            .find(each => (each.ariaLabel ?? each.textContent) == {json.dumps(label)}).click()
        """)
        self.pause(0)

    def press_key(self, key, code):
        for kind in ["keyDown", "keyUp"]:
            self.call("Input.dispatchKeyEvent", type=kind, key=key, windowsVirtualKeyCode=code)

    def set_input(self, selector, value):
        """Moves a slider and lets it go, or types in a field and enters that."""
        self.run(f"""
          input = document.querySelector({json.dumps(selector)});
          input.value = {json.dumps(value)};
          ['input', 'change'].forEach(name => input.dispatchEvent(new Event(name, {{ bubbles: true }})))
        """)
        self.pause(0)

    def restart_graphics(self):
        """Returns once every canvas that's showing has heard of it."""
        self.run("""
          lost = Promise.all([...document.querySelectorAll('canvas:not([hidden])')].map(
            each => new Promise(done => each.addEventListener('contextlost', () => done()))
          ));
          0
        """)

        # This call is for the browser, and not for the tab.
        session, self.session = self.session, {}
        self.call("Browser.crashGpuProcess")
        self.session = session
        self.run("lost")


@contextlib.contextmanager
def open_site(*more_flags):
    files = functools.partial(QuietHandler, directory=os.environ["SITE"])
    server = http.server.ThreadingHTTPServer(("127.0.0.1", 0), files)
    threading.Thread(target=server.serve_forever, daemon=True).start()

    chromium = os.environ.get("CHROME_PATH") or shutil.which("chromium") or "google-chrome"
    with tempfile.TemporaryDirectory(ignore_cleanup_errors=True) as profile:
        flags = ["--headless", "--remote-debugging-pipe", f"--user-data-dir={profile}", *more_flags]
        if os.geteuid() == 0:
            flags.append("--no-sandbox")  # Chromium won't start as root with its sandbox.

        # Chromium reads the protocol from descriptor 3, and writes it to 4.
        browser = subprocess.Popen(
            ["sh", "-c", 'exec "$@" 3<&0 4>&1 </dev/null >/dev/null 2>&1', "sh", chromium, *flags],
            stdin=subprocess.PIPE,
            stdout=subprocess.PIPE,
        )
        time_limit = threading.Timer(180, browser.kill)
        time_limit.start()
        try:
            tab = Tab(browser, f"http://127.0.0.1:{server.server_port}")
            tab.call("Emulation.setDeviceMetricsOverride", width=1200, height=900, deviceScaleFactor=1, mobile=False)
            tab.call("Page.enable")

            # Every load fetches the drawings again, and deals the same mysteries.
            tab.call("Network.enable")
            tab.call("Network.setCacheDisabled", cacheDisabled=True)
            tab.call("Page.addScriptToEvaluateOnNewDocument", source="crypto.getRandomValues = numbers => numbers.fill(4e9)")

            tab.go_to("/")
            tab.wait_for_pictures()
            yield tab
        finally:
            time_limit.cancel()
            browser.terminate()
            browser.wait()
