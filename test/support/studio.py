"""Opens the built site in Chromium, with studio.js to record it."""
import fcntl
import functools
import http.server
import json
import os
import pathlib
import shutil
import subprocess
import tempfile
import threading
import time


# The site has to work from any folder.
FOLDER = "/games/nudge/"

# Chromium's bits for the keys that are held.
CTRL, META, SHIFT = 2, 4, 8
KEY_CODES = {"Backspace": 8, "Enter": 13, " ": 32, "End": 35, "ArrowLeft": 37, "ArrowRight": 39}


class QuietFiles(http.server.SimpleHTTPRequestHandler):
    def translate_path(self, path):
        return super().translate_path(path.removeprefix(FOLDER) if path.startswith(FOLDER) else "/missing")

    def log_message(self, *_):
        pass


def find_chromium():
    names = [os.environ.get("CHROME"), os.environ.get("CHROME_PATH")]
    names += ["chromium", "chromium-browser", "google-chrome", "chrome-headless-shell"]
    for name in filter(None, names):
        if path := shutil.which(name):
            return path
    raise SystemExit("This needs Chromium, on the PATH or in CHROME_PATH.")


def element(selector):
    """Code for the first element that matches."""
    return f"document.querySelector({json.dumps(selector)})"


class Studio:
    def __enter__(self):
        files = functools.partial(QuietFiles, directory=os.environ["SITE"])
        self.server = http.server.ThreadingHTTPServer(("127.0.0.1", 0), files)
        self.profile = tempfile.TemporaryDirectory(ignore_cleanup_errors=True)
        flags = ["--headless", "--remote-debugging-pipe", "--disable-background-networking"]
        flags.append(f"--user-data-dir={self.profile.name}")
        if os.environ.get("STET_NO_BROWSER_SANDBOX") == "1":
            flags.append("--no-sandbox")

        # Chromium takes commands on descriptor 3 and answers on 4, and quits when 3 is closed.
        (its_input, commands), (answers, its_output) = os.pipe(), os.pipe()

        def connect():
            ends = [fcntl.fcntl(end, fcntl.F_DUPFD_CLOEXEC, 10) for end in (its_input, its_output)]
            os.dup2(ends[0], 3)
            os.dup2(ends[1], 4)

        self.browser = subprocess.Popen(
            [find_chromium(), *flags], preexec_fn=connect, close_fds=False, stderr=subprocess.DEVNULL
        )
        threading.Thread(target=self.server.serve_forever, daemon=True).start()
        os.close(its_input)
        os.close(its_output)
        self.commands, self.answers = open(commands, "wb"), open(answers, "rb", buffering=0)
        self.unread, self.last_id, self.session, self.tab = b"", 0, None, None
        self.closed_tabs = []
        return self

    def __exit__(self, *_):
        self.commands.close()
        try:
            self.browser.wait(20)
        except subprocess.TimeoutExpired:
            self.browser.kill()
        self.server.shutdown()
        self.profile.cleanup()

    def _receive(self):
        while b"\0" not in self.unread:
            more = self.answers.read(1 << 20)
            if not more:
                raise SystemExit("Chromium has quit.")
            self.unread += more
        message, self.unread = self.unread.split(b"\0", 1)
        message = json.loads(message)
        if message.get("method") == "Runtime.exceptionThrown":
            details = message["params"]["exceptionDetails"]
            raise AssertionError(details.get("exception", {}).get("description", details["text"]))
        return message

    def _send(self, method, **params):
        self.last_id += 1
        command = {"id": self.last_id, "method": method, "params": params}
        if not method.startswith("Target."):
            command["sessionId"] = self.session
        self.commands.write(json.dumps(command).encode() + b"\0")
        self.commands.flush()
        while (answer := self._receive()).get("id") != self.last_id:
            pass
        assert "result" in answer, answer
        return answer["result"]

    def _close(self, tab):
        # Chromium goes on listing a tab for a while, so it could be taken for a new one at the same address.
        self.closed_tabs.append(tab)
        self._send("Target.closeTarget", targetId=tab)

    def run(self, code):
        answer = self._send("Runtime.evaluate", expression=code, awaitPromise=True, returnByValue=True)
        assert "exceptionDetails" not in answer, answer["result"].get("description")
        return answer["result"].get("value")

    def open(self, piece, latency_ms=0, has_workers=True):
        """Starts a new recording, in a new tab. A composed piece is given by `link_to`, in pieces.py."""
        earlier, self.tab = self.tab, self._send("Target.createTarget", url="about:blank")["targetId"]
        if earlier:
            self._close(earlier)
        self.session = self._send("Target.attachToTarget", targetId=self.tab, flatten=True)["sessionId"]
        self._send("Page.enable")
        self._send("Runtime.enable")
        recorder = pathlib.Path(__file__).with_name("studio.js").read_text()
        self._send("Page.addScriptToEvaluateOnNewDocument", source=recorder)
        if not has_workers:
            self._send("Page.addScriptToEvaluateOnNewDocument", source="delete window.Worker")
        query = piece if piece.startswith("?") else f"?piece={piece}"
        self._send("Page.navigate", url=f"http://127.0.0.1:{self.server.server_port}{FOLDER}{query}")
        self.run("""(async () => {
            for (let tries = 0; !document.querySelector(".hand"); tries++) {
              if (tries == 6000) throw new Error("the page wasn't drawn");
              await new Promise(done => setTimeout(done, 10));
            }
        })()""")
        self.run(f"studio.latencyMs = {latency_ms}")

    def has(self, selector):
        return self.run(f"{element(selector)} !== null")

    def text_of(self, selector):
        """This is None if there's no such element."""
        return self.run(f"{element(selector)}?.textContent")

    def read_picture(self, reader, *arguments):
        """Takes a picture, and calls a function in the page with its pixels (see `decode` in studio.js)."""
        png = self._send("Page.captureScreenshot")["data"]
        return self.run(f"studio.decode('{png}').then(pixels => ({reader})(pixels, ...{json.dumps(arguments)}))")

    def finish(self, pitches):
        return self.run(f"studio.finish({json.dumps(pitches)})")

    # Each of the rest returns the time at which it ended, in the page's milliseconds.
    def wait(self, ms):
        return self.run(f"studio.wait({ms})")

    def click(self, label):
        """This takes no time, and doesn't move the focus."""
        return self.run(f"studio.click({json.dumps(label)})")

    def use(self, label, value=None):
        """Gives a control the focus, presses it or sets its value, and lets the page draw."""
        self.run(f"studio.use({json.dumps(label)}, {json.dumps(value)})")
        return self.wait(20)

    def click_held_up(self, label, hold_ups):
        """Clicks and draws a frame, with the page held up as studio.js describes."""
        self.run(f"studio.holdUps = {json.dumps(hold_ups)}")
        self.click(label)
        end = self.wait(1)
        self.run("studio.holdUps = null")
        return end

    def mouse(self, step, x, y, button="none", buttons=0):
        """`step` is Moved, Pressed or Released, and `buttons` has a bit for each that's down after it."""
        details = dict(x=x, y=y, button=button, buttons=buttons, clickCount=int(step != "Moved"))
        self._send("Input.dispatchMouseEvent", type=f"mouse{step}", **details)
        return self.wait(1)

    def click_on(self, target, button="left", held=0):
        """Clicks with the mouse in the middle of an element, which is given as code."""
        self.run(f"{target}.scrollIntoView({{ block: 'nearest' }})")
        x, y = self.run(f"(it => [it.x + it.width / 2, it.y + it.height / 2])({target}.getBoundingClientRect())")
        for step in ["mousePressed", "mouseReleased"]:
            self._send("Input.dispatchMouseEvent", type=step, x=x, y=y, button=button, clickCount=1, modifiers=held)
        return self.wait(1)

    def press(self, key, held=0):
        for step in ["rawKeyDown", "keyUp"]:
            self._send("Input.dispatchKeyEvent", type=step, key=key, windowsVirtualKeyCode=KEY_CODES[key], modifiers=held)
        return self.wait(1)

    def type(self, text):
        """Types a character at a time, wherever the focus is."""
        for character in text:
            self._send("Input.dispatchKeyEvent", type="char", text=character)
        return self.wait(1)

    def spell(self, spelling):
        """Shows what's been spelled so far with an input method, and gives it up if that's nothing."""
        end = len(spelling.encode("utf-16-le")) // 2
        self._send("Input.imeSetComposition", text=spelling, selectionStart=end, selectionEnd=end)
        return self.wait(1)

    def insert(self, text):
        """Enters text all at once, as a paste does. It takes the place of any spelling."""
        self._send("Input.insertText", text=text)
        return self.wait(1)

    def close_tab_at(self, address):
        """Waits for another tab to open at this address, and closes it."""
        for _ in range(1200):
            for tab in self._send("Target.getTargets")["targetInfos"]:
                if tab["url"] == address and tab["targetId"] not in [self.tab, *self.closed_tabs]:
                    self._close(tab["targetId"])
                    self._send("Page.bringToFront")
                    return self.wait(1)
            time.sleep(0.05)
        raise AssertionError(f"no other tab opened at {address}")

    def set_touch_screen(self, width, height):
        self._send("Emulation.setDeviceMetricsOverride", width=width, height=height, deviceScaleFactor=2, mobile=True)
        self._send("Emulation.setTouchEmulationEnabled", enabled=True)
        return self.wait(1)

    def force_colors(self, scheme):
        """Turns on a high-contrast theme, which is dark or light."""
        features = [dict(name="forced-colors", value="active"), dict(name="prefers-color-scheme", value=scheme)]
        self._send("Emulation.setEmulatedMedia", features=features)
        return self.wait(1)

    def tap(self, x, y):
        """Taps with a fingertip, which is 24 px across."""
        self._send("Input.dispatchTouchEvent", type="touchStart", touchPoints=[dict(x=x, y=y, radiusX=12, radiusY=12)])
        self._send("Input.dispatchTouchEvent", type="touchEnd", touchPoints=[])
        return self.wait(1)

    def set_hidden(self, is_hidden):
        return self.run(f"studio.setHidden({json.dumps(is_hidden)})")
