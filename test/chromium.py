"""Opens the built site in Chromium, for the scripts beside this file.

They look at what a page test can't: all of the markup, the animations and the pixels.
"""
import contextlib
import fcntl
import functools
import http.server
import json
import os
import shutil
import subprocess
import tempfile
import threading
import time

# Fills the storage, so that a saved text can be replaced but can't grow.
FILL = """() => {
  let filler = ""
  for (let step = 1 << 23; step >= 1; step >>= 1) {
    try {
      localStorage.setItem("filler", filler + "x".repeat(step))
      filler += "x".repeat(step)
    } catch {}
  }
}"""


class QuietHandler(http.server.SimpleHTTPRequestHandler):
    def log_message(self, *_):
        pass


class Pipes:
    """Speaks Chromium's DevTools protocol, for all of a browser's tabs."""

    def __init__(self, commands, replies):
        self.commands, self.replies, self.unread, self.sent = commands, replies, b"", 0

    def receive(self, is_wanted):
        while True:
            while b"\0" not in self.unread:
                more = self.replies.read(1 << 20)
                assert more, "Chromium has stopped"
                self.unread += more
            text, self.unread = self.unread.split(b"\0", 1)
            message = json.loads(text)
            if is_wanted(message):
                return message

    def send(self, command):
        self.sent += 1
        self.commands.write(json.dumps({"id": self.sent, **command}).encode() + b"\0")
        self.commands.flush()


class Tab:
    """It's blank until it's loaded."""

    def __init__(self, pipes, address):
        self.pipes, self.address, self.session = pipes, address, {}
        self.target = self.call("Target.createTarget", url="about:blank")
        self.session = self.call("Target.attachToTarget", flatten=True, **self.target)
        self.call("Page.enable")
        self.call("Emulation.setFocusEmulationEnabled", enabled=True)
        self.call(
            "Emulation.setDeviceMetricsOverride",
            width=1600, height=1600, deviceScaleFactor=1, mobile=False,
        )

    def another(self):
        return Tab(self.pipes, self.address)

    def close(self):
        self.session = {}
        self.call("Target.closeTarget", **self.target)

    def receive(self, is_wanted):
        session = self.session.get("sessionId")
        return self.pipes.receive(lambda it: it.get("sessionId") == session and is_wanted(it))

    def send(self, method, **params):
        self.pipes.send({"method": method, "params": params, **self.session})

    def call(self, method, **params):
        self.send(method, **params)
        reply = self.receive(lambda message: message.get("id") == self.pipes.sent)
        assert "result" in reply, reply
        return reply["result"]

    def run(self, function, *args):
        """Calls a JavaScript function in the page, and returns its result."""
        reply = self.call(
            "Runtime.evaluate",
            expression=f"({function})(...{json.dumps(args)})",
            awaitPromise=True, returnByValue=True,
        )
        assert "exceptionDetails" not in reply, reply["exceptionDetails"]
        return reply["result"].get("value")

    def wait_until(self, condition):
        deadline = time.monotonic() + 60
        while not self.run(f"() => Boolean({condition})"):
            assert time.monotonic() < deadline, f"this never came true: {condition}"
            time.sleep(0.03)

    def load(self):
        self.send("Page.navigate", url=self.address)
        self.receive(lambda message: message.get("method") == "Page.loadEventFired")
        self.wait_until("document.querySelector('.spot')")

    def load_saved(self, slots):
        for key, value in slots.items():
            self.run("(key, text) => localStorage.setItem(key, text)", key, json.dumps(value))
        self.load()

    def press(self, selector, label):
        # A second press in the same place, soon after the last, would be taken for a double click.
        time.sleep(0.6)
        button = f"""[...document.querySelectorAll({json.dumps(selector)})]
          .find(it => it.textContent.includes({json.dumps(label)}))"""
        self.wait_until(button)
        self.run(f"() => {button}.click()")

    def wait_for(self, words):
        self.wait_until(f"document.body?.innerText.includes({json.dumps(words)})")

    def saved(self, key):
        return self.run("key => JSON.parse(localStorage.getItem(key))", key)

    def labels(self):
        """The description of the patch in each place."""
        return self.run("() => [...document.querySelectorAll('.spot')].map(it => it.ariaLabel)")


def flawless(seed, rounds, has_gone_on):
    """A saved game that has had no mistakes."""
    return {"seed": seed, "touches": list(range(3, 3 + rounds)), "has_gone_on": has_gone_on}


def finished(seed, found):
    return {"seed": seed, "touches": [*range(3, 3 + found), 0, 0, 0], "has_gone_on": True}


def find_chromium():
    names = [os.environ.get("CHROME_PATH"), os.environ.get("CHROME")]
    for name in names + ["chromium", "chromium-browser", "google-chrome", "chrome-headless-shell"]:
        if name and shutil.which(name):
            return shutil.which(name)
    raise SystemExit("This needs Chromium, on PATH or at CHROME_PATH.")


@contextlib.contextmanager
def open_tab():
    (their_commands, commands), (replies, their_replies) = os.pipe(), os.pipe()

    # Chromium reads commands from descriptor 3, and replies on 4.
    def connect():
        ends = [fcntl.fcntl(end, fcntl.F_DUPFD, 5) for end in (their_commands, their_replies)]
        os.dup2(ends[0], 3)
        os.dup2(ends[1], 4)

    with tempfile.TemporaryDirectory(ignore_cleanup_errors=True) as profile:
        flags = ["--headless", "--remote-debugging-pipe", "--disable-background-networking"]
        if os.geteuid() == 0:
            flags.append("--no-sandbox")  # Root can't have one.
        browser = subprocess.Popen(
            [find_chromium(), *flags, f"--user-data-dir={profile}"],
            preexec_fn=connect, close_fds=False,
            stdout=subprocess.DEVNULL, stderr=subprocess.DEVNULL,
        )
        os.close(their_commands)
        os.close(their_replies)
        handler = functools.partial(QuietHandler, directory=os.environ["SITE"])
        server = http.server.ThreadingHTTPServer(("127.0.0.1", 0), handler)
        threading.Thread(target=server.serve_forever, daemon=True).start()
        try:
            address = f"http://127.0.0.1:{server.server_port}/"
            tab = Tab(Pipes(open(commands, "wb"), open(replies, "rb", buffering=0)), address)
            tab.load()
            yield tab
        finally:
            browser.terminate()
            browser.wait()
