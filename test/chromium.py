"""Opens the built page in Chromium for the scripts, and drives it by the DevTools protocol."""
import contextlib
import functools
import http.server
import json
import os
import shutil
import signal
import subprocess
import sys
import tempfile
import threading
import time

BUTTON_BITS = {"left": 1, "right": 2, "middle": 4}


class Tab:
    def __init__(self, chromium):
        self.chromium, self.session, self.calls, self.held = chromium, None, 0, []
        target = self.call("Target.createTarget", url="about:blank")["targetId"]
        self.session = self.call("Target.attachToTarget", targetId=target, flatten=True)["sessionId"]

    def call(self, method, **params):
        self.calls += 1
        message = {"id": self.calls, "method": method, "params": params}
        if self.session:
            message["sessionId"] = self.session
        self.chromium.stdin.write(json.dumps(message).encode() + b"\0")
        self.chromium.stdin.flush()
        while True:
            reply = json.loads(b"".join(iter(self.next_byte, b"\0")))
            if reply.get("id") == self.calls:
                assert "result" in reply, reply
                return reply["result"]

    def next_byte(self):
        return self.chromium.stdout.read(1) or sys.exit("Chromium has stopped")

    def value(self, code):
        answer = self.call("Runtime.evaluate", expression=code, awaitPromise=True, returnByValue=True)
        assert "exceptionDetails" not in answer, answer
        return answer["result"].get("value")

    def mouse(self, kind, point, button="none", **more):
        buttons = sum(BUTTON_BITS[held] for held in self.held)
        self.call("Input.dispatchMouseEvent", type=kind, **point, button=button, buttons=buttons, **more)

    def press(self, button, point):
        self.held.append(button)
        self.mouse("mousePressed", point, button, clickCount=1)

    def move(self, point):
        self.mouse("mouseMoved", point, self.held[0] if self.held else "none")

    def release(self, button, point):
        self.held.remove(button)
        self.mouse("mouseReleased", point, button, clickCount=1)

    def wait_for_draw(self):
        # Two frames are enough for the page to have drawn the last event.
        self.value("new Promise(drawn => requestAnimationFrame(() => requestAnimationFrame(drawn)))")

    def on_phones(self):
        # A thin band has no number in it, so this reads the labels.
        self.wait_for_draw()
        return self.value("""
          [...document.querySelectorAll(".band[data-channel=phones]")].map(band => parseInt(band.ariaLabel))""")

    def middle(self, selector):
        return self.value(f"""{{
          const box = document.querySelector({json.dumps(selector)}).getBoundingClientRect();
          ({{ x: box.x + box.width / 2, y: box.y + box.height / 2 }})
        }}""")

    def click(self, selector):
        # It doesn't scroll, so a target that's covered or outside the window is an error.
        point = self.middle(selector)
        under_pointer = f"document.elementFromPoint({point['x']}, {point['y']})"
        is_hit = self.value(f"Boolean({under_pointer}?.closest({json.dumps(selector)}))")
        assert is_hit, f"a click at {point} would miss {selector}"
        self.press("left", point)
        self.wait_for_draw()
        self.release("left", point)
        self.wait_for_draw()

    def wait_for(self, selector):
        while not self.value(f"document.querySelector({json.dumps(selector)}) !== null"):
            time.sleep(0.1)

    def reload(self):
        # The browser would otherwise scroll back to where the page was. The old page is emptied, so
        # that it can't be taken for the new one.
        self.value("history.scrollRestoration = 'manual'; document.body.remove()")
        self.call("Page.reload")
        self.wait_for(".grip")


class QuietFiles(http.server.SimpleHTTPRequestHandler):
    def log_message(self, *_):
        pass


@contextlib.contextmanager
def open_site():
    signal.signal(signal.SIGALRM, lambda *_: sys.exit("this took more than two minutes"))
    signal.alarm(120)
    program = os.environ.get("CHROME") or os.environ.get("CHROME_PATH") or shutil.which("chromium")
    assert program, "this needs Chromium, on PATH or in CHROME_PATH"
    files = functools.partial(QuietFiles, directory=os.environ["SITE"])
    server = http.server.ThreadingHTTPServer(("127.0.0.1", 0), files)
    threading.Thread(target=server.serve_forever, daemon=True).start()
    with tempfile.TemporaryDirectory(ignore_cleanup_errors=True) as profile:
        flags = ["--headless", "--remote-debugging-pipe", "--window-size=1400,1000"]
        flags += ["--disable-background-networking", f"--user-data-dir={profile}"]

        # Chromium keeps its sandbox, unless it's been turned off for the page tests too.
        if os.environ.get("STET_NO_BROWSER_SANDBOX"):
            flags.append("--no-sandbox")

        # It reads the protocol from descriptor 3, and writes it to 4.
        command = ["sh", "-c", 'exec "$@" 3<&0 4>&1 </dev/null >&2', "sh", program, *flags]
        pipes = {"stdin": subprocess.PIPE, "stdout": subprocess.PIPE, "stderr": subprocess.DEVNULL}
        with subprocess.Popen(command, start_new_session=True, **pipes) as chromium:
            try:
                tab = Tab(chromium)
                tab.call("Page.navigate", url=f"http://127.0.0.1:{server.server_port}/")
                tab.wait_for(".grip")
                yield tab
            finally:
                os.killpg(chromium.pid, signal.SIGKILL)
