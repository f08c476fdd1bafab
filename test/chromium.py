"""Opens the built site in Chromium, for the scripts beside this."""
import base64
import contextlib
import functools
import http.server
import json
import os
import shutil
import signal
import subprocess
import sys
import tempfile
import threading
import time


class Browser:
    """Drives one tab by the DevTools protocol."""

    def __init__(self, process):
        self.process, self.last_id, self.session = process, 0, {}
        target = self.call("Target.createTarget", url="about:blank")
        self.session = self.call("Target.attachToTarget", flatten=True, **target)

    def call(self, method, **params):
        self.last_id += 1
        request = {"id": self.last_id, "method": method, "params": params, **self.session}
        self.process.stdin.write(json.dumps(request).encode() + b"\0")
        self.process.stdin.flush()
        while True:
            reply = json.loads(b"".join(iter(self.read_byte, b"\0")))
            if reply.get("id") == self.last_id:
                assert "result" in reply, reply
                return reply["result"]

    def read_byte(self):
        return self.process.stdout.read(1) or sys.exit("Chromium stopped.")

    def evaluate(self, script):
        reply = self.call("Runtime.evaluate", expression=script, awaitPromise=True, returnByValue=True)
        assert "exceptionDetails" not in reply, reply
        return reply["result"].get("value")

    def click(self, words):
        """Waits for a button whose text has these words, and clicks it."""
        script = f"""(async () => {{
          const button = [...document.querySelectorAll("button:enabled")]
            .find(it => it.textContent.includes({json.dumps(words)}));
          button?.click();
          await new Promise(requestAnimationFrame);
          return !!button;
        }})()"""
        while not self.evaluate(script):
            time.sleep(0.05)

    def press(self, selector):
        self.act_on(selector, "element.click()")

    def type(self, selector, text):
        self.act_on(selector, f"""element.value = {json.dumps(text)};
          element.dispatchEvent(new Event("input", {{bubbles: true}}))""")

    def act_on(self, selector, script):
        self.evaluate(f"""(async () => {{
          const element = document.querySelector({json.dumps(selector)});
          {script};
          await new Promise(requestAnimationFrame);
        }})()""")

    def print_to_pdf(self, width, height):
        reply = self.call("Page.printToPDF", paperWidth=width / 25.4, paperHeight=height / 25.4)
        return base64.b64decode(reply["data"])


class QuietHandler(http.server.SimpleHTTPRequestHandler):
    def log_message(self, *_):
        pass


@contextlib.contextmanager
def open_site():
    signal.signal(signal.SIGALRM, lambda *_: sys.exit("This took too long."))
    signal.alarm(240)
    names = [os.getenv("CHROME"), os.getenv("CHROME_PATH"), "chromium", "chromium-browser", "google-chrome"]
    chromium = next((name for name in names if name and shutil.which(name)), None)
    assert chromium, "This needs Chromium, on PATH or in CHROME_PATH."
    handler = functools.partial(QuietHandler, directory=os.environ["SITE"])
    server = http.server.ThreadingHTTPServer(("127.0.0.1", 0), handler)
    threading.Thread(target=server.serve_forever, daemon=True).start()
    with tempfile.TemporaryDirectory(ignore_cleanup_errors=True) as profile:
        # Chromium takes its commands on descriptor 3, and replies on 4.
        process = subprocess.Popen(
            ["sh", "-c", 'exec "$@" 3<&0 4>&1 </dev/null >/dev/null 2>&1', "sh", chromium, "--headless",
             "--no-sandbox", "--disable-background-networking", "--remote-debugging-pipe",
             f"--user-data-dir={profile}"],
            stdin=subprocess.PIPE, stdout=subprocess.PIPE)
        try:
            browser = Browser(process)
            browser.call("Page.navigate", url=f"http://127.0.0.1:{server.server_port}/")
            yield browser
        finally:
            # Chromium quits when its commands end.
            process.stdin.close()
            with contextlib.suppress(subprocess.TimeoutExpired):
                process.wait(10)
            process.kill()
