"""A phone's tab in Chromium, whose scripts can be held back. A scene's tab can't do that."""
import json
import os
import select
import shutil
import subprocess
import sys
import tempfile
from contextlib import contextmanager

from .built_server import site, wait_for


@contextmanager
def chromium():
    names = [os.environ.get("CHROME_PATH", "chromium"), "chromium-browser", "google-chrome"]
    program = next(filter(None, map(shutil.which, names)), None) or sys.exit("This needs Chromium.")
    with tempfile.TemporaryDirectory(ignore_cleanup_errors=True) as profile:
        # Chromium reads commands from descriptor 3, and answers on 4. Its sandbox won't start as
        # root, and it only opens this app's page.
        flags = ["--headless", "--no-sandbox", "--no-proxy-server", "--remote-debugging-pipe"]
        process = subprocess.Popen(
            ["sh", "-c", 'exec "$@" 3<&0 4>&1 </dev/null >/dev/null 2>&1', "sh", program, *flags,
             f"--user-data-dir={profile}"],
            stdin=subprocess.PIPE, stdout=subprocess.PIPE, bufsize=0,
        )
        try:
            yield Browser(process)
        finally:
            process.terminate()
            process.wait()


class Browser:
    def __init__(self, process):
        self.process, self.unread, self.last_id, self.events = process, b"", 0, []

    def send(self, method, session=None, **params):
        self.last_id += 1
        command = {"id": self.last_id, "method": method, "params": params}
        if session:
            command["sessionId"] = session
        self.process.stdin.write(json.dumps(command).encode() + b"\0")
        while (message := self.receive()).get("id") != self.last_id:
            self.events.append(message)
        assert "error" not in message, message
        return message["result"]

    def receive(self):
        while b"\0" not in self.unread:
            is_ready = select.select([self.process.stdout], [], [], 60)[0]
            more = is_ready and self.process.stdout.read(1 << 16)
            assert more, "Chromium stopped answering"
            self.unread += more
        message, self.unread = self.unread.split(b"\0", 1)
        return json.loads(message)


class Tab:
    """Opens a screen as that client, with nothing cached, and holds back its scripts."""

    def __init__(self, browser, client, address):
        self.browser = browser
        self.context = browser.send("Target.createBrowserContext")
        target = browser.send("Target.createTarget", url="about:blank", **self.context)
        self.session = browser.send("Target.attachToTarget", flatten=True, **target)["sessionId"]
        self.send("Emulation.setDeviceMetricsOverride",
                  width=390, height=800, deviceScaleFactor=1, mobile=True)
        for cookie in client.cookies:
            self.send("Network.setCookie", name=cookie.name, value=cookie.value, url=site,
                      secure=cookie.secure)
        self.send("Fetch.enable", patterns=[{"resourceType": "Script"}])
        self.send("Page.navigate", url=site + address)
        wait_for("the document", lambda: self.run("document.readyState != 'loading'")
                 and self.held_scripts())

    def send(self, method, **params):
        return self.browser.send(method, self.session, **params)

    def run(self, script):
        reply = self.send("Runtime.evaluate", expression=script, returnByValue=True)
        assert "exceptionDetails" not in reply, reply
        return reply["result"].get("value")

    def held_scripts(self):
        return [event for event in self.browser.events
                if event.get("sessionId") == self.session
                and event.get("method") == "Fetch.requestPaused"]

    def let_scripts_come(self):
        self.send("Fetch.disable")

    def shown(self, selector):
        """The label of each match that can be seen, however far down it is."""
        return self.run(f"""[...document.querySelectorAll({json.dumps(selector)})]
            .filter(it => it.checkVisibility({{visibilityProperty: true}}))
            .map(it => it.ariaLabel || it.innerText || it.outerHTML)""")

    def press(self, selector):
        point = self.run(f"""(it => {{
            it.scrollIntoView({{block: "center", behavior: "instant"}})
            const box = it.getBoundingClientRect()
            return {{x: box.x + box.width / 2, y: box.y + box.height / 2}}
        }})(document.querySelector({json.dumps(selector)}))""")
        for step in ["mousePressed", "mouseReleased"]:
            self.send("Input.dispatchMouseEvent", type=step, button="left", clickCount=1, **point)

    def type(self, selector, text):
        self.press(selector)
        self.run("document.activeElement.select()")
        self.send("Input.insertText", text=text)

    def close(self):
        self.browser.send("Target.disposeBrowserContext", **self.context)
