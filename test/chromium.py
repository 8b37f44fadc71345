"""Drives Chromium, for what a page test can't set: the size of text, and the device's clock."""
import json
import os
import subprocess

from built_server import URL, eventually


class Chromium:
    """One tab, in which `person` is signed in."""

    def __init__(self, person):
        # Chromium reads its commands from descriptor 3, and answers on 4.
        flags = "--headless --no-sandbox --disable-gpu --remote-debugging-pipe --user-data-dir=profile"
        program = os.environ.get("CHROME_PATH") or os.environ.get("CHROME") or "chromium"
        command = ["sh", "-c", f'exec "$0" {flags} 3<&0 4>&1 </dev/null >chromium.log 2>&1', program]
        self.process = subprocess.Popen(command, stdin=subprocess.PIPE, stdout=subprocess.PIPE)
        self.sent, self.unread, self.session = 0, b"", {}
        tab = self.send("Target.createTarget", url="about:blank")
        self.session = self.send("Target.attachToTarget", flatten=True, **tab)
        self.send("Page.enable")
        for cookie in person.cookies:
            self.send("Network.setCookie", name=cookie.name, value=cookie.value, url=URL, secure=cookie.secure)

    def __enter__(self):
        return self

    def __exit__(self, *_):
        self.process.terminate()
        self.process.wait()

    def send(self, method, **params):
        self.sent += 1
        message = {"id": self.sent, "method": method, "params": params, **self.session}
        self.process.stdin.write(json.dumps(message).encode() + b"\0")
        self.process.stdin.flush()
        while (reply := self.receive()).get("id") != self.sent:
            pass
        assert "error" not in reply, reply
        return reply["result"]

    def receive(self):
        while b"\0" not in self.unread:
            more = self.process.stdout.read1()
            assert more, "Chromium has stopped"
            self.unread += more
        message, self.unread = self.unread.split(b"\0", 1)
        return json.loads(message)

    def evaluate(self, script):
        reply = self.send("Runtime.evaluate", expression=script, returnByValue=True, awaitPromise=True)
        assert "exceptionDetails" not in reply, reply
        return reply["result"].get("value")

    def visit(self, path):
        self.send("Page.navigate", url=URL + path)

    def wait_for(self, selector):
        eventually(lambda: self.evaluate(f"document.querySelector({selector!r}) != null"))
