"""Drives one tab of a headless Chromium, by the DevTools protocol."""
import json
import os
import shutil
import subprocess
import time


def find_chromium():
    return os.environ.get("CHROME_PATH") or shutil.which("chromium")


def wait_until(condition, seconds=60):
    deadline = time.monotonic() + seconds
    while not condition():
        assert time.monotonic() < deadline, "timed out"
        time.sleep(0.1)


class Chromium:
    def __init__(self, scratch):
        # Chromium reads its commands from descriptor 3, and answers on 4.
        self.process = subprocess.Popen(
            ["sh", "-c", 'exec "$@" 3<&0 4>&1 >/dev/null 2>&1', "sh", find_chromium(),
             "--headless", "--no-sandbox", "--remote-debugging-pipe",
             f"--user-data-dir={scratch}/profile"],
            stdin=subprocess.PIPE, stdout=subprocess.PIPE,
        )
        self.unread = bytearray()
        self.last_id = 0
        self.session = {}
        target = self.send("Target.createTarget", url="about:blank")
        self.session = self.send("Target.attachToTarget", **target, flatten=True)

    def __enter__(self):
        return self

    def __exit__(self, *_):
        self.process.terminate()
        self.process.wait()

    def send(self, method, **params):
        self.last_id += 1
        command = {"id": self.last_id, "method": method, "params": params, **self.session}
        self.process.stdin.write(json.dumps(command).encode() + b"\0")
        self.process.stdin.flush()
        while True:
            message = self.receive()
            if message.get("id") == self.last_id:
                assert "error" not in message, message
                return message["result"]

    def receive(self):
        while b"\0" not in self.unread:
            chunk = self.process.stdout.read1(1 << 20)
            assert chunk, "Chromium has gone"
            self.unread += chunk
        message, _, self.unread = self.unread.partition(b"\0")
        return json.loads(message)

    def call(self, function, *arguments):
        """Calls a JavaScript function in the page, and returns its result."""
        reply = self.send(
            "Runtime.evaluate", expression=f"({function})(...{json.dumps(arguments)})",
            awaitPromise=True, returnByValue=True,
        )
        assert "exceptionDetails" not in reply, reply
        return reply["result"].get("value")
