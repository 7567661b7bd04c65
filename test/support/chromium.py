"""Drives the built page in Chromium, for inputs that are too large for a page test to carry."""
import fcntl
import functools
import http.server
import json
import os
import shutil
import subprocess
import sys
import tempfile
import threading
import time

LIMIT = 250_000_000
CHECKS, WINDOWS = 0, 1
PATIENCE_SECONDS = 300


class QuietHandler(http.server.SimpleHTTPRequestHandler):
    def log_message(self, *_):
        pass


def expect(found, wanted):
    assert found == wanted, f"expected {wanted!r}, but found {found!r}"


class Tab:
    def __enter__(self):
        program = os.environ.get("CHROME_PATH") or shutil.which("chromium")
        if not program:
            sys.exit("This needs chromium on the PATH, or in CHROME_PATH.")
        self.folder = tempfile.mkdtemp()
        handler = functools.partial(QuietHandler, directory=os.environ["SITE"])
        self.server = http.server.ThreadingHTTPServer(("127.0.0.1", 0), handler)
        threading.Thread(target=self.server.serve_forever, daemon=True).start()

        # Chromium takes commands on descriptor 3, and answers on 4.
        (commands, self.commands), (self.answers, answers) = os.pipe(), os.pipe()
        ends = [fcntl.fcntl(end, fcntl.F_DUPFD, 10) for end in (commands, answers)]
        self.browser = subprocess.Popen(
            [program, "--headless", "--no-sandbox", "--remote-debugging-pipe",
             f"--user-data-dir={self.folder}/profile"],
            preexec_fn=lambda: (os.dup2(ends[0], 3), os.dup2(ends[1], 4)),
            close_fds=False, stdout=subprocess.DEVNULL, stderr=subprocess.DEVNULL,
        )
        for end in [commands, answers] + ends:
            os.close(end)

        self.unread, self.last_id, self.session = b"", 0, {}
        self.call("Browser.grantPermissions",
                  permissions=["clipboardReadWrite", "clipboardSanitizedWrite"])
        target = self.call("Target.createTarget", url="about:blank")["targetId"]
        self.session = self.call("Target.attachToTarget", targetId=target, flatten=True)
        self.call("Inspector.enable")
        self.call("Page.enable")
        self.call("Emulation.setFocusEmulationEnabled", enabled=True)
        self.call("Page.navigate", url=f"http://127.0.0.1:{self.server.server_port}/")
        self.wait_for(lambda: self.texts("#source"))
        return self

    def __exit__(self, *_):
        self.browser.terminate()
        self.browser.wait()
        self.server.shutdown()
        shutil.rmtree(self.folder, ignore_errors=True)

    def call(self, method, **params):
        self.last_id += 1
        command = {"id": self.last_id, "method": method, "params": params, **self.session}
        os.write(self.commands, json.dumps(command).encode() + b"\0")
        while True:
            while b"\0" not in self.unread:
                piece = os.read(self.answers, 1 << 20)
                assert piece, "Chromium has gone"
                self.unread += piece
            line, self.unread = self.unread.split(b"\0", 1)
            message = json.loads(line)
            assert message.get("method") != "Inspector.targetCrashed", "the tab crashed"
            assert message.get("method") != "Page.javascriptDialogOpening", "something isn't saved"
            if message.get("id") == self.last_id:
                return message.get("result", {})

    def run(self, script):
        answer = self.call("Runtime.evaluate", expression=script, returnByValue=True,
                           awaitPromise=True)
        assert "exceptionDetails" not in answer, answer
        return answer.get("result", {}).get("value")

    def wait_for(self, question):
        deadline = time.monotonic() + PATIENCE_SECONDS
        while not question():
            assert time.monotonic() < deadline, self.texts("body")
            time.sleep(0.05)

    def texts(self, selector):
        return self.run(f"{all_of(selector)}.map(it => it.textContent.trim())")

    def click(self, label):
        self.wait_for(lambda: label in self.texts("button"))
        self.run(f"{all_of('button')}.findLast(it => it.textContent.trim() == {label!r}).click()")

    def load(self):
        self.click("Load")
        self.wait_for(lambda: self.run("localStorage.getItem('kept')") == '"in_use"')

    def reload(self):
        self.run("window.isOld = true")
        self.call("Page.reload")
        self.wait_for(lambda: not self.run("window.isOld") and self.texts("#source"))

    def value(self, field):
        return self.run(f"{within(field, 'textarea')}.value")

    def open_file(self, field, size, start=b""):
        """Chooses a file that has `start`, and then zero bytes up to its size."""
        handle, path = tempfile.mkstemp(dir=self.folder)
        with os.fdopen(handle, "wb") as file:
            file.write(start)
            file.truncate(size)
        chooser = self.call("Runtime.evaluate", expression=within(field, "[type=file]"))
        self.call("DOM.setFileInputFiles", files=[path], objectId=chooser["result"]["objectId"])

    def paste(self, field, text, times=1, replaces=False):
        self.run(f"navigator.clipboard.writeText({json.dumps(text)}.repeat({times}))")
        area, end = within(field, "textarea"), len(self.value(field))
        self.run(f"{area}.focus(), {area}.setSelectionRange({0 if replaces else end}, {end})")
        self.call("Input.dispatchKeyEvent", type="keyDown", commands=["paste"])


def all_of(selector):
    return f"[...document.querySelectorAll({json.dumps(selector)})]"


def within(field, selector):
    return f"{all_of('.source')}[{field}].querySelector({json.dumps(selector)})"
