"""Drives Chromium, and reads the text of what it prints. A scene can't, since it has no sheets."""
import base64
import collections
import contextlib
import functools
import json
import math
import os
import re
import shutil
import subprocess
import tempfile
import time
import zlib


class Tab:
    def __init__(self, browser):
        self.browser, self.last_id, self.session, self.unread = browser, 0, {}, b""
        target = self.send("Target.createTarget", url="about:blank")
        self.session = self.send("Target.attachToTarget", flatten=True, **target)

    def send(self, method, **params):
        self.last_id += 1
        self.browser.stdin.write(json.dumps({"id": self.last_id, "method": method, "params": params} | self.session).encode() + b"\0")
        self.browser.stdin.flush()
        while True:
            while b"\0" not in self.unread:
                more = self.browser.stdout.read1(1 << 20)
                assert more, "Chromium has stopped."
                self.unread += more
            text, self.unread = self.unread.split(b"\0", 1)
            if (reply := json.loads(text)).get("id") == self.last_id:
                assert "error" not in reply, reply
                return reply["result"]

    def evaluate(self, script):
        reply = self.send("Runtime.evaluate", expression=script, returnByValue=True)
        assert "exceptionDetails" not in reply, reply
        return reply["result"].get("value")

    def visit(self, url, until):
        self.send("Page.navigate", url=url)
        deadline = time.monotonic() + 60

        # The body is busy, and its buttons are faded, until the page's script has taken over.
        selector = json.dumps(f"body:not([aria-busy]) :is({until})")
        while not self.evaluate(f"document.readyState == 'complete' && !!document.querySelector({selector}) && !document.getAnimations().length"):
            assert time.monotonic() < deadline, f"{url} never showed {until}."
            time.sleep(0.1)

    def print_to_pdf(self, inches, landscape):
        reply = self.send("Page.printToPDF", paperWidth=inches[0], paperHeight=inches[1], landscape=landscape)
        return base64.b64decode(reply["data"])


@contextlib.contextmanager
def open_tab():
    program = os.environ.get("CHROME_PATH") or shutil.which("chromium") or shutil.which("google-chrome")
    with tempfile.TemporaryDirectory() as profile:
        # Chromium takes commands on descriptor 3, and answers on 4. It's only shown our own page.
        command = [program, "--headless", "--no-sandbox", "--remote-debugging-pipe", f"--user-data-dir={profile}"]
        browser = subprocess.Popen(["sh", "-c", 'exec "$@" 3<&0 4>&1 >/dev/null 2>&1', "sh", *command], stdin=subprocess.PIPE, stdout=subprocess.PIPE)
        try:
            yield Tab(browser)
        finally:
            browser.stdin.close()  # It then quits.
            browser.wait(60)


# Some text that's drawn at once. Its size is in points, on the paper.
Run = collections.namedtuple("Run", "text size")


def read_sheets(pdf):
    """Gives each sheet's runs of text. It only knows PDF as Chromium writes it."""
    objects = dict(re.findall(rb"(?ms)^(\d+) 0 obj\n(.*?)\nendobj$", pdf))

    def stream(number):
        header, body = objects[number].split(b"stream\n", 1)
        return (zlib.decompress(body) if b"/FlateDecode" in header else body).decode("latin-1")

    @functools.cache
    def letters(font):
        """Gives the text for each of a font's codes, which are in hex, and all of one length."""
        table, found = stream(re.search(rb"/ToUnicode (\d+)", objects[font])[1]).split("endcodespacerange")[1], {}
        for first, last, text in re.findall(r"(?m)^<(\w+)> (?:<(\w+)> )?<(\w+)>$", table):
            for code in range(int(first, 16), int(last or first, 16) + 1):
                found[f"{code:0{len(first)}X}"] = "".join(chr(ord(c) + code - int(first, 16)) for c in bytes.fromhex(text).decode("utf-16-be"))
        return found

    def runs_in(owner, contents, scale):
        fonts = {name.decode(): letters(number) for name, number in re.findall(rb"/(F\d+) (\d+) 0 R", owner)}
        scales = [scale]
        for line in stream(contents).splitlines():
            *operands, operator = line.split() or [""]
            if operator == "q":
                scales.append(scales[-1])
            elif operator == "Q":
                scales.pop()
            elif operator == "cm":
                scales[-1] *= math.hypot(float(operands[0]), float(operands[1]))
            elif operator == "Tf":
                font, size = fonts[operands[0][1:]], float(operands[1])
            elif operator == "Tj":
                codes = re.findall("." * len(min(font)), operands[-1][1:-1])
                yield Run("".join(font.get(code, "?") for code in codes), size * scales[-1])
            elif operator == "Do":  # Text that's turned is in an object of its own.
                number = operands[0].removeprefix("/X").encode()
                if b"/Subtype /Form" in objects[number]:
                    yield from runs_in(objects[number], number, scales[-1])

    pages = (it for it in objects.values() if it.startswith(b"<</Type /Page\n"))
    return [list(runs_in(page, re.search(rb"/Contents (\d+)", page)[1], 1)) for page in pages]
