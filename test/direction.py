#!/usr/bin/env python3
"""Checks the order in which sentences with Hebrew and Arabic names are drawn, letter by letter.

A page test reads the text, which is in order even when the screen isn't. So this serves the built
site, and has direction.js ask Chromium where each letter is.
"""
import json
import os
import queue
import shutil
import signal
import subprocess
import sys
import tempfile
import threading
from http.server import SimpleHTTPRequestHandler, ThreadingHTTPServer
from pathlib import Path


def person(name, born, died):
    return {"name": name, "born": born, "fate": {"died": died} if died else "living"}


# A scene is a family and its steps: what to press, what to read, and how that goes from left to right.
def go_betweens(sarah, david, first, second):
    """`first` and `second` are the two names' letters, from left to right."""
    people = [person("Ada", 1800, 1870), person(sarah, 1860, 1930), person(david, 1915, 1985)]
    people += [person("Cleo", 1975, 2020), person("Dot", 2010, None)]
    card, telling = ".handshake:nth-child(2)", f"{first}, 65, tells {second}, 10."
    story = "A story from Ada could have reached Dot, born 210 years later, through"
    return people, [
        (None, ".stub p", f"{story} {first}, {second} and Cleo."),
        (None, f"{card} p", telling),
        (f"{card} header button", ".player p", telling),
        (None, ".track:nth-child(2) .nameplate", f"{first} 1860–1930"),
        (".ticket-end button", "[role=option]:nth-child(2)", f"{first} 1860–1930"),
        (f"{card} footer button", ".toast", f"{first} and {second} are on the Never met list. ×"),
    ]


SCENES = [
    go_betweens("שרה", "דוד", "הרש", "דוד"),
    go_betweens("مريم", "يوسف", "ميرم", "فسوي"),
    # A name's own full stop or number stays with it, and no control in it reaches the sentence.
    go_betweens("שרה ב.", "דוד 2", ".ב הרש", "2 דוד"),
    go_betweens("שרה\u2069\u202e", "\u2067דוד", "הרש", "דוד"),
    (
        [person("שרה", 1860, 1930), person("שרה", 1915, 1985)],
        [(None, ".stub p", "הרש (1860–1930) could have told הרש (1915–1985) in person.")],
    ),
]

SCRIPT = Path(__file__).with_suffix(".js").read_text()
PROBE = f'<meta charset="utf-8"><iframe width="1280" height="900"></iframe><script type="module">{SCRIPT}</script>'
answers = queue.Queue()


class Handler(SimpleHTTPRequestHandler):
    def __init__(self, *arguments):
        super().__init__(*arguments, directory=os.environ["SITE"])

    def reply(self, body):
        self.send_response(200)
        self.send_header("Content-Type", "text/html; charset=utf-8")
        self.end_headers()
        self.wfile.write(body.encode())

    def do_GET(self):
        if self.path == "/probe":
            self.reply(PROBE)
        elif self.path == "/scenes":
            self.reply(json.dumps([{"people": people, "steps": steps} for people, steps in SCENES]))
        else:
            super().do_GET()

    def do_POST(self):
        answers.put(json.loads(self.rfile.read(int(self.headers["Content-Length"]))))
        self.reply("")

    def log_message(self, *_):
        pass


def read_back():
    server = ThreadingHTTPServer(("127.0.0.1", 0), Handler)
    threading.Thread(target=server.serve_forever, daemon=True).start()
    names = [os.environ.get("CHROME_PATH", ""), "chromium", "chrome-headless-shell", "google-chrome"]
    chromium = next(filter(None, map(shutil.which, names)), None) or sys.exit("This needs Chromium.")
    with tempfile.TemporaryDirectory(ignore_cleanup_errors=True) as profile:
        # Chromium has no sandbox as root, and this one only opens the page that's being tested.
        flags = ["--headless", "--no-sandbox", "--remote-debugging-port=0", f"--user-data-dir={profile}"]
        command = [chromium, *flags, "--window-size=1400,1100", f"http://127.0.0.1:{server.server_port}/probe"]
        browser = subprocess.Popen(command, stderr=subprocess.DEVNULL, start_new_session=True)
        try:
            return answers.get(timeout=240)
        finally:
            os.killpg(browser.pid, signal.SIGKILL)
            browser.wait()


expected = [text for _, steps in SCENES for _, _, text in steps]
found = read_back()
if len(found) != len(expected):
    sys.exit(f"The page couldn't be read. {found[-1]}")

# A space that ends a line, or lies between two boxes, isn't drawn.
wrong = [pair for pair in zip(expected, found) if pair[0].replace(" ", "") != pair[1].replace(" ", "")]
if wrong:
    sys.exit("\n".join(f"Expected {ascii(text)}\n but saw {ascii(seen)}" for text, seen in wrong))
print(f"All {len(expected)} sentences and labels are drawn in order.")
