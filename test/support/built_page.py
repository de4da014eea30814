"""Opens the built page in Chromium, and runs a probe inside it."""
import base64
import http.server
import json
import os
import pathlib
import queue
import shutil
import subprocess
import sys
import tempfile
import threading

SITE = pathlib.Path(os.environ["SITE"])
RUNNER = pathlib.Path(__file__).with_name("probe.js").read_bytes()


class Handler(http.server.SimpleHTTPRequestHandler):
    def __init__(self, *args):
        super().__init__(*args, directory=SITE)

    def reply(self, kind, body):
        self.send_response(200)
        self.send_header("Content-Type", kind)
        self.end_headers()
        self.wfile.write(body)

    def do_GET(self):
        self.path = self.path.partition("?")[0].removeprefix(self.server.folder)
        if self.path in ("/", "/index.html"):
            page = (SITE / "index.html").read_bytes()
            self.reply("text/html", page + b'<script type="module" src="/probe.js"></script>')
        elif self.path == "/probe.js":
            self.reply("text/javascript", self.server.probe + RUNNER)
        else:
            super().do_GET()

    def do_POST(self):
        verdict = self.rfile.read(int(self.headers["Content-Length"])).decode()
        self.reply("text/plain", b"")
        self.server.verdicts.put(verdict)

    def log_message(self, *args):
        pass


def link_to(design):
    """Gives the part of a link to the design that starts at the #."""
    return "#" + base64.urlsafe_b64encode(json.dumps(design).encode()).decode().rstrip("=")


def run_probe(probe, folder="", address="/"):
    """Serves the site in `folder`, opens `address` there, and exits if the probe throws."""
    chromium = os.environ.get("CHROME_PATH") or shutil.which("chromium")
    if not chromium:
        pathlib.Path(os.environ["SKIP_FILE"]).write_text("There's no Chromium.")
        return

    server = http.server.ThreadingHTTPServer(("127.0.0.1", 0), Handler)
    server.probe, server.folder, server.verdicts = probe, folder, queue.Queue()
    threading.Thread(target=server.serve_forever, daemon=True).start()
    with tempfile.TemporaryDirectory(ignore_cleanup_errors=True) as profile:
        flags = ["--headless", "--no-sandbox", "--mute-audio", f"--user-data-dir={profile}",
                 "--autoplay-policy=no-user-gesture-required"]
        url = f"http://127.0.0.1:{server.server_port}{folder}{address}"
        browser = subprocess.Popen([chromium, *flags, url], stderr=subprocess.DEVNULL)
        try:
            verdict = server.verdicts.get(timeout=120)
        finally:
            browser.terminate()
            browser.wait()

    if verdict != "ok":
        sys.exit(verdict)
