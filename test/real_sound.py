#!/usr/bin/env python3
"""Listens to the built page in Chromium. The page tests have a fake in place of the audio thread."""
import http.server
import os
import pathlib
import queue
import shutil
import subprocess
import sys
import tempfile
import threading

SITE = pathlib.Path(os.environ["SITE"])

# This runs in the page, taps whatever is connected to the speakers, and posts its verdict.
PROBE = b"""
let ear;
const connect = AudioNode.prototype.connect;
AudioNode.prototype.connect = function (target) {
  ear = new AnalyserNode(this.context, { fftSize: 8192, smoothingTimeConstant: 0 });
  connect.call(this, ear);
  return connect.call(this, target);
};

function loudest() {
  const levels = new Float32Array(ear.frequencyBinCount);
  ear.getFloatFrequencyData(levels);
  const decibels = Math.max(...levels);
  return { decibels, hertz: levels.indexOf(decibels) * ear.context.sampleRate / ear.fftSize };
}

const control = label => document.querySelector(`[aria-label="${label}"]`);
const hears = hertz => ear && loudest().decibels > -60 && Math.abs(loudest().hertz - hertz) < 5;
const shows = note => control(`Go to note ${note}`).ariaPressed === "true";

async function until(what, condition) {
  for (let tries = 0; !condition(); tries++) {
    if (tries === 600) throw `never got ${what}`;
    await new Promise(done => setTimeout(done, 50));
  }
}

async function listen() {
  await until("the page", () => control("Play"));
  control("Solo generation 0").click();
  control("Go to note 2").click();
  control("Play").click();
  await until("the bass's C2 at the second corner", () => hears(65.4) && shows(2));
  await until("the bass's G2 at the third corner", () => hears(98.0) && shows(3));
  control("Scale").value = "major";
  control("Scale").dispatchEvent(new Event("change", { bubbles: true }));
  await until("the bass's F2 once the scale is major", () => hears(87.3));
  control("Pause").click();
  await until("silence", () => loudest().decibels < -90);
  return "ok";
}

listen().catch(String).then(body => fetch("/verdict", { method: "POST", body }));
"""

verdicts = queue.Queue()


class Handler(http.server.SimpleHTTPRequestHandler):
    def __init__(self, *args):
        super().__init__(*args, directory=SITE)

    def reply(self, kind, body):
        self.send_response(200)
        self.send_header("Content-Type", kind)
        self.end_headers()
        self.wfile.write(body)

    def do_GET(self):
        if self.path == "/":
            page = (SITE / "index.html").read_bytes()
            self.reply("text/html", page + b'<script type="module" src="/probe.js"></script>')
        elif self.path == "/probe.js":
            self.reply("text/javascript", PROBE)
        else:
            super().do_GET()

    def do_POST(self):
        verdict = self.rfile.read(int(self.headers["Content-Length"])).decode()
        self.reply("text/plain", b"")
        verdicts.put(verdict)

    def log_message(self, *args):
        pass


def listen_in(chromium):
    server = http.server.ThreadingHTTPServer(("127.0.0.1", 0), Handler)
    threading.Thread(target=server.serve_forever, daemon=True).start()
    with tempfile.TemporaryDirectory(ignore_cleanup_errors=True) as profile:
        flags = ["--headless", "--no-sandbox", "--mute-audio", f"--user-data-dir={profile}",
                 "--autoplay-policy=no-user-gesture-required"]
        address = f"http://127.0.0.1:{server.server_port}/"
        browser = subprocess.Popen([chromium, *flags, address], stderr=subprocess.DEVNULL)
        try:
            return verdicts.get(timeout=120)
        finally:
            browser.terminate()
            browser.wait()


chromium = os.environ.get("CHROME_PATH") or shutil.which("chromium")
if not chromium:
    pathlib.Path(os.environ["SKIP_FILE"]).write_text("There's no Chromium.")
elif (verdict := listen_in(chromium)) != "ok":
    sys.exit(verdict)
