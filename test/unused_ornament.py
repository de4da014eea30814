#!/usr/bin/env python3
"""Times a drag on the built page while the note on an unused ornament has the most work to do."""
import base64
import json

from support.built_page import run_probe

PROBE = b"""
const frame = () => new Promise(done => requestAnimationFrame(() => setTimeout(done)));

async function check() {
  await until("the note", () => document.querySelector(".unused")?.innerText.includes("comes up"));

  // The best of several tries, since the machine may be busy.
  const times = [];
  for (let turn = 0; turn < 10; turn++) {
    await frame();
    const start = performance.now();
    control("Slow note").value = 20 + turn;
    control("Slow note").dispatchEvent(new Event("input", { bubbles: true }));
    await frame();
    times.push(performance.now() - start);
  }
  const dragging = Math.min(...times);
  if (dragging >= 100) throw `expected a quick drag, not ${dragging} ms a step`;
}
"""

# No shortest note gives the first ornament a wide leap, so each shorter choice is grown in turn.
# The rest start late and take a sixth at a time, or a ninth with Swing, which makes as many
# generations as there can be.
idle = {"name": "Idle", "pattern": {"kind": "wide_leap"}, "drawing": [1]}
slow = {"name": "Slow", "pattern": {"kind": "anything"}, "drawing": [None] * 4 + [1], "first": 8}
halving = {"name": "Half", "pattern": {"kind": "anything"}, "drawing": [1]}
for busy, division in [(slow, 1), (slow, 128), (halving, 1), (halving, 96)]:
    design = {"melody": [0, 1, 2, 3, 2, 1], "ornaments": [idle] + [busy] * 7, "division": division}
    for swing in [False, True]:
        text = json.dumps({**design, "swing": swing})
        link = base64.urlsafe_b64encode(text.encode()).decode().rstrip("=")
        run_probe(PROBE, address=f"/#{link}")
