#!/usr/bin/env python3
"""Times a drag on the built page while the note on an unused ornament has the most work to do."""
from support.built_page import link_to, run_probe

PROBE = b"""
async function check() {
  await until("the note", () => document.querySelector(".unused")?.innerText.includes("comes up"));
  await expectQuickDrag();
}
"""

# No shortest note gives the first ornament a wide leap, so each shorter choice is grown in turn.
# The rest start late and take a sixth at a time, or a ninth with Swing, which makes as many
# generations as there can be.
idle = {"name": "Idle", "pattern": {"kind": "wide_leap"}, "drawing": [1]}
slow = {"name": "Slow", "pattern": {"kind": "anything"}, "drawing": [None] * 4 + [1], "first": 8}
halving = {"name": "Half", "pattern": {"kind": "anything"}, "drawing": [1]}
for busy, division in [(slow, 1), (slow, 128), (halving, 1), (halving, 96)]:
    design = {"melody": [0, 1, 2, 3, 2, 1], "ornaments": [idle] + [busy] * 7, "division": division}
    for swing in [False, True]:
        run_probe(PROBE, address="/" + link_to({**design, "swing": swing}))
