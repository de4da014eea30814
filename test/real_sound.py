#!/usr/bin/env python3
"""Listens to the built page in Chromium. The page tests have a fake in place of the audio thread."""
from support.built_page import run_probe

# This runs in the page, and taps whatever is connected to the speakers.
PROBE = b"""
let ear;
const connect = AudioNode.prototype.connect;
AudioNode.prototype.connect = function (target) {
  ear = new AnalyserNode(this.context, { fftSize: 8192, smoothingTimeConstant: 0 });
  connect.call(this, ear);
  return connect.call(this, target);
};

function loudest() {
  const levels = new Float32Array(ear.frequencyBinCount);
  ear.getFloatFrequencyData(levels);
  const decibels = Math.max(...levels);
  return { decibels, hertz: levels.indexOf(decibels) * ear.context.sampleRate / ear.fftSize };
}

const hears = hertz => ear && loudest().decibels > -60 && Math.abs(loudest().hertz - hertz) < 5;
const shows = note => control(`Go to note ${note}`).ariaPressed === "true";

async function check() {
  control("Solo generation 0").click();
  control("Go to note 2").click();
  control("Play").click();
  await until("the bass's C2 at the second corner", () => hears(65.4) && shows(2));
  await until("the bass's G2 at the third corner", () => hears(98.0) && shows(3));
  control("Scale").value = "major";
  control("Scale").dispatchEvent(new Event("change", { bubbles: true }));
  await until("the bass's F2 once the scale is major", () => hears(87.3));
  control("Pause").click();
  await until("silence", () => loudest().decibels < -90);
}
"""

run_probe(PROBE)
