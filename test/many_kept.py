#!/usr/bin/env python3
"""Uses the built page with 300 snowflakes in Yours, and then with the browser's storage really full."""
from support.built_page import run_probe

PROBE = b"""
const count = selector => document.querySelectorAll(selector).length;
const isWarning = () => document.body.innerText.includes("couldn't be saved");

// Each has as many ornaments, beats and notes as a design can.
function design(number) {
  const ornaments = Array.from({ length: 8 }, (_, at) => ({
    name: `${number}`.padEnd(at ? 20 : 0, "W"),
    pattern: { kind: "anything" },
    drawing: [1, 3, -2, 4, 6],
  }));
  return { melody: [0, 1, 2, 3, 4, 5], ornaments, division: 128 };
}

function fillStorage() {
  for (let size = 1 << 23, part = 0; size >= 1; size >>= 1) {
    try { localStorage[`filler ${part++}`] = "x".repeat(size); } catch {}
  }
}

async function check() {
  if (!localStorage.shelf) {
    const designs = Array.from({ length: 300 }, (_, number) => design(number));
    localStorage.shelf = JSON.stringify({ designs });
    location.reload();
    await new Promise(() => {});
  }

  await expectQuickDrag();
  const toggle = () => button("Yours").click();
  const opening = await timeToDraw(toggle, toggle);
  expect(`Yours to open quickly, not in ${opening} ms`, opening < 250);

  await frame();
  toggle();
  await until("every entry", () => count(".entry") === 301);
  await until("the newest one's picture", () => count(".entry:first-of-type .thumbnail") === 1);
  expect("no picture that's far out of sight", count(".entry .thumbnail") < 50);
  document.querySelector(".entry:last-of-type").scrollIntoView();
  await until("the oldest one's picture", () => count(".entry:last-of-type .thumbnail") === 1);
  toggle();

  const before = stored();
  fillStorage();
  button("Fern").click();
  await frame();
  setSlowNote(30);
  await until("a warning", isWarning);
  expect("nothing to be dropped", `${stored()}` === `${before}`);

  toggle();
  await until("Yours", () => count(".entry") === 301);
  document.querySelector(".entry:last-of-type [aria-label^=Delete]").click();
  await until("the question", () => button("Delete"));
  button("Delete").click();
  await until("the warning to go", () => !isWarning());
  expect("the edit to take the room", `${stored()}` === `${[...before.slice(1), "Frond"]}`);
}
"""

run_probe(PROBE)
