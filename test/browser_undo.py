#!/usr/bin/env python3
"""Uses the browser's own Undo and Redo on the built page, as its menu does. A page test can't."""
from support.built_page import run_probe

PROBE = b"""
const shown = () => control("Name").value;

async function click(target) {
  target.focus();
  target.click();
  await frame();
}

async function command(name, text) {
  document.execCommand(name, false, text);
  await frame();
}

async function retype(text) {
  control("Name").focus();
  control("Name").select();
  await command("delete");
  if (text) await command("insertText", text);
}

// Each way in which the page can put another name in the field.
const changes = [
  () => click(button("Fern")),
  () => click(control("Undo")),
  async () => {
    await click(button("Yours"));
    await click(document.querySelector(".entry:last-of-type [role=menuitem]"));
  },
  async () => {
    const ornaments = [{ name: "Sent", pattern: { kind: "step" }, drawing: [1] }];
    const link = btoa(JSON.stringify({ melody: [0, 1, 2, 3, 4, 5], ornaments }));
    location.hash = link.replaceAll("=", "");
    await until("the link's name", () => shown() === "Sent");
  },
];

async function undoAndRedo() {
  await retype("Mine");
  await command("undo");
  expect("Undo to take back the typing", shown() === "Turn");
  await command("redo");
  expect("Redo to bring it back", shown() === "Mine");

  const names = ["Turn", "Frond", "Sent", "Mine", "Typed", ""];
  for (const change of changes) {
    for (const text of ["", "Typed"]) {
      await click(button("Little Star"));
      await retype(text);
      await change();
      control("Name").focus();
      for (const name of ["undo", "undo", "redo", "undo"]) {
        await command(name);
        expect("only names that were given", [shown(), ...stored()].every(it => names.includes(it)));
      }
    }
  }

  // The page's Undo key does nothing in a dialog, so the browser's gets that key.
  await retype("Last");
  await click(button("Help"));
  await command("undo");
  expect("nothing to change behind a dialog", shown() === "Last" && stored().includes("Last"));
}

const check = () => undoAndRedo().catch(complaint => {
  throw `${complaint}, with "${shown()}" on show and [${stored()}] in Yours`;
});
"""

run_probe(PROBE)
