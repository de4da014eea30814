#!/usr/bin/env python3
"""Edits a shared snowflake on a page that's in a folder. The page tests only serve it at the top."""
from support.built_page import link_to, run_probe

PROBE = b"""
async function check() {
  const home = location.href.split("#")[0];
  await until("the link's snowflake", () => control("Note 1").ariaValueNow === "7");
  control("Raise note 1").click();
  await until("the link out of the address", () => location.hash === "");
  if (location.href !== home) throw `the page moved to ${location.pathname}${location.search}`;
}
"""

link = link_to({"melody": [7, 0, 0, 0, 0, 0], "ornaments": []})
run_probe(PROBE, folder="/toys/snow", address=f"/{link}")
run_probe(PROBE, folder="/my%20toys", address=f"/index.html?from=a%20friend{link}")
