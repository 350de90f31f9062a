#!/usr/bin/env node
// Killing the browser, which loses whatever it has yet to write to disk.
import assert from "node:assert/strict";
import { test } from "node:test";
import { setTimeout } from "node:timers/promises";
import { browserWith, openPlayer } from "./support/player.mjs";

// README.md promises whatever happened two seconds before.
async function killAndOpen(browser, address = "/") {
  await setTimeout(2000);
  await browser.killAndRestart();
  return openPlayer(browser, address);
}

test("a release comes back, and so do the receipt and a new best score", async context => {
  const browser = await browserWith(context);
  let player = await openPlayer(browser, "/?order=1");
  await player.letGoAfter(2);
  player = await killAndOpen(browser);
  assert.equal(await player.place(), "0 | VINGLA | Too soon");
  for (const bars of [6, 5, 4, 7, 8, 7]) {
    await player.press("Next piece");
    await player.letGoAfter(bars);
  }

  await player.press("Call it a night");
  player = await killAndOpen(browser);
  assert.equal(await player.textOf("#total, #best"), "200 of 700 | Your best evening so far: 200");
});
