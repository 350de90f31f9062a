#!/usr/bin/env node
// A whole evening, with the browser killed once the next has taken its place.
import assert from "node:assert/strict";
import { test } from "node:test";
import { browserWith, killAndOpen, openPlayer } from "./support/player.mjs";

test("the new order comes back, and so does the last evening's best score", async context => {
  const browser = await browserWith(context);
  const before = await openPlayer(browser, "/?order=1");
  for (const [piece, bars] of [6, 7, 6, 5, 8, 8, 7].entries()) {
    await before.letGoAfter(bars);
    await before.press(piece < 6 ? "Next piece" : "Call it a night");
  }

  await before.press("Order more furniture");
  const ordered = await before.keptEvening();
  assert.notEqual(JSON.parse(ordered).order, 1);

  const after = await killAndOpen(browser);
  assert.equal(await after.place(), "0 | VINGLA | 0 | Press and hold");
  assert.equal(await after.keptEvening(), ordered);
  assert.equal(await after.evaluate("JSON.parse(localStorage.keepsakes).best_score"), 460);
});
