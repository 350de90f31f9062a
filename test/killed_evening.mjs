#!/usr/bin/env node
// A whole evening, with the browser killed near its start and at its end.
import assert from "node:assert/strict";
import { test } from "node:test";
import { browserWith, killAndOpen, openPlayer } from "./support/player.mjs";

test("a release comes back, and so do the receipt and a new best score", async context => {
  const browser = await browserWith(context);
  let player = await openPlayer(browser, "/?order=1");
  await player.letGoAfter(2);
  player = await killAndOpen(browser);
  assert.equal(await player.place(), "0 | VINGLA | Too soon | +0");
  for (const bars of [6, 5, 4, 7, 8, 7]) {
    await player.press("Next piece");
    await player.letGoAfter(bars);
  }

  await player.press("Call it a night");
  player = await killAndOpen(browser);
  assert.equal(await player.textOf("#total, #best"), "200 of 700 | Your best evening so far: 200");
});
