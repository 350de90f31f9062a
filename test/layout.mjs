#!/usr/bin/env node
// The workshop's buttons, with a real scroll bar and a real phone's way of taking a tap.
import assert from "node:assert/strict";
import { test } from "node:test";
import { browserWith, link, openPlayer } from "./support/player.mjs";

async function openLink(context, screen, options) {
  const player = await openPlayer(await browserWith(context));
  await player.resize(screen, options);
  await player.visit(link, { part: ".question" });
  return player;
}

async function callEveryBar(player) {
  for (const label of Array(6).fill(["Next bar", "Helps"]).flat()) await player.press(label);
}

test("the workshop's buttons stay put when the replay brings a scroll bar", async context => {
  const player = await openLink(context, [1280, 500]);
  const buttons = ".calls button, .actions > *";
  const scrolls = () => player.evaluate(`(it => it.scrollHeight > it.clientHeight)(document.querySelector(".paper"))`);
  const before = await player.boxesOf(buttons);
  assert.ok(!(await scrolls()));
  await callEveryBar(player);
  await player.press("3");
  assert.match(await player.textOf(".tally"), /^3 of 6 calls right/);
  assert.ok(await scrolls());
  assert.deepEqual(await player.boxesOf(buttons), before);
});

// A phone gives a tap to the nearest button that the finger covers, if there's none at its middle.
test("a broad finger at the edge of where Next bar was doesn't press a neighbor", async context => {
  const player = await openLink(context, [390, 800], { isPhone: true });
  const [spot] = await player.boxesOf("[aria-label='Next bar']");
  await callEveryBar(player);
  await player.evaluate(`window.taps = 0; addEventListener("click", () => taps += 1)`);
  for (const [at, y] of [spot.top + 2, spot.top + 20, spot.bottom - 2].entries()) {
    await player.tap({ x: spot.left + 1, y, radiusX: 20, radiusY: 20 });
    await player.until(`taps > ${at}`);
    assert.match(await player.textOf(".tally"), /^3 of 6 calls right/);
  }
});
