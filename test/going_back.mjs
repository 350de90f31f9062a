#!/usr/bin/env node
// Back and Forward, which in a real browser bring a page back just as it was left.
import assert from "node:assert/strict";
import { test } from "node:test";
import { browserWith, link, openPlayer, order2 } from "./support/player.mjs";

async function behindTheLink(context) {
  const player = await openPlayer(await browserWith(context, { evening: order2 }));
  await player.visit(link);
  await player.press("Back to the evening");
  return player;
}

test("Back doesn't undo the releases that were made behind a link", async context => {
  const player = await behindTheLink(context);
  await player.playOn();
  await player.go(-1);
  assert.equal(await player.evaluate("sessionStorage.cached"), "1");
  assert.equal(await player.place(), "100 | ENVIS | Too soon");
  assert.equal(await player.textOf(".done span"), "100 | 0 | 0");
  await player.reload();
  assert.equal(await player.place(), "100 | ENVIS | Too soon");
});

test("nor does it bring back an evening that was given up", async context => {
  const player = await behindTheLink(context);
  await player.startOver();
  await player.letGoAfter(2);
  await player.go(-1);
  assert.equal(await player.place(), "0 | VINGLA | Too soon");
});
