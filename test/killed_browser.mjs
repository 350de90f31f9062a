#!/usr/bin/env node
// Killing the browser, which loses whatever it has yet to write to disk.
import assert from "node:assert/strict";
import { test } from "node:test";
import { browserWith, killAndOpen, openPlayer, order2 } from "./support/player.mjs";

// Order 2, a best score and the settings are on disk, as the page has always stored them.
async function browserWithOrder2(context) {
  const keepsakes = { best_score: 395, is_muted: true, is_slow: false };
  const browser = await browserWith(context, { evening: order2, keepsakes });
  await browser.quitAndRestart();
  return browser;
}

// Each is an address, what the player does there, and the place that has to come back.
const lastThings = {
  "a visit with no play": ["/?order=1", () => {}, "100 | TYSTNAD | 3 | Hold to carry on"],
  "a bar": ["/", player => player.holdUntil(5), "100 | TYSTNAD | 5 | Hold to carry on"],
  "two releases": ["/", player => player.playOn(), "100 | ENVIS | Too soon | +0"],
  "starting over": ["/", player => player.startOver(), "0 | VINGLA | 0 | Press and hold"],
  "another order": ["/?order=1", player => player.letGoAfter(1), "0 | VINGLA | Too soon | +0"],
};

for (const [lastThing, [address, play, place]] of Object.entries(lastThings)) {
  test(`after ${lastThing} and a kill, the page opens as it was, and never as anything else`, async context => {
    const browser = await browserWithOrder2(context);
    const before = await openPlayer(browser, address);
    await play(before);
    const evening = await before.keptEvening();
    const after = await killAndOpen(browser);
    assert.equal(await after.evaluate("firstPlace"), place);
    assert.equal(await after.place(), place);
    assert.equal(await after.keptEvening(), evening);
    assert.match(await after.evaluate("localStorage.keepsakes"), /"best_score":395,"is_muted":true/);
  });
}

test("a first visit's order comes back, though nothing has been played", async context => {
  const browser = await browserWith(context);
  const evening = await (await openPlayer(browser)).keptEvening();
  assert.equal(await (await killAndOpen(browser)).keptEvening(), evening);
});

for (const [piece, place] of [[1, "VINGLA | 0 | Press and hold"], [2, "0 | VINGLA | Too soon | +0"]]) {
  test(`a link to piece ${piece} is judged by the evening that comes back`, async context => {
    const browser = await browserWithOrder2(context);
    await (await openPlayer(browser, "/?order=1")).letGoAfter(1);
    const after = await killAndOpen(browser, `/?practice=1&piece=${piece}`);
    assert.equal(await after.evaluate("firstPlace"), place);
    if (piece === 1) await after.press("Back to the evening");
    assert.equal(await after.place(), "0 | VINGLA | Too soon | +0");
  });
}
