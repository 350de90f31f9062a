#!/usr/bin/env node
// Back and Forward, which in a real browser bring a page back just as it was left.
import assert from "node:assert/strict";
import { test } from "node:test";
import { browserWith, link, openPlayer, order2, space } from "./support/player.mjs";

async function behindTheLink(context) {
  const player = await openPlayer(await browserWith(context, { evening: order2 }));
  await player.visit(link);
  await player.press("Back to the evening");
  return player;
}

test("Back doesn't undo the releases that were made behind a link", async context => {
  const player = await behindTheLink(context);
  await player.playOn();
  await player.go(-1);
  assert.equal(await player.evaluate("counts.cached"), "1");
  assert.equal(await player.place(), "100 | ENVIS | Too soon | +0");
  assert.equal(await player.textOf(".done span"), "100 | 0 | 0");
  await player.reload();
  assert.equal(await player.place(), "100 | ENVIS | Too soon | +0");
});

test("Back doesn't bring back an evening that was given up", async context => {
  const player = await behindTheLink(context);
  await player.startOver();
  await player.letGoAfter(2);
  await player.go(-1);
  assert.equal(await player.place(), "0 | VINGLA | Too soon | +0");
});

// Each is an address, and what the player does there before leaving.
const pagesLeft = {
  "a pause": ["/", () => {}],
  "a hold": ["/?order=2", player => player.holdUntil(4)],
  "another order": ["/?order=1", () => {}],
  "the workshop": [link, player => player.press("Helps")],
  "the question about starting over": ["/", player => player.press("Start over")],
};

const changes = {
  "a bar": player => player.holdUntil(5),
  "a release": player => player.letGoAfter(5),
  "starting over": player => player.startOver(),
};

// Leaves a page for another, does something there, and returns by Back (-1) or Forward (1).
async function leaveAndReturn(context, [address, begin], meanwhile, step) {
  const elsewhere = "/?from=chat";
  const player = await openPlayer(await browserWith(context, { evening: order2 }), elsewhere);
  await player.visit(address);
  await begin(player);
  await (step < 0 ? player.visit(elsewhere) : player.go(-1));
  await meanwhile(player);
  const cached = await player.evaluate("Number(counts.cached ?? 0)");
  await player.go(step);
  assert.equal(await player.evaluate("Number(counts.cached)"), cached + 1);
  return player;
}

for (const [at, [left, page]] of Object.entries(pagesLeft).entries()) {
  for (const step of [-1, 1]) {
    const [change, make] = Object.entries(changes).at((at + step) % 3);
    test(`${step < 0 ? "Back" : "Forward"} to ${left}, after ${change}, is as a reload`, async context => {
      let played;
      const player = await leaveAndReturn(context, page, async it => {
        await make(it);
        played = await it.keptEvening();
      }, step);

      const shown = await player.textOf("body");
      await player.reload();
      assert.equal(shown, await player.textOf("body"));
      assert.equal(await player.keptEvening(), played);
    });
  }
}

test("while the kept evening stays the same, a page comes back as it was left", async context => {
  const player = await leaveAndReturn(context, pagesLeft["the workshop"], it => it.press("Slower"), -1);
  assert.match(await player.textOf(".answer"), /^Right. Bar 1 helps/);
});

test("a page that's out of date can't be played, however long its reload takes", async context => {
  const player = await openPlayer(await browserWith(context, { evening: order2 }));
  await player.evaluate(`navigation.onnavigate = event => {
    if (event.navigationType === "reload") event.preventDefault();
  }`);
  await player.visit("/?from=chat");
  await player.startOver();
  const played = await player.keptEvening();
  await player.evaluate("history.back()");
  await player.until(`counts.cached === "1"`);
  await player.keyDown(space);
  assert.equal(await player.place(), "");
  assert.equal(await player.keptEvening(), played);
});
