#!/usr/bin/env node
// The largest inputs. Each test says how long its own takes.
import assert from "node:assert/strict";
import { test } from "node:test";
import { browserWith, openPlayer } from "./support/player.mjs";

const longestEvening = { order: 1, releases: [6, 7, 6, 5, 8, 8, 7], place: "receipt" };

const timeSinceOpening = async player => `${await player.evaluate("Math.round(performance.now())")} ms`;

test("the longest evening comes back", async context => {
  const player = await openPlayer(await browserWith(context, { evening: longestEvening }));
  context.diagnostic(await timeSinceOpening(player));
  assert.equal(await player.textOf("#total"), "460 of 700");
});

test("a long link opens in front of the longest evening", async context => {
  const link = `/?${"a=b&".repeat(1500)}practice=99999&piece=6&way=bars`;
  const player = await openPlayer(await browserWith(context, { evening: longestEvening }), link);
  await player.waitFor(".question");
  context.diagnostic(await timeSinceOpening(player));
  assert.equal(await player.textOf("h2"), "SKÅL");
  await player.until(`location.search === ""`);
  await player.press("Back to the evening");
  assert.equal(await player.textOf("#total"), "460 of 700");
});

test("the last of the most bars is explained", async context => {
  const evening = { order: 3, releases: [1, 1, 1, 1, 1, 16], place: "verdict" };
  const player = await openPlayer(await browserWith(context, { evening }));
  assert.equal(await player.textOf(".chip:last-child"), "16");
  const start = Date.now();
  await player.press("16");
  context.diagnostic(`${Date.now() - start} ms`);
  assert.match(await player.textOf(".story"), /^Bar 16 went into .* held by braces /);
});
