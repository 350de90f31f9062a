#!/usr/bin/env node
// That the sounds start, unless they're muted.
import assert from "node:assert/strict";
import { test } from "node:test";
import { openGame, space } from "./support/player.mjs";

const countNotes = `
  window.notes = 0;
  const start = OscillatorNode.prototype.start;
  OscillatorNode.prototype.start = function (when) { notes += 1; start.call(this, when); };`;

for (const wasMuted of [false, true]) {
  for (const isMuted of [false, true]) {
    test(`sounds follow Mute as it is now (was ${wasMuted} on taking hold, is ${isMuted})`, async context => {
      const player = await openGame(context, countNotes);
      if (wasMuted) await player.press("Mute");
      await player.keyDown(space);
      if (isMuted !== wasMuted) await player.press("Mute");
      await player.waitForBar(1);
      const knocks = await player.evaluate("notes");
      await player.keyUp(space);
      assert.equal(knocks > 0, !isMuted);
      assert.equal((await player.evaluate("notes")) > knocks, !isMuted);
    });
  }
}
