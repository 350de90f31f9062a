#!/usr/bin/env node
// A browser that won't read the backups, or won't store anything.
import assert from "node:assert/strict";
import { test } from "node:test";
import { browserWith, openGame, openPlayer, space } from "./support/player.mjs";

// IndexedDB is where the backups are.
const brokenDatabases = {
  refuses: `indexedDB.open = () => { throw new DOMException("", "UnknownError"); }`,
  "never answers": "indexedDB.open = () => new EventTarget()",
};

const refuseEverything = `
  for (const name of ["localStorage", "sessionStorage", "indexedDB"]) {
    Object.defineProperty(window, name, { get() { throw new DOMException("", "SecurityError"); } });
  }`;

for (const [fault, atStart] of Object.entries(brokenDatabases)) {
  test(`the page opens if IndexedDB ${fault}, and what it backed up is there next time`, async context => {
    const player = await openGame(context);
    await player.letGoAfter(1);
    await player.evaluate("localStorage.clear()");
    await player.visit("/", { atStart, part: "#hold" });
    await player.visit("/");
    assert.equal(await player.textOf(".verdict h3"), "Too soon");
  });
}

test("until the page has opened, the keys, the settings and leaving the window do no harm", async context => {
  const player = await openGame(context);
  await player.visit("/", { atStart: brokenDatabases["never answers"], part: "h1" });
  const masthead = await player.textOf("body");
  for (const key of [space, { key: "h", code: "KeyH" }]) {
    await player.keyDown(key);
    await player.keyUp(key);
  }

  await player.press("Slower");
  await player.evaluate(`for (const type of ["blur", "focus"]) dispatchEvent(new Event(type))`);
  assert.equal(await player.textOf("body"), masthead);
  await player.waitFor("#hold");
  assert.equal(await player.textOf("#hold"), "Press and hold");
});

test("the game plays in a browser that refuses all storage", async context => {
  const player = await openPlayer(await browserWith(context), "/", { atStart: refuseEverything });
  await player.letGoAfter(1);
  await player.press("Next piece");
  assert.equal(await player.textOf("h2"), "TYSTNAD");
});
