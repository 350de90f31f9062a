#!/usr/bin/env node
// The notice of a link that wasn't copied, on phones.
import assert from "node:assert/strict";
import { test } from "node:test";
import { browserWith, openPlayer } from "./support/player.mjs";

const receipt = { order: 79302, releases: [1, 1, 1, 1, 1, 1, 1], place: "receipt" };
const screens = [[320, 568], [360, 780], [390, 800]];

// Each is the query of a link, and the button that copies it.
const links = [
  ["?practice=79302&piece=6&aids=1&way=hold", "Copy link"],
  ["?order=79302", "Copy a challenge"],
];

async function failToCopy(player, [width, height], [query, button], path = "/") {
  await player.send("Emulation.setTouchEmulationEnabled", { enabled: true });
  await player.send("Emulation.setDeviceMetricsOverride", { width, height, deviceScaleFactor: 1, mobile: true });
  await player.visit(`/${query}`);
  await player.evaluate(`
    history.replaceState(history.state, "", "${path}");
    navigator.clipboard.writeText = () => Promise.reject(new DOMException("", "NotAllowedError"));`);
  await player.press(button);
  await player.until(`document.querySelector(".toast")?.getAnimations().length === 0`);
  assert.ok((await player.textOf(".toast")).includes(player.origin + path + query));
}

const boxOf = (player, part) => player.evaluate(`(${part}).getBoundingClientRect().toJSON()`);

function assertInside(outer, inner) {
  const isInside =
    outer.left <= inner.left && inner.right <= outer.right && outer.top <= inner.top && inner.bottom <= outer.bottom;
  assert.ok(isInside, `${JSON.stringify(inner)} is outside ${JSON.stringify(outer)}`);
}

async function assertReadable(player) {
  const text = `{ const range = new Range(); range.selectNodeContents(document.querySelector(".toast span")); return range; }`;
  assertInside(await boxOf(player, `document.querySelector(".toast")`), await boxOf(player, `(() => ${text})()`));
}

async function assertCloses(player, [width, height]) {
  const notice = await boxOf(player, `document.querySelector(".toast")`);
  const cross = await boxOf(player, `document.querySelector(".toast button")`);
  assertInside({ left: 0, top: 0, right: width, bottom: height }, notice);
  assertInside(notice, cross);
  const finger = { x: cross.x + cross.width / 2, y: cross.y + cross.height / 2 };
  await player.send("Input.dispatchTouchEvent", { type: "touchStart", touchPoints: [finger] });
  await player.send("Input.dispatchTouchEvent", { type: "touchEnd", touchPoints: [] });
  await player.until(`!document.querySelector(".toast")`);
}

for (const link of links) {
  test(`the notice after ${link[1]} shows the whole link, and a tap on its × closes it`, async context => {
    const player = await openPlayer(await browserWith(context, { evening: receipt }));
    for (const screen of screens) {
      await failToCopy(player, screen, link);
      await assertReadable(player);
      await assertCloses(player, screen);
    }
  });
}

// No line can break between these letters, and they're the widest.
const pathOf = letters => `/${"W".repeat(letters)}/`;

for (const link of links) {
  test(`so does the one after ${link[1]}, however wide the page's address is`, async context => {
    const player = await openPlayer(await browserWith(context, { evening: receipt }));
    for (const screen of [...screens, [1280, 800]]) {
      for (const letters of [25, 250]) {
        await failToCopy(player, screen, link, pathOf(letters));
        await assertReadable(player);
        await assertCloses(player, screen);
      }
    }
  });
}

test("a link that's more than a screenful still leaves the × in reach", async context => {
  const player = await openPlayer(await browserWith(context));
  await failToCopy(player, screens[0], links[0], pathOf(2000));
  await assertCloses(player, screens[0]);
});
