#!/usr/bin/env node
// The notice of a link that wasn't copied, on phones.
import assert from "node:assert/strict";
import { test } from "node:test";
import { browserWith, openPlayer } from "./support/player.mjs";

const receipt = { order: 79302, releases: [1, 1, 1, 1, 1, 1, 1], place: "receipt" };
const screens = [[320, 568], [360, 780], [390, 800]];

// Each is the query of a link, and the button that copies it.
const links = [
  ["?practice=79302&piece=6&aids=1&way=hold", "Copy link"],
  ["?order=79302", "Copy a challenge"],
];

const refuseToCopy = `navigator.clipboard.writeText = () => Promise.reject(new DOMException("", "NotAllowedError"))`;

async function failToCopy(player, screen, [query, button], path = "/") {
  await player.resize(screen, { isPhone: true });
  await player.visit(`/${query}`, { atStart: refuseToCopy });
  await player.evaluate(`history.replaceState(history.state, "", "${path}")`);
  await player.press(button);
  await player.until(`document.querySelector(".toast")?.getAnimations().length === 0`);
  assert.ok((await player.textOf(".toast")).includes(player.origin + path + query));
}

function assertInside(outer, inner) {
  const isInside =
    outer.left <= inner.left && inner.right <= outer.right && outer.top <= inner.top && inner.bottom <= outer.bottom;
  assert.ok(isInside, `${JSON.stringify(inner)} is outside ${JSON.stringify(outer)}`);
}

async function assertReadable(player) {
  const [notice] = await player.boxesOf(".toast");
  assertInside(notice, await player.evaluate(`{
    const text = new Range();
    text.selectNodeContents(document.querySelector(".toast span"));
    text.getBoundingClientRect().toJSON();
  }`));
}

async function assertCloses(player, [width, height]) {
  const [notice] = await player.boxesOf(".toast");
  const [cross] = await player.boxesOf(".toast button");
  assertInside({ left: 0, top: 0, right: width, bottom: height }, notice);
  assertInside(notice, cross);
  await player.tap({ x: cross.x + cross.width / 2, y: cross.y + cross.height / 2 });
  await player.until(`!document.querySelector(".toast")`);
}

for (const link of links) {
  test(`the notice after ${link[1]} shows the whole link, and a tap on its × closes it`, async context => {
    const player = await openPlayer(await browserWith(context, { evening: receipt }));
    for (const screen of screens) {
      await failToCopy(player, screen, link);
      await assertReadable(player);
      await assertCloses(player, screen);
    }
  });
}

// No line can break between these letters, and they're the widest.
const pathOf = letters => `/${"W".repeat(letters)}/`;

for (const link of links) {
  test(`the notice after ${link[1]} shows the whole link and closes, however wide the page's address is`, async context => {
    const player = await openPlayer(await browserWith(context, { evening: receipt }));
    for (const screen of [...screens, [1280, 800]]) {
      for (const letters of [25, 250]) {
        await failToCopy(player, screen, link, pathOf(letters));
        await assertReadable(player);
        await assertCloses(player, screen);
      }
    }
  });
}

test("a link that's more than a screenful still leaves the × in reach", async context => {
  const player = await openPlayer(await browserWith(context));
  await failToCopy(player, screens[0], links[0], pathOf(2000));
  await assertCloses(player, screens[0]);
});

test("a link that wasn't copied has just its four parts, fits a phone, and leaves the round as it is", async context => {
  const evening = { order: 1, releases: [7, 6], place: "verdict" };
  const player = await openPlayer(await browserWith(context, { evening }));
  await player.resize([390, 800], { isPhone: true });
  await player.visit("/?order=1&from=chat#top", { atStart: refuseToCopy });
  for (const label of ["Try it again", "No aids", "Bar by bar", "Helps", "Copy link"]) await player.press(label);
  await player.waitFor("[data-kind=error]");
  const [, shown] = (await player.textOf("[data-kind=error]")).match(/The link is ([!-~]+)/);
  assert.equal(shown, `${player.origin}/?practice=1&piece=2&aids=4&way=bars`);
  assert.match(await player.textOf(".answer"), /^Right. Bar 1 helps/);
  assert.ok(await player.evaluate(`{
    const toast = document.querySelector("[data-kind=error]");
    toast.getBoundingClientRect().right <= 390 && toast.scrollWidth <= toast.clientWidth;
  }`));
});
