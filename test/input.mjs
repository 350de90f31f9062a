#!/usr/bin/env node
// The focus, the keys and the mouse, where a page test has no step for them.
import assert from "node:assert/strict";
import { test } from "node:test";
import { openGame, space } from "./support/player.mjs";

const isHolding = async player => (await player.textOf("#hold")) === "Let go when it's rigid";

test("losing the focus pauses the hold, though the tab is still in sight", async context => {
  const player = await openGame(context);
  await player.keyDown(space);
  await player.evaluate(`document.body.appendChild(document.createElement("iframe")).contentWindow.focus()`);
  assert.equal(await player.textOf("#hold"), "Hold to carry on");
  assert.equal(await player.evaluate("document.visibilityState"), "visible");
});

// On a Mac, Space is called a no-break space while Option is down.
test("a key lets go even if its name has changed since it took hold", async context => {
  const player = await openGame(context);
  await player.keyDown(space);
  assert.ok(await isHolding(player));
  await player.keyUp({ ...space, key: "\u00a0" });
  assert.ok(!(await isHolding(player)));
});

test("one Enter key can't let go for the other", async context => {
  const [enter, keypadEnter] = ["Enter", "NumpadEnter"].map(code => ({ key: "Enter", code }));
  const player = await openGame(context);
  await player.evaluate(`document.querySelector("#hold").focus()`);
  await player.keyDown(enter);
  await player.keyDown(keypadEnter);
  await player.keyUp(keypadEnter);
  assert.ok(await isHolding(player));
  await player.keyUp(enter);
  assert.ok(!(await isHolding(player)));
});

test("Space doesn't take hold behind Start over's question, even when nothing has the focus", async context => {
  const player = await openGame(context);
  await player.press("Start over");
  await player.waitFor("dialog[open]");
  await player.evaluate("document.activeElement.blur()");
  await player.keyDown(space);
  assert.equal(await player.textOf("#hold"), "Press and hold");
});

const buttonBits = { left: 1, right: 2, middle: 4 };

// A mouse that's over the hold button, and remembers which of its own buttons are down.
async function mouseOverHold(player) {
  const [box] = await player.boxesOf("#hold");
  let buttons = 0;
  let x = box.x + 30;
  const send = (type, button) =>
    player.send("Input.dispatchMouseEvent", { type, button, buttons, x, y: box.y + 30, clickCount: 1 });

  return {
    toggle(button) {
      buttons ^= buttonBits[button];
      return send(buttons & buttonBits[button] ? "mousePressed" : "mouseReleased", button);
    },
    move() {
      x += 5;
      return send("mouseMoved", buttons & buttonBits.left ? "left" : "none");
    },
  };
}

test("lifting the mouse's button lets go, even with the right one down", async context => {
  const player = await openGame(context);
  const mouse = await mouseOverHold(player);
  for (const button of ["left", "right", "left"]) await mouse.toggle(button);
  assert.ok(!(await isHolding(player)));
});

for (const other of ["right", "middle"]) {
  for (const liftedAt of [0, 1, 2]) {
    const toggles = ["left", ...[other, other].toSpliced(liftedAt, 0, "left")];
    test(`a hold lasts just as long as the left button is down (${toggles.join(", ")})`, async context => {
      const player = await openGame(context);
      const mouse = await mouseOverHold(player);
      const seen = [];
      for (const button of toggles) {
        await mouse.toggle(button);
        seen.push(await isHolding(player));
        await mouse.move();
        seen.push(await isHolding(player));
      }

      assert.deepEqual(seen, toggles.flatMap((_, at) => [at <= liftedAt, at <= liftedAt]));
    });
  }
}
