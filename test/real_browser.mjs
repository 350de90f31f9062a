#!/usr/bin/env node
// What a page test has no step for, tried on the built site in a real Chromium.
import assert from "node:assert/strict";
import { after, test } from "node:test";
import { openBrowser } from "./support/chromium.mjs";

const browser = await openBrowser();
const tab = await browser.openTab();
after(browser.close);

// Each test has a fresh page with nothing saved, which counts the notes that it starts.
await tab.send("Page.addScriptToEvaluateOnNewDocument", {
  source: `
    window.notes = 0;
    const start = OscillatorNode.prototype.start;
    OscillatorNode.prototype.start = function (when) { notes += 1; start.call(this, when); };`,
});

async function visit(url, selector) {
  await tab.evaluate("window.isOld = true");
  await tab.send("Page.navigate", { url });
  await tab.until(`!window.isOld && !!document.querySelector("${selector}")`);
}

// The last game is left first, or a bar that landed in it could be stored after the clearing.
async function openGame() {
  await visit("about:blank", "body");
  await tab.send("Storage.clearDataForOrigin", { origin: tab.origin, storageTypes: "all" });
  await visit(`${tab.origin}/?order=1`, "#hold");
}

async function textOf(selector) {
  await tab.evaluate("new Promise(done => requestAnimationFrame(() => requestAnimationFrame(done)))");
  return tab.evaluate(`document.querySelector("${selector}")?.textContent`);
}

const waitForBar = number => tab.until(`document.querySelector("#added").textContent >= ${number}`);
const click = selector => tab.evaluate(`document.querySelector("${selector}").click()`);

const holding = "Let go when it's rigid";

const space = { key: " ", code: "Space" };
const keyDown = key => tab.send("Input.dispatchKeyEvent", { type: "keyDown", ...key });
const keyUp = key => tab.send("Input.dispatchKeyEvent", { type: "keyUp", ...key });

test("losing the focus pauses the hold, though the tab is still in sight", async () => {
  await openGame();
  await keyDown(space);
  await tab.evaluate(`document.body.appendChild(document.createElement("iframe")).contentWindow.focus()`);
  assert.equal(await textOf("#hold"), "Hold to carry on");
  assert.equal(await tab.evaluate("document.visibilityState"), "visible");
});

for (const wasMuted of [false, true]) {
  for (const isMuted of [false, true]) {
    test(`sounds follow Mute as it is now (was ${wasMuted} on taking hold, is ${isMuted})`, async () => {
      await openGame();
      if (wasMuted) await click("[aria-label=Mute]");
      await keyDown(space);
      if (isMuted !== wasMuted) await click("[aria-label=Mute]");
      await waitForBar(1);
      const knocks = await tab.evaluate("notes");
      await keyUp(space);
      assert.equal(knocks > 0, !isMuted);
      assert.equal((await tab.evaluate("notes")) > knocks, !isMuted);
    });
  }
}

// On a Mac, Space is called a no-break space while Option is down.
test("a key lets go even if its name has changed since it took hold", async () => {
  await openGame();
  await keyDown(space);
  assert.equal(await textOf("#hold"), holding);
  await keyUp({ ...space, key: "\u00a0" });
  assert.notEqual(await textOf("#hold"), holding);
});

test("one Enter key can't let go for the other", async () => {
  const [enter, keypadEnter] = ["Enter", "NumpadEnter"].map(code => ({ key: "Enter", code }));
  await openGame();
  await tab.evaluate(`document.querySelector("#hold").focus()`);
  await keyDown(enter);
  await keyDown(keypadEnter);
  await keyUp(keypadEnter);
  assert.equal(await textOf("#hold"), holding);
  await keyUp(enter);
  assert.notEqual(await textOf("#hold"), holding);
});

const buttonBits = { left: 1, right: 2, middle: 4 };

// A mouse that's over the hold button, and remembers which of its own buttons are down.
async function mouseOverHold() {
  const box = await tab.evaluate(`document.querySelector("#hold").getBoundingClientRect().toJSON()`);
  let buttons = 0;
  let x = box.x + 30;
  const send = (type, button) =>
    tab.send("Input.dispatchMouseEvent", { type, button, buttons, x, y: box.y + 30, clickCount: 1 });

  return {
    toggle(button) {
      buttons ^= buttonBits[button];
      return send(buttons & buttonBits[button] ? "mousePressed" : "mouseReleased", button);
    },
    move() {
      x += 5;
      return send("mouseMoved", buttons & buttonBits.left ? "left" : "none");
    },
  };
}

test("lifting the mouse's button lets go, even with the right one down", async () => {
  await openGame();
  const mouse = await mouseOverHold();
  for (const button of ["left", "right", "left"]) await mouse.toggle(button);
  const label = await textOf("#hold");
  await mouse.toggle("right");
  assert.notEqual(label, holding);
});

test("a hold lasts just as long as the left button is down, whatever the others do", async () => {
  for (const other of ["right", "middle"]) {
    for (const liftedAt of [0, 1, 2]) {
      const toggles = ["left", ...[other, other].toSpliced(liftedAt, 0, "left")];
      await openGame();
      const mouse = await mouseOverHold();
      const seen = [];
      for (const button of toggles) {
        await mouse.toggle(button);
        seen.push((await textOf("#hold")) === holding);
        await mouse.move();
        seen.push((await textOf("#hold")) === holding);
      }

      const wanted = toggles.flatMap((_, at) => [at <= liftedAt, at <= liftedAt]);
      assert.deepEqual(seen, wanted, toggles.join(", "));
    }
  }
});

test("Space doesn't take hold behind the question, even when nothing has the focus", async () => {
  await openGame();
  await click(".start-over");
  await tab.until(`!!document.querySelector("dialog[open]")`);
  await tab.evaluate("document.activeElement.blur()");
  await keyDown(space);
  const label = await textOf("#hold");
  await keyUp(space);
  assert.equal(label, "Press and hold");
});

test("the longest evening comes back, and this says how long that takes", async context => {
  await openGame();
  const evening = { order: 1, releases: [6, 7, 6, 5, 8, 8, 7], place: "receipt" };
  await tab.evaluate(`localStorage.setItem("evening", '${JSON.stringify(evening)}')`);
  await visit(tab.origin, "h2");
  context.diagnostic(`${await tab.evaluate("Math.round(performance.now())")} ms`);
  assert.equal(await textOf("#total"), "460 of 700");
});

test("a long link opens in front of the longest evening, and this says how long that takes", async context => {
  await openGame();
  const evening = { order: 1, releases: [6, 7, 6, 5, 8, 8, 7], place: "receipt" };
  await tab.evaluate(`localStorage.setItem("evening", '${JSON.stringify(evening)}')`);
  await visit(`${tab.origin}/?${"a=b&".repeat(1500)}practice=99999&piece=6&way=bars`, ".question");
  context.diagnostic(`${await tab.evaluate("Math.round(performance.now())")} ms`);
  assert.equal(await textOf("h2"), "SKÅL");
  await tab.until(`location.search === ""`);
  await click(".on-wall button");
  assert.equal(await textOf("#total"), "460 of 700");
});

test("the last of the most bars is explained, and this says how long that takes", async context => {
  await openGame();
  const evening = { order: 3, releases: [1, 1, 1, 1, 1, 16], place: "verdict" };
  await tab.evaluate(`localStorage.setItem("evening", '${JSON.stringify(evening)}')`);
  await visit(tab.origin, ".chip");
  const start = Date.now();
  await click(".chip:last-child");
  assert.match(await textOf(".story"), /^Bar 16 went into .* held by braces /);
  context.diagnostic(`${Date.now() - start} ms`);
});

const press = label =>
  tab.evaluate(`[...document.querySelectorAll("button")].find(it => it.textContent.startsWith("${label}")).click()`);

test("the workshop's buttons stay put when the replay brings a scroll bar", async context => {
  await tab.send("Emulation.setDeviceMetricsOverride", { width: 1280, height: 500, deviceScaleFactor: 1, mobile: false });
  context.after(() => tab.send("Emulation.clearDeviceMetricsOverride"));
  await openGame();
  await visit(`${tab.origin}/?practice=1&piece=2&aids=4&way=bars`, ".question");
  const places = () =>
    tab.evaluate(`[...document.querySelectorAll(".calls button, .actions > *")].map(it => it.getBoundingClientRect().toJSON())`);
  const scrolls = () => tab.evaluate(`(it => it.scrollHeight > it.clientHeight)(document.querySelector(".paper"))`);
  const before = await places();
  assert.ok(!(await scrolls()));
  for (const label of Array(6).fill(["Next bar", "Helps"]).flat()) await press(label);
  await press("3");
  assert.match(await textOf(".tally"), /^3 of 6 calls right/);
  assert.ok(await scrolls());
  assert.deepEqual(await places(), before);
});

// A phone gives a tap to the nearest button that the finger covers, if there's none at its middle.
test("a broad finger at the edge of where Next bar was doesn't press a neighbor", async context => {
  await tab.send("Emulation.setDeviceMetricsOverride", { width: 390, height: 800, deviceScaleFactor: 1, mobile: true });
  await tab.send("Emulation.setTouchEmulationEnabled", { enabled: true });
  context.after(() => tab.send("Emulation.clearDeviceMetricsOverride"));
  context.after(() => tab.send("Emulation.setTouchEmulationEnabled", { enabled: false }));
  await openGame();
  await visit(`${tab.origin}/?practice=1&piece=2&aids=4&way=bars`, ".question");
  const spot = await tab.evaluate(`document.querySelector("[aria-label='Next bar']").getBoundingClientRect().toJSON()`);
  for (const label of Array(6).fill(["Next bar", "Helps"]).flat()) await press(label);
  await tab.evaluate(`window.taps = 0; addEventListener("click", () => taps += 1)`);
  for (const [at, y] of [spot.top + 2, spot.top + 20, spot.bottom - 2].entries()) {
    const finger = { x: spot.left + 1, y, radiusX: 20, radiusY: 20 };
    await tab.send("Input.dispatchTouchEvent", { type: "touchStart", touchPoints: [finger] });
    await tab.send("Input.dispatchTouchEvent", { type: "touchEnd", touchPoints: [] });
    await tab.until(`taps > ${at}`);
    assert.match((await textOf(".tally")) ?? "", /^3 of 6 calls right/);
  }
});

test("a browser that won't copy shows the link, all of it within a phone's screen", async context => {
  await tab.send("Emulation.setDeviceMetricsOverride", { width: 390, height: 800, deviceScaleFactor: 1, mobile: true });
  context.after(() => tab.send("Emulation.clearDeviceMetricsOverride"));
  await openGame();
  const evening = { order: 1, releases: [7, 6], place: "verdict" };
  await tab.evaluate(`localStorage.setItem("evening", '${JSON.stringify(evening)}')`);
  await visit(`${tab.origin}/?order=1&from=chat#top`, ".verdict");
  await tab.evaluate(`navigator.clipboard.writeText = () => Promise.reject(new DOMException("", "NotAllowedError"))`);
  for (const label of ["Try it again", "No aids", "Bar by bar", "Helps", "Copy link"]) {
    await press(label);
    await textOf("h2");
  }

  await tab.until(`!!document.querySelector("[data-kind=error]")`);
  const link = (await textOf("[data-kind=error]")).match(/The link is ([!-~]+)/)[1];
  assert.equal(link, `${tab.origin}/?practice=1&piece=2&aids=4&way=bars`);
  assert.match(await textOf(".answer"), /^Right. Bar 1 helps/);
  assert.ok(await tab.evaluate(`{
    const toast = document.querySelector("[data-kind=error]");
    toast.getBoundingClientRect().right <= 390 && toast.scrollWidth <= toast.clientWidth;
  }`));
});

// IndexedDB is where the backups are.
const brokenDatabases = {
  refuses: `() => { throw new DOMException("", "UnknownError"); }`,
  "never answers": "() => new EventTarget()",
};

for (const [fault, open] of Object.entries(brokenDatabases)) {
  test(`the page opens if IndexedDB ${fault}, and what it backed up is there next time`, async () => {
    await openGame();
    await keyDown(space);
    await waitForBar(1);
    await keyUp(space);
    await tab.until(`!!document.querySelector(".verdict")`);
    await tab.evaluate("localStorage.clear()");
    const { identifier } = await tab.send("Page.addScriptToEvaluateOnNewDocument", {
      source: `indexedDB.open = ${open}`,
    });

    await visit(tab.origin, "#hold");
    await tab.send("Page.removeScriptToEvaluateOnNewDocument", { identifier });
    await visit(tab.origin, "h2");
    assert.equal(await textOf(".verdict h3"), "Too soon");
  });
}

test("until the page has opened, the keys, the settings and leaving the window do no harm", async () => {
  await openGame();
  const { identifier } = await tab.send("Page.addScriptToEvaluateOnNewDocument", {
    source: `indexedDB.open = ${brokenDatabases["never answers"]}`,
  });

  await visit(tab.origin, "h1");
  await tab.send("Page.removeScriptToEvaluateOnNewDocument", { identifier });
  const masthead = await textOf("body");
  for (const key of [space, { key: "h", code: "KeyH" }]) {
    await keyDown(key);
    await keyUp(key);
  }

  await press("Slower");
  await tab.evaluate(`for (const type of ["blur", "focus"]) dispatchEvent(new Event(type))`);
  assert.equal(await textOf("body"), masthead);
  await tab.until(`!!document.querySelector("#hold")`);
  assert.equal(await textOf("#hold"), "Press and hold");
});

test("the game plays in a browser that refuses all storage", async () => {
  const { identifier } = await tab.send("Page.addScriptToEvaluateOnNewDocument", {
    source: `
      for (const name of ["localStorage", "sessionStorage", "indexedDB"]) {
        Object.defineProperty(window, name, { get() { throw new DOMException("", "SecurityError"); } });
      }`,
  });

  await visit(tab.origin, "#hold");
  await tab.send("Page.removeScriptToEvaluateOnNewDocument", { identifier });
  await keyDown(space);
  await waitForBar(1);
  await keyUp(space);
  await tab.until(`!!document.querySelector(".verdict")`);
  await click(".onward");
  assert.equal(await textOf("h2"), "TYSTNAD");
});
