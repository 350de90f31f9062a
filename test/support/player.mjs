// Someone playing in a tab of a real Chromium. Every script takes its steps through this.
import { setTimeout } from "node:timers/promises";
import { openBrowser } from "./chromium.mjs";

// Order 2's wardrobe was let go on time, and its clock was left with 3 bars in.
export const order2 = { order: 2, releases: [6], place: { in_hand: 3 } };
export const link = "/?practice=1&piece=2&aids=4&way=bars";
export const space = { key: " ", code: "Space" };

// It reads what `place` does in the page tests.
const place = "#score, h2, #added, .verdict h3, .points, #hold";

// The tab counts the pages that it has shown, and those that came out of the browser's back/forward
// cache, and notes the first place that each one drew.
const watch = `
  window.counts = sessionStorage;
  window.hasLastBar = () => document.querySelector("#added")?.textContent >= window.lastBar;
  window.textOf = selector => [...document.querySelectorAll(selector)].map(it => it.textContent).join(" | ");
  new MutationObserver(() => window.firstPlace ||= textOf("${place}"))
    .observe(document, { childList: true, subtree: true });
  addEventListener("pageshow", ({ persisted }) => {
    for (const count of persisted ? ["shown", "cached"] : ["shown"]) {
      counts[count] = Number(counts[count] ?? 0) + 1;
    }
  });`;

// Each frame counts as a tenth of a second, until `lastBar` is in.
const hurry = `
  let now = 0;
  const request = requestAnimationFrame;
  window.requestAnimationFrame = draw => request(() => draw(now += hasLastBar() ? 0 : 100));`;

// A new browser for this test, with these values in its local storage.
export async function browserWith(context, stored = {}) {
  const browser = await openBrowser();
  context.after(browser.close);
  const tab = await browser.openTab();
  await tab.send("Page.navigate", { url: `${browser.origin}/icon.svg` });
  await tab.until(`location.pathname === "/icon.svg"`);
  for (const [key, value] of Object.entries(stored)) {
    await tab.evaluate(`localStorage.setItem("${key}", '${JSON.stringify(value)}')`);
  }

  return browser;
}

// The clock hurries, unless a test needs it to keep real time. `atStart` is as for `visit`.
export async function openPlayer(browser, address = "/", { hurries = true, atStart = "" } = {}) {
  const tab = await browser.openTab();
  const runAtStart = source => tab.send("Page.addScriptToEvaluateOnNewDocument", { source });
  const drawn = "new Promise(done => requestAnimationFrame(() => requestAnimationFrame(() => done(true))))";
  const keyDown = key => tab.send("Input.dispatchKeyEvent", { type: "keyDown", ...key });
  const keyUp = key => tab.send("Input.dispatchKeyEvent", { type: "keyUp", ...key });
  const waitFor = selector => tab.until(`${drawn}.then(() => !!document.querySelector("${selector}"))`);

  async function navigate(method, params, part = "h2") {
    const shown = await tab.evaluate("window.counts?.shown ?? 0");
    await tab.send(method, params);
    await tab.until(`counts.shown > ${shown}`);
    await waitFor(part);
  }

  // The script `atStart` runs before the page's own. The visit is over once the page shows `part`.
  async function visit(address, { atStart = "", part } = {}) {
    const { identifier } = await runAtStart(atStart);
    await navigate("Page.navigate", { url: browser.origin + address }, part);
    await tab.send("Page.removeScriptToEvaluateOnNewDocument", { identifier });
  }

  async function go(steps) {
    const { currentIndex, entries } = await tab.send("Page.getNavigationHistory");
    await navigate("Page.navigateToHistoryEntry", { entryId: entries[currentIndex + steps].id });
  }

  async function textOf(selector) {
    await tab.evaluate(drawn);
    return tab.evaluate(`textOf("${selector}")`);
  }

  const boxesOf = selector =>
    tab.evaluate(`[...document.querySelectorAll("${selector}")].map(it => it.getBoundingClientRect().toJSON())`);

  async function press(label) {
    const button = `[...document.querySelectorAll("button")].find(it => (it.textContent || it.ariaLabel).startsWith("${label}"))`;
    await tab.until(`!!${button}`);
    await tab.evaluate(`${button}.click()`);
    await tab.evaluate(drawn);
  }

  async function tap(finger) {
    await tab.send("Input.dispatchTouchEvent", { type: "touchStart", touchPoints: [finger] });
    await tab.send("Input.dispatchTouchEvent", { type: "touchEnd", touchPoints: [] });
  }

  async function resize([width, height], { isPhone = false } = {}) {
    await tab.send("Emulation.setTouchEmulationEnabled", { enabled: isPhone });
    await tab.send("Emulation.setDeviceMetricsOverride", { width, height, deviceScaleFactor: 1, mobile: isPhone });
  }

  async function waitForBar(number) {
    await tab.evaluate(`lastBar = ${number}`);
    await tab.until("hasLastBar()");
  }

  async function holdUntil(bars) {
    await tab.evaluate(`lastBar = ${bars}`);
    await keyDown(space);
    await tab.until("hasLastBar()");
  }

  async function letGoAfter(bars) {
    await holdUntil(bars);
    await keyUp(space);
    await tab.evaluate("lastBar = undefined");
    await waitFor(".verdict");
  }

  await runAtStart(hurries ? watch + hurry : watch);
  await visit(address, { atStart });
  return {
    ...tab,
    visit,
    go,
    reload: () => navigate("Page.reload"),
    resize,
    keyDown,
    keyUp,
    press,
    tap,
    holdUntil,
    letGoAfter,
    waitFor,
    waitForBar,
    textOf,
    boxesOf,
    place: () => textOf(place),
    keptEvening: () => tab.evaluate("localStorage.evening"),
    async playOn() {
      await letGoAfter(4);
      await press("Next piece");
      await letGoAfter(3);
    },
    async startOver() {
      await press("Start over");
      await press("Yes, start over");
    },
  };
}

// Order 1 in a new browser, in real time, so that a short press is a quick click.
export async function openGame(context, atStart) {
  return openPlayer(await browserWith(context), "/?order=1", { hurries: false, atStart });
}

// README.md promises whatever happened two seconds before.
export async function killAndOpen(browser, address = "/") {
  await setTimeout(2000);
  await browser.killAndRestart();
  return openPlayer(browser, address);
}
