// Someone playing in a tab of a real Chromium, with a clock that hurries.
import { setTimeout } from "node:timers/promises";
import { openBrowser } from "./chromium.mjs";

// Order 2's wardrobe was let go on time, and its clock was left with 3 bars in.
export const order2 = { order: 2, releases: [6], place: { in_hand: 3 } };
export const link = "/?practice=1&piece=2&aids=4&way=bars";

const place = "#score, h2, #added, .verdict h3, #hold, #total, #best";

// Each frame counts as a tenth of a second, until `lastBar` is in. The tab also counts the pages
// that it has shown, and those that came out of the browser's back/forward cache, and notes the
// first place that each one drew.
const setUp = `
  let now = 0;
  const request = requestAnimationFrame;
  window.hasLastBar = () => document.querySelector("#added")?.textContent >= window.lastBar;
  window.requestAnimationFrame = draw => request(() => draw(now += hasLastBar() ? 0 : 100));
  window.textOf = selector => [...document.querySelectorAll(selector)].map(it => it.textContent).join(" | ");
  new MutationObserver(() => window.firstPlace ||= textOf("${place}"))
    .observe(document, { childList: true, subtree: true });
  addEventListener("pageshow", ({ persisted }) => {
    for (const count of persisted ? ["shown", "cached"] : ["shown"]) {
      sessionStorage[count] = Number(sessionStorage[count] ?? 0) + 1;
    }
  });`;

// A new browser for this test, with these values in its local storage.
export async function browserWith(context, stored = {}) {
  const browser = await openBrowser();
  context.after(browser.close);
  const tab = await browser.openTab();
  await tab.send("Page.navigate", { url: `${browser.origin}/icon.svg` });
  await tab.until(`location.pathname === "/icon.svg"`);
  for (const [key, value] of Object.entries(stored)) {
    await tab.evaluate(`localStorage.setItem("${key}", '${JSON.stringify(value)}')`);
  }

  return browser;
}

export async function openPlayer(browser, address = "/") {
  const tab = await browser.openTab();
  await tab.send("Page.addScriptToEvaluateOnNewDocument", { source: setUp });
  const drawn = "new Promise(done => requestAnimationFrame(() => requestAnimationFrame(() => done(true))))";
  const key = type => tab.send("Input.dispatchKeyEvent", { type, key: " ", code: "Space" });

  async function navigate(method, params) {
    const shown = await tab.evaluate(`location.origin === "null" ? 0 : sessionStorage.shown`);
    await tab.send(method, params);
    await tab.until(`sessionStorage.shown > ${shown} && ${drawn}.then(() => !!document.querySelector("h2"))`);
  }

  async function go(steps) {
    const { currentIndex, entries } = await tab.send("Page.getNavigationHistory");
    await navigate("Page.navigateToHistoryEntry", { entryId: entries[currentIndex + steps].id });
  }

  async function textOf(selector) {
    await tab.evaluate(drawn);
    return tab.evaluate(`textOf("${selector}")`);
  }

  async function press(label) {
    const button = `[...document.querySelectorAll("button")].find(it => it.textContent.startsWith("${label}"))`;
    await tab.until(`!!${button}`);
    await tab.evaluate(`${button}.click()`);
    await tab.evaluate(drawn);
  }

  async function holdUntil(bars) {
    await tab.evaluate(`lastBar = ${bars}`);
    await key("keyDown");
    await tab.until("hasLastBar()");
  }

  async function letGoAfter(bars) {
    await holdUntil(bars);
    await key("keyUp");
    await tab.evaluate("lastBar = undefined");
    await tab.until(`!!document.querySelector(".verdict")`);
  }

  const player = {
    ...tab,
    go,
    textOf,
    press,
    holdUntil,
    letGoAfter,
    visit: address => navigate("Page.navigate", { url: browser.origin + address }),
    reload: () => navigate("Page.reload"),
    place: () => textOf(place),
    async playOn() {
      await letGoAfter(4);
      await press("Next piece");
      await letGoAfter(3);
    },
    async startOver() {
      await press("Start over");
      await press("Yes, start over");
    },
  };

  await player.visit(address);
  return player;
}

// README.md promises whatever happened two seconds before.
export async function killAndOpen(browser, address = "/") {
  await setTimeout(2000);
  await browser.killAndRestart();
  return openPlayer(browser, address);
}
