// Serves the built site, and drives a real Chromium through its DevTools protocol.
import { spawn } from "node:child_process";
import { once } from "node:events";
import { mkdtempSync, readFileSync, rmSync } from "node:fs";
import { createServer } from "node:http";
import { tmpdir } from "node:os";
import { extname, join } from "node:path";

const types = { ".html": "text/html", ".js": "text/javascript", ".css": "text/css", ".svg": "image/svg+xml" };

export async function openBrowser() {
  const server = createServer(serve).listen(0, "127.0.0.1");
  await once(server, "listening");
  const origin = `http://127.0.0.1:${server.address().port}`;
  const profile = mkdtempSync(join(tmpdir(), "let-go-"));
  let { chromium, call } = start(profile);

  async function quit() {
    call("Browser.close");
    await once(chromium, "exit");
  }

  // Its processes are a group of their own, so they all go at once, with no time to save anything.
  async function kill() {
    process.kill(-chromium.pid, "SIGKILL");
    await once(chromium, "exit");
  }

  async function restartAfter(stop) {
    await stop();
    ({ chromium, call } = start(profile));
  }

  async function close() {
    await quit();
    server.close();
    rmSync(profile, { recursive: true, force: true, maxRetries: 10 });
  }

  return {
    origin,
    openTab: () => openTab(call, origin),
    quitAndRestart: () => restartAfter(quit),
    killAndRestart: () => restartAfter(kill),
    close,
  };
}

function start(profile) {
  const flags = ["--headless", "--remote-debugging-pipe", `--user-data-dir=${profile}`];

  // This is the setting that stet's own page tests go by.
  if (process.env.STET_NO_BROWSER_SANDBOX === "1") flags.push("--no-sandbox");
  const chromium = spawn(process.env.CHROME_PATH ?? "chromium", flags, {
    stdio: ["ignore", "ignore", "ignore", "pipe", "pipe"],
    detached: true,
  });

  return { chromium, call: connect(chromium.stdio[3], chromium.stdio[4]) };
}

async function openTab(call, origin) {
  const { targetId } = await call("Target.createTarget", { url: "about:blank" });
  const { sessionId } = await call("Target.attachToTarget", { targetId, flatten: true });
  const send = (method, params) => call(method, params, sessionId);
  await send("Page.enable");

  async function evaluate(expression) {
    const reply = await send("Runtime.evaluate", { expression, awaitPromise: true, returnByValue: true });
    if (reply.exceptionDetails) throw new Error(reply.result.description);
    return reply.result.value;
  }

  // A page that's on its way out can't answer, so it's asked again.
  async function until(condition) {
    const deadline = Date.now() + 60_000;
    while (!(await evaluate(condition).catch(() => false))) {
      if (Date.now() > deadline) throw new Error(`This never came true: ${condition}`);
      await new Promise(resolve => setTimeout(resolve, 50));
    }
  }

  return { origin, send, evaluate, until };
}

function serve(request, response) {
  const { pathname } = new URL(request.url, "http://127.0.0.1");
  const file = join(process.env.SITE, pathname === "/" ? "index.html" : pathname);
  response.setHeader("content-type", types[extname(file)] ?? "application/octet-stream");
  try {
    response.end(readFileSync(file));
  } catch {
    response.writeHead(404).end();
  }
}

// Each message is JSON, and ends with a zero byte.
function connect(output, input) {
  const waiting = [];
  let unread = "";
  input.setEncoding("utf8").on("data", text => {
    const messages = (unread + text).split("\0");
    unread = messages.pop();
    for (const { id, result, error } of messages.map(message => JSON.parse(message))) {
      if (error) waiting[id].reject(new Error(error.message));
      else waiting[id]?.resolve(result);
    }
  });

  return (method, params, sessionId) => new Promise((resolve, reject) => {
    const id = waiting.push({ resolve, reject }) - 1;
    output.write(`${JSON.stringify({ id, method, params, sessionId })}\0`);
  });
}
