// Drives a page in Chromium, by its DevTools protocol.
import { spawn } from "node:child_process";
import { once } from "node:events";
import { mkdtempSync, rmSync } from "node:fs";
import { tmpdir } from "node:os";
import { until } from "./server.mjs";

// Runs `steps` with a new tab. Like test/play.sh, it's skipped if there's no Chromium.
export async function withTab(steps) {
  const folder = mkdtempSync(`${tmpdir()}/chromium-`);
  const flags = ["--headless", "--remote-debugging-pipe", "--disable-background-networking", `--user-data-dir=${folder}`];
  if (process.env.STET_NO_BROWSER_SANDBOX) flags.push("--no-sandbox");
  const stdio = ["ignore", "ignore", "ignore", "pipe", "pipe"];
  const browser = spawn(process.env.CHROME_PATH ?? "chromium", flags, { stdio, timeout: 300_000 });
  if (!(await once(browser, "spawn").catch(() => false))) {
    console.log("Skipped, since there's no chromium on PATH or at CHROME_PATH.");
    return rmSync(folder, { recursive: true });
  }

  const stopped = once(browser, "exit");
  const send = connect(browser.stdio[3], browser.stdio[4]);
  try {
    const { targetId } = await send("Target.createTarget", { url: "about:blank" });
    const { sessionId } = await send("Target.attachToTarget", { targetId, flatten: true });
    await steps(tabOf((method, params) => send(method, params, sessionId)));
  } finally {
    send("Browser.close");
    await stopped;
    rmSync(folder, { recursive: true, maxRetries: 5 });
  }
}

function tabOf(send) {
  // Calls a function in the page, where it can use only its arguments.
  async function run(code, ...args) {
    const expression = `(${code})(...${JSON.stringify(args)})`;
    const reply = await send("Runtime.evaluate", { expression, awaitPromise: true, returnByValue: true });
    if (reply.exceptionDetails) throw new Error(reply.result.description);
    return reply.result.value;
  }

  // Loads a page, and waits until something on it matches the selector.
  async function visit(url, selector) {
    await send("Page.navigate", { url });
    const isDrawn = (url, selector) => location.href === url && !!document.querySelector(selector);
    await until(`${url} shows ${selector}`, () => run(isDrawn, url, selector));
  }

  function resize(width) {
    return send("Emulation.setDeviceMetricsOverride", { width, height: 800, deviceScaleFactor: 1, mobile: false });
  }

  return { run, visit, resize };
}

// Each message is JSON that ends with a zero byte, and a reply has its request's id.
function connect(requests, replies) {
  const waiting = [];
  let unread = "";
  replies.setEncoding("utf8").on("data", (text) => {
    const messages = (unread + text).split("\0");
    unread = messages.pop();
    for (const message of messages.map((it) => JSON.parse(it))) waiting[message.id]?.(message);
  });

  return (method, params, sessionId) => new Promise((resolve, reject) => {
    const id = waiting.push(({ result, error }) => (error ? reject(new Error(error.message)) : resolve(result))) - 1;
    requests.write(`${JSON.stringify({ id, method, params, sessionId })}\0`);
  });
}
