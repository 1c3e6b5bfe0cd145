// Starts the built server for the scripts beside this file, and calls it as the page would.
import assert from "node:assert/strict";
import { spawn } from "node:child_process";
import { once } from "node:events";
import { mkdtempSync, rmSync } from "node:fs";
import { createServer } from "node:net";
import { tmpdir } from "node:os";
import { setTimeout as sleep } from "node:timers/promises";

export const password = "a-long-password";

// Runs `steps` against a new server, whose only account is admin@example.com. It prints its mail.
export async function withServer(steps) {
  const port = await freePort();
  const url = `http://127.0.0.1:${port}`;
  const folder = mkdtempSync(`${tmpdir()}/book-`);
  const settings = { PORT: port, DATA: folder, ADMIN_EMAIL: "admin@example.com", ADMIN_PASSWORD: password, SMTP: "log" };
  const server = spawn(process.env.PROGRAM, { env: { ...process.env, ...settings }, timeout: 300_000 });
  const stopped = once(server, "exit");
  let printed = "";
  for (const stream of [server.stdout, server.stderr]) stream.on("data", (text) => (printed += text));

  try {
    await until("the server starts", () => fetch(`${url}/healthz`).then((reply) => reply.ok, () => false));
    await steps({ url, printed: () => printed });
  } finally {
    server.kill();
    await stopped;
    rmSync(folder, { recursive: true });
  }
}

// Returns a function that calls an export. It keeps the cookie from signing in.
export function client(url) {
  let cookie = "";
  return async (name, args = {}) => {
    const reply = await fetch(`${url}/_calls/${name}`, {
      method: "POST",
      headers: { "content-type": "application/json", cookie },
      body: JSON.stringify(args),
    });
    const body = await reply.text();
    assert.ok(reply.ok, `${name} got ${reply.status} ${body}`);
    cookie ||= reply.headers.getSetCookie().map((line) => line.split(";")[0]).join("; ");
    return body && JSON.parse(body);
  };
}

export function inDays(count) {
  return new Date(Date.now() + count * 86_400_000).toISOString().slice(0, 10);
}

// Returns the first true value that `ask` gives.
export async function until(what, ask) {
  for (let tries = 0; tries < 1500; tries++) {
    const answer = await ask();
    if (answer) return answer;
    await sleep(20);
  }
  assert.fail(`Gave up waiting until ${what}.`);
}

async function freePort() {
  const probe = createServer().listen(0, "127.0.0.1");
  await once(probe, "listening");
  const { port } = probe.address();
  await once(probe.close(), "close");
  return port;
}
