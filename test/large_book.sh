#!/bin/sh
# Starts the built server, gives one manager 1,000 customers and 3,000 calls, and checks the answers
# of the queries that read all of them. Then one customer gets 8,000 requests, and is away in 2,000
# periods. It prints how long each query took, and fails at five seconds, which is far more than any
# of them needs.
exec node --input-type=module <<'END'
import assert from "node:assert/strict";
import { spawn } from "node:child_process";
import { once } from "node:events";
import { mkdtempSync, rmSync } from "node:fs";
import { createServer } from "node:net";
import { tmpdir } from "node:os";
import { setTimeout as sleep } from "node:timers/promises";

const customerCount = 1000;
const favoriteRequestCount = 8000;
const periodCount = 2000;
const admin = { email: "admin@example.com", password: "a-long-password" };
const port = await freePort();
const folder = mkdtempSync(`${tmpdir()}/large-book-`);
const settings = { PORT: port, DATA: folder, ADMIN_EMAIL: admin.email, ADMIN_PASSWORD: admin.password };
const server = spawn(process.env.PROGRAM, { env: { ...process.env, ...settings }, stdio: "ignore", timeout: 300_000 });
const stopped = once(server, "exit");
let cookie = "";

// Tomorrow can still be booked if midnight passes during the run.
const day = inDays(1);

try {
  await waitUntilHealthy();
  await call("account/sign_in", admin);
  await repeat(customerCount, addCustomerWithCalls);

  const id = await addDeal("One more buyer");
  assert.equal((await timed("book/list")).length, customerCount);
  assert.equal((await timed("book/contacts")).length, customerCount);
  assert.equal((await timed("matching/for_deal", { id, first: day, last: day })).suggested.length, customerCount);
  assert.equal((await timed("agenda/current")).coming_up.length, customerCount);
  assert.equal((await timed("agenda/history")).length, 2 * customerCount);
  assert.equal((await timed("thanks/board")).deals_won, 0);

  const favorite = await addCustomer("The favorite");
  await repeat(favoriteRequestCount, async (number) => {
    await call("references/request", { deal_id: await addDeal(`Fan ${number}`), customer_id: favorite, day, topic: "" });
  });
  assert.equal((await timed("agenda/current")).to_answer.length, favoriteRequestCount);
  assert.equal((await timed("book/contacts")).length, customerCount + 1);
  assert.equal((await timed("references/with_customer", { id: favorite })).length, favoriteRequestCount);

  // These leave no day free, so that every search goes to the end.
  await repeat(periodCount, (number) => {
    const first = inDays(number % 200);
    return call("time_off/add_away", { customer_id: favorite, first, last: inDays(number % 200 + 1) });
  });
  await timed("time_off/set_gap", { id: favorite, change: { was: 0, now: 90 } });
  assert.equal((await timed("book/page", { id: favorite })).time_off.away.length, periodCount);
  assert.ok((await timed("agenda/current")).to_answer.every(({ hitch }) => hitch && !hitch.next_free));
  assert.equal((await timed("matching/for_deal", { id, first: day, last: day })).spared.length, 1);
} finally {
  server.kill();
  await stopped;
  rmSync(folder, { recursive: true });
}

function inDays(count) {
  return new Date(Date.now() + count * 86_400_000).toISOString().slice(0, 10);
}

async function repeat(count, step) {
  let next = 0;
  await Promise.all(Array.from({ length: 16 }, async () => {
    while (next < count) await step(next++);
  }));
}

function addCustomer(name) {
  const profile = { name, industry: "Retail", product: "Payroll", limit: 3 };
  const contact = { name: "Dana", email: "dana@customer.example" };
  return call("customers/add", { listing: { profile, contact } });
}

async function addCustomerWithCalls(number) {
  const customer_id = await addCustomer(`Customer ${number}`);
  const deal_id = await addDeal(`Buyer ${number}`);
  for (const answer of ["decline", "cancel", "approve"]) {
    const id = await call("references/request", { deal_id, customer_id, day, topic: "" });
    const { terms } = await call("references/get", { id });
    await call(`references/${answer}`, { seen: terms, note: "", ...(answer === "approve" && { day }) });
  }
}

function addDeal(buyer) {
  return call("deals/add", { pitch: { buyer, industry: "Retail", product: "Payroll", value: 100 } });
}

async function call(name, args = {}) {
  const reply = await fetch(`http://127.0.0.1:${port}/_calls/${name}`, {
    method: "POST",
    headers: { "content-type": "application/json", cookie },
    body: JSON.stringify(args),
  });
  const body = await reply.text();
  assert.ok(reply.ok, `${name} got ${reply.status} ${body}`);
  cookie ||= reply.headers.getSetCookie().map((line) => line.split(";")[0]).join("; ");
  return body && JSON.parse(body);
}

async function timed(name, args) {
  const start = Date.now();
  const result = await call(name, args);
  const elapsed = Date.now() - start;
  console.log(`${name}: ${elapsed} ms`);
  assert.ok(elapsed < 5000, `${name} is too slow.`);
  return result;
}

async function freePort() {
  const probe = createServer().listen(0, "127.0.0.1");
  await once(probe, "listening");
  const { port } = probe.address();
  await once(probe.close(), "close");
  return port;
}

async function waitUntilHealthy() {
  for (let tries = 0; tries < 300; tries++) {
    if (await fetch(`http://127.0.0.1:${port}/healthz`).then((reply) => reply.ok, () => false)) return;
    await sleep(100);
  }
  assert.fail("The server didn't start.");
}
END
