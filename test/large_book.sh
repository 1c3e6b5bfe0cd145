#!/bin/sh
# Starts the built server, gives one manager 1,000 customers and 3,000 calls, and checks the answers
# of the queries that read all of them. Then one customer gets 8,000 requests, and is away in 2,000
# periods. It prints how long each query took, and fails at five seconds, which is far more than any
# of them needs.
cd "$(dirname "$0")" || exit
exec node --input-type=module <<'END'
import assert from "node:assert/strict";
import { client, inDays, password, withServer } from "./server.mjs";

const customerCount = 1000;
const favoriteRequestCount = 8000;
const periodCount = 2000;
let call;

// Tomorrow can still be booked if midnight passes during the run.
const day = inDays(1);

await withServer(async ({ url }) => {
  call = client(url);
  await call("account/sign_in", { email: "admin@example.com", password });
  await repeat(customerCount, addCustomerWithCalls);

  const id = await addDeal("One more buyer");
  assert.equal((await timed("book/list")).length, customerCount);
  assert.equal((await timed("book/contacts")).length, customerCount);
  assert.equal((await timed("matching/for_deal", { id, first: day, last: day })).found.suggested.length, customerCount);
  assert.equal((await timed("agenda/current")).coming_up.length, customerCount);
  assert.equal((await timed("agenda/history")).length, 2 * customerCount);
  assert.equal((await timed("thanks/board")).deals_won, 0);

  const favorite = await addCustomer("The favorite");
  await repeat(favoriteRequestCount, async (number) => {
    await call("references/request", { deal_id: await addDeal(`Fan ${number}`), customer_id: favorite, day, topic: "" });
  });
  assert.equal((await timed("agenda/current")).to_answer.length, favoriteRequestCount);
  assert.equal((await timed("book/contacts")).length, customerCount + 1);
  assert.equal((await timed("references/with_customer", { id: favorite })).length, favoriteRequestCount);

  // These leave no day free, so that every search goes to the end.
  await repeat(periodCount, (number) => {
    const first = inDays(number % 200);
    return call("time_off/add_away", { customer_id: favorite, first, last: inDays(number % 200 + 1) });
  });
  await timed("time_off/set_gap", { id: favorite, change: { was: 0, now: 90 } });
  assert.equal((await timed("book/page", { id: favorite })).time_off.away.length, periodCount);
  assert.ok((await timed("agenda/current")).to_answer.every(({ hitch }) => hitch && !hitch.next_free));
  assert.equal((await timed("matching/for_deal", { id, first: day, last: day })).found.spared.length, 1);
});

async function repeat(count, step) {
  let next = 0;
  await Promise.all(Array.from({ length: 16 }, async () => {
    while (next < count) await step(next++);
  }));
}

function addCustomer(name) {
  const profile = { name, industry: "Retail", product: "Payroll", limit: 3 };
  const contact = { name: "Dana", email: "dana@customer.example" };
  return call("customers/add", { listing: { profile, contact } });
}

async function addCustomerWithCalls(number) {
  const customer_id = await addCustomer(`Customer ${number}`);
  const deal_id = await addDeal(`Buyer ${number}`);
  for (const answer of ["decline", "cancel", "approve"]) {
    const id = await call("references/request", { deal_id, customer_id, day, topic: "" });
    const { terms } = await call("references/get", { id });
    await call(`references/${answer}`, { seen: terms, note: "", ...(answer === "approve" && { day }) });
  }
}

function addDeal(buyer) {
  return call("deals/add", { pitch: { buyer, industry: "Retail", product: "Payroll", value: 100 } });
}

async function timed(name, args) {
  const start = Date.now();
  const result = await call(name, args);
  const elapsed = Date.now() - start;
  console.log(`${name}: ${elapsed} ms`);
  assert.ok(elapsed < 5000, `${name} is too slow.`);
  return result;
}
END
