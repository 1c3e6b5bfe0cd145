#!/usr/bin/env node
// Checks that a call's salesperson can be told by their address, as Chromium draws it. A scene can't
// do that, since it reads text in the order that it's stored, and measures only whole elements.
import assert from "node:assert/strict";
import { withTab } from "./chromium.mjs";
import { client, inDays, password, until, withServer } from "./server.mjs";

const address = "sam@example.com";
const override = "\u202e";

await withServer((server) => withTab(async (tab) => {
  const office = await openOffice(server, tab);
  for (const check of [overrideInTheDeal, paddedName]) {
    await check(office).then(() => console.log(`${check.name}: ok`), (error) => {
      console.error(`${check.name}: ${error.message}`);
      process.exitCode = 1;
    });
  }
}));

async function overrideInTheDeal(office) {
  for (const deal of [{ product: `Payroll${override}` }, { buyer: `Globex${override}` }]) {
    const { id } = await office.request({ name: "(moc.elpmaxe@eus) euS yb detseuqeR", ...deal });
    const [card] = await office.look(`/calls/${id}`, 1280);
    for (const text of ["$50,000", address, "Managed by Mia"]) {
      assert.ok(asRead(card).includes(text), `"${text}" can't be read in: ${asRead(card)}`);
    }
    assert.ok(!asRead(card).includes("sue@example.com"), asRead(card));
  }
}

async function paddedName(office) {
  for (const blank of ["\u2003", "\u2800"]) {
    const { id } = await office.request({ name: `Sue (sue@example.com)${blank.repeat(75)}` });
    await office.cancel(id);
    for (const row of await office.look("/history", 1280)) {
      assert.ok(asRead(row).includes(address), `The address can't be read in: ${asRead(row)}`);
    }
  }
}

// ## Mia, the admin, manages the customers and looks at the page. Sam sells.

async function openOffice({ url, printed }, tab) {
  const [mia, sam] = [client(url), client(url)];
  const admin = { email: "admin@example.com", password };
  await mia("account/sign_in", admin);
  await mia("people/invite", { name: "Sam", email: address, role: "salesperson" });
  const [, code] = await until("Sam's invitation is printed", () => printed().match(/\/reset#(.+)"/));
  await sam("reset/set_password", { code, password });
  await sam("account/sign_in", { email: address, password });
  await tab.visit(`${url}/`, "form");
  await tab.run(async (body) => {
    await fetch("/_calls/account/sign_in", { method: "POST", headers: { "content-type": "application/json" }, body });
  }, JSON.stringify(admin));

  let customerCount = 0;
  return {
    async request({ name, manager = "Mia", customer = "Acme", buyer = "Globex", product = "Payroll", topic = "" }) {
      for (const [person, now] of [[sam, name], [mia, manager]]) {
        await person("account/rename", { change: { was: (await person("account/me")).name, now } });
      }

      const profile = { name: `${++customerCount} ${customer}`, industry: "Retail", product: "Payroll" };
      const contact = { name: "Dana", email: "dana@customer.example" };
      const customer_id = await mia("customers/add", { listing: { profile, contact } });
      const deal_id = await sam("deals/add", { pitch: { buyer, industry: "Retail", product, value: 50_000 } });
      const id = await sam("references/request", { deal_id, customer_id, day: inDays(1), topic });
      return { id, customer_id, deal_id };
    },

    async cancel(id, note = "") {
      await sam("references/cancel", { seen: (await sam("references/get", { id })).terms, note });
    },

    // Returns the letters of each call on that screen, in a window of each width.
    async look(path, ...widths) {
      const selector = ".call, tbody tr:has(a)";
      await tab.visit(url + path, selector);
      const calls = [];
      for (const width of widths) {
        await tab.resize(width);
        calls.push(...(await tab.run(measure, selector)));
      }
      return calls;
    },
  };
}

// ## Reading what's drawn

// This runs in the page. A letter is in view unless it's cut off, or takes scrolling sideways.
function measure(selector) {
  function isInView(box, element) {
    if (element === document.documentElement) return box.left >= 0 && box.right <= element.clientWidth;
    const frame = element.getBoundingClientRect();
    const middle = (box.top + box.bottom) / 2;
    const isInside = box.left >= frame.left - 1 && box.right <= frame.right + 1 && middle > frame.top && middle < frame.bottom;
    return (isInside || getComputedStyle(element).overflow === "visible") && isInView(box, element.parentElement);
  }

  return [...document.querySelectorAll(selector)].map((call) => {
    const [letters, texts, range] = [[], document.createTreeWalker(call, NodeFilter.SHOW_TEXT), new Range()];
    for (let node; (node = texts.nextNode()); ) {
      for (let at = 0; at < node.length; at++) {
        range.setStart(node, at);
        range.setEnd(node, at + 1);
        const box = range.getBoundingClientRect();
        const isSeen = box.width > 0 && isInView(box, node.parentElement);
        letters.push({ text: node.data[at], x: box.left, y: (box.top + box.bottom) / 2, isSeen });
      }
    }
    return letters;
  });
}

// The letters that are in view, a line at a time and from left to right.
function asRead(letters) {
  const lines = [];
  for (const letter of letters.filter((it) => it.isSeen).sort((a, b) => a.y - b.y)) {
    if (lines.length === 0 || letter.y - lines.at(-1)[0].y > 4) lines.push([]);
    lines.at(-1).push(letter);
  }
  return lines.flatMap((line) => line.sort((a, b) => a.x - b.x)).map((it) => it.text).join("");
}
