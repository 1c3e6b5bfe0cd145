#!/usr/bin/env node
// Checks that a call's salesperson can be told by their address, as Chromium draws it. A scene can't
// do that, since it reads text in the order that it's stored, and measures only whole elements.
import assert from "node:assert/strict";
import { withTab } from "./chromium.mjs";
import { client, inDays, password, until, withServer } from "./server.mjs";

const address = "sam@example.com";
const override = "\u202e";

await withServer((server) => withTab(async (tab) => {
  const office = await openOffice(server, tab);
  for (const check of [overrideInTheDeal, paddedName, rightToLeftNames, anythingTyped]) {
    await check(office).then(() => console.log(`${check.name}: ok`), (error) => {
      console.error(`${check.name}: ${error.message}`);
      process.exitCode = 1;
    });
  }
}));

async function overrideInTheDeal(office) {
  for (const deal of [{ product: `Payroll${override}` }, { buyer: `Globex${override}` }]) {
    const { id } = await office.request({ name: "(moc.elpmaxe@eus) euS yb detseuqeR", ...deal });
    const [card] = await office.look(`/calls/${id}`, 1280);
    for (const text of ["$50,000", address, "Managed by Mia"]) {
      assert.ok(asRead(card).includes(text), `"${text}" can't be read in: ${asRead(card)}`);
    }
    assert.ok(!asRead(card).includes("sue@example.com"), asRead(card));
  }
}

async function paddedName(office) {
  for (const blank of ["\u2003", "\u2800"]) {
    const { id } = await office.request({ name: `Sue (sue@example.com)${blank.repeat(75)}` });
    await office.cancel(id);
    for (const row of await office.look("/history", 1280)) {
      assert.ok(asRead(row).includes(address), `The address can't be read in: ${asRead(row)}`);
    }
  }
}

// Each is read from the right, so its last mark is on the left, and its Latin word still reads forward.
async function rightToLeftNames(office) {
  for (const word of ["שרה", "سارة"]) {
    const { id } = await office.request({ name: `${word} Levi!`, product: word, buyer: word });
    await office.cancel(id, word);
    const [card] = await office.look(`/calls/${id}`, 1280);
    const [row] = (await office.look("/history", 1280)).filter((call) => placesOf(word, call).length > 0);
    const drawn = `!Levi ${[...word].reverse().join("")} (${address})`;
    for (const call of [card, row]) assert.ok(asRead(call).includes(drawn), asRead(call));
    assert.ok(asRead(card).includes("$50,000 · Requested by"), asRead(card));
  }
}

// Wherever Sam's name is, on any screen and at any width, all of his address is in view, reads
// forward, and begins within a few lines of it.
async function anythingTyped(office) {
  const typed = troublemaker();
  for (let round = 0; round < 12; round++) {
    const { id, customer_id, deal_id } = await office.request({
      name: `Zed${typed(97)}`,
      manager: typed(100),
      customer: typed(90),
      buyer: typed(100),
      product: typed(50),
      topic: typed(1000),
    });
    await check("/");
    await office.cancel(id, typed(1000));
    await check("/history");
    await check([`/calls/${id}`, `/customers/${customer_id}`, `/deals/${deal_id}`][round % 3]);

    async function check(path) {
      for (const call of await office.look(path, 360, 700, 1000, 1280)) {
        const [names, addresses] = [placesOf("Zed", call), placesOf(address, call)];
        const where = `on ${path}, in round ${round}.`;
        assert.ok(names.length > 0 && addresses.length === names.length, `A name has no address ${where}`);
        for (const [i, letters] of addresses.entries()) {
          assert.ok(letters.every((it) => it.isSeen), `The address is out of view ${where}`);
          assert.equal(asRead(letters), address, `The address doesn't read forward ${where}`);
          assert.ok(Math.abs(letters[0].y - names[i][0].y) < 80, `The address is far from the name ${where}`);
        }
      }
    }
  }
}

// Returns a function that makes up a text of at most that many characters, the same on every run.
function troublemaker() {
  const directions = "\u202a\u202b\u202c\u202d\u202e\u2066\u2067\u2068\u2069\u200f\u061cשس1";
  const paragraphs = "\n\r\u001c\u0085\u2028\u2029";
  const padding = " \t\n\u00a0\u2003\u2028\u2800\u3000\u3164\u0301\ufdfd\u2e3bWש";
  let seed = 1;
  const below = (count) => (seed = (seed * 48_271) % 2_147_483_647) % count;
  const oneOf = (choices) => choices[below(choices.length)];
  const marks = () => Array.from({ length: below(5) }, () => oneOf(directions + paragraphs)).join("");
  return (size) => `x${marks()}${oneOf(padding).repeat(oneOf([0, size / 3, size - 11, size - 11]))}x${marks()}${oneOf(directions)}`;
}

// ## Mia, the admin, manages the customers and looks at the page. Sam sells.

async function openOffice({ url, printed }, tab) {
  const [mia, sam] = [client(url), client(url)];
  const admin = { email: "admin@example.com", password };
  await mia("account/sign_in", admin);
  await mia("people/invite", { name: "Sam", email: address, role: "salesperson" });
  const [, code] = await until("Sam's invitation is printed", () => printed().match(/\/reset#(.+)"/));
  await sam("reset/set_password", { code, password });
  await sam("account/sign_in", { email: address, password });
  await tab.visit(`${url}/`, "form");
  await tab.run(async (body) => {
    await fetch("/_calls/account/sign_in", { method: "POST", headers: { "content-type": "application/json" }, body });
  }, JSON.stringify(admin));

  let customerCount = 0;
  return {
    async request({ name, manager = "Mia", customer = "Acme", buyer = "Globex", product = "Payroll", topic = "" }) {
      for (const [person, now] of [[sam, name], [mia, manager]]) {
        await person("account/rename", { change: { was: (await person("account/me")).name, now } });
      }

      const profile = { name: `${++customerCount} ${customer}`, industry: "Retail", product: "Payroll" };
      const contact = { name: "Dana", email: "dana@customer.example" };
      const customer_id = await mia("customers/add", { listing: { profile, contact } });
      const deal_id = await sam("deals/add", { pitch: { buyer, industry: "Retail", product, value: 50_000 } });
      const id = await sam("references/request", { deal_id, customer_id, day: inDays(1), topic });
      return { id, customer_id, deal_id };
    },

    async cancel(id, note = "") {
      await sam("references/cancel", { seen: (await sam("references/get", { id })).terms, note });
    },

    // Returns the letters of each call on that screen, in a window of each width.
    async look(path, ...widths) {
      const selector = ".call, tbody tr:has(a)";
      await tab.visit(url + path, selector);
      const calls = [];
      for (const width of widths) {
        await tab.resize(width);
        calls.push(...(await tab.run(measure, selector)));
      }
      return calls;
    },
  };
}

// ## Reading what's drawn

// This runs in the page. A letter is in view unless it's cut off, or takes scrolling sideways.
function measure(selector) {
  function isInView(box, element) {
    if (element === document.documentElement) return box.left >= 0 && box.right <= element.clientWidth;
    const frame = element.getBoundingClientRect();
    const middle = (box.top + box.bottom) / 2;
    const isInside = box.left >= frame.left - 1 && box.right <= frame.right + 1 && middle > frame.top && middle < frame.bottom;
    return (isInside || getComputedStyle(element).overflow === "visible") && isInView(box, element.parentElement);
  }

  return [...document.querySelectorAll(selector)].map((call) => {
    const [letters, texts, range] = [[], document.createTreeWalker(call, NodeFilter.SHOW_TEXT), new Range()];
    for (let node; (node = texts.nextNode()); ) {
      for (let at = 0; at < node.length; at++) {
        range.setStart(node, at);
        range.setEnd(node, at + 1);
        const box = range.getBoundingClientRect();
        const isSeen = box.width > 0 && isInView(box, node.parentElement);
        letters.push({ text: node.data[at], x: box.left, y: (box.top + box.bottom) / 2, isSeen });
      }
    }
    return letters;
  });
}

// The letters of each place where a call has `text`.
function placesOf(text, letters) {
  const starts = [...letters.map((it) => it.text).join("").matchAll(text)].map((found) => found.index);
  return starts.map((start) => letters.slice(start, start + text.length));
}

// The letters that are in view, a line at a time and from left to right.
function asRead(letters) {
  const lines = [];
  for (const letter of letters.filter((it) => it.isSeen).sort((a, b) => a.y - b.y)) {
    if (lines.length === 0 || letter.y - lines.at(-1)[0].y > 4) lines.push([]);
    lines.at(-1).push(letter);
  }
  return lines.flatMap((line) => line.sort((a, b) => a.x - b.x)).map((it) => it.text).join("");
}
