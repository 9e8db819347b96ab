#!/usr/bin/env node
// Prints the sheets to PDF, and checks that every page could be handed on alone.
import assert from "node:assert/strict";
import { open, withSite } from "./support/chromium.mjs";
import { pageTexts } from "./support/pdf.mjs";

const letter = { paperWidth: 8.5, paperHeight: 11 };
const a4 = { paperWidth: 8.27, paperHeight: 11.69 };

// A PDF has no space where a line wraps, and has the case and the ligatures that were drawn.
const plain = (text) => text.normalize("NFKC").toLowerCase().replace(/\s/g, "");

async function enter(tab, selector, text) {
  await tab.run((selector, text) => {
    const field = document.querySelector(selector);
    field.value = text;
    for (const name of ["input", "change"]) field.dispatchEvent(new Event(name, { bubbles: true }));
  }, selector, text);
}

// Returns how many pages each sheet took. A sheet's last page is the one that has its number.
async function checkPages(tab, paper, jobName) {
  await tab.click("Sheets", ".sheets");
  const titles = await tab.run(() => {
    return [...document.querySelectorAll(".lift-sheet h2")].map((it) => it.textContent);
  });

  const counts = titles.map(() => 0);
  let sheet = 0;
  for (const [index, page] of pageTexts(await tab.print(paper)).map(plain).entries()) {
    for (const words of ["Preliminary, not for construction", jobName, titles[sheet]]) {
      const start = words.slice(0, 60);  // A name that's many lines long may be cut short.
      assert(page.includes(plain(start)), `Page ${index + 1} doesn't have "${start}".`);
    }
    counts[sheet] += 1;
    if (page.includes(plain(`Sheet ${sheet + 1} of ${titles.length}`))) sheet += 1;
  }
  assert.equal(sheet, titles.length);
  return counts;
}

const example = "Route 9 over Alder Creek";

await withSite(async (tab) => {
  assert.deepEqual(await checkPages(tab, letter, example), [2, 1, 1, 1, 1]);

  await tab.click("Crane and chart", ".crane-screen");
  await enter(tab, "[aria-describedby=limit-hint]", "30");
  assert.deepEqual(await checkPages(tab, letter, example), [3]);
});

// The first print is from the plan, and refuses the figure. The second has its notice on show.
await withSite(async (tab) => {
  await tab.until(() => {
    document.querySelector(".tone-1 .lift-row")?.click();
    return document.querySelector(".inspector h2")?.textContent === "Girder G1";
  });
  await tab.type(".inspector label:nth-of-type(4) input", "148,000 lb");
  const pages = pageTexts(await tab.print(letter)).map(plain);
  assert.equal(pages.length, 6);
  assert(pages[2].includes(plain("1 G1 T1 48,000 lb")));

  const notice = "Weight (lb): Enter 1 to 10,000,000 lb.";
  await tab.until((text) => document.querySelector("#notices")?.innerText.includes(text), notice);
  assert.deepEqual(await checkPages(tab, letter, example), [2, 1, 1, 1, 1]);
  assert.deepEqual(pageTexts(await tab.print(letter)).map(plain), pages);
});

const times = (count, make) => Array.from({ length: count }, (_, i) => make(i + 1));

// Position 1 sets every girder that's light enough.
function job({ title = "Long job", stand = "A", light = 1, heavy = 0, rows = 40 }) {
  const chart = { rows: times(rows, (n) => ({ reach: 10 + n, capacity: 100_000 })) };
  return {
    title,
    crane: { name: "", chart, rigging: 1, hook_block: 0, footprint: 10, allowed_percent: 100 },
    girders: times(light + heavy, (id) => ({
      id,
      name: `G${id}`,
      weight: id <= light ? 30_000 : 300_000,
      length: 60,
      width: 2,
      center: { east: 40, north: 0 },
      azimuth: 0,
    })),
    trucks: [{ id: 1, name: "T1", center: { east: 0, north: -30 }, azimuth: 90 }],
    positions: [{ id: 1, name: stand, center: { east: 0, north: 0 } }],
  };
}

// Each part of a sheet that can grow is made to run over.
for (const long of [
  job({ light: 80 }),
  job({ heavy: 80 }),
  job({ rows: 600 }),
  job({ light: 40, heavy: 40, title: "A long name ".repeat(200), stand: "W".repeat(400) }),
]) {
  await withSite(async (tab) => {
    await open(tab, long);
    for (const paper of [letter, a4]) {
      const counts = await checkPages(tab, paper, long.title);
      assert(Math.max(...counts) > 1);

      // Each row of the sequence begins with its step and its girder.
      const summary = plain(pageTexts(await tab.print(paper)).slice(0, counts[0]).join(""));
      for (const { id } of long.girders) assert(summary.includes(`${id}g${id}`), `No step ${id}.`);
    }
  });
}

// A table that's wider than the page loses its last columns, so long names have to wrap.
const wide = job({ title: "Wide job", light: 3 });
wide.crane.chart.rows = [20, 200].map((reach) => ({ reach, capacity: 10_000_000 }));
Object.assign(wide.trucks[0], { name: "West laydown area", center: { east: 0, north: -130 } });
for (const [i, name] of ["G1", "Span 2, girder 10A", "W".repeat(60)].entries()) {
  const center = { east: -20, north: 140 };
  Object.assign(wide.girders[i], { name, center, weight: 6_000_000, rigging_change: 3_999_999 });
}

await withSite(async (tab) => {
  await open(tab, wide);
  for (const paper of [letter, a4]) {
    await checkPages(tab, paper, wide.title);
    const printed = plain(pageTexts(await tab.print(paper)).join(""));
    for (const { id, name } of wide.girders) {
      const row = `${id} ${name} West laydown area 6,000,000 lb 4,000,000 lb 10,000,000 lb 130.0 ft
        172° right 141.5 ft 141.5 ft at landing 10,000,000 lb 100.0% Critical`;
      assert(printed.includes(plain(row)), `The row for ${name} is cut short.`);
    }
  }
});
