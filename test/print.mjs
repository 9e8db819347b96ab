#!/usr/bin/env node
// Prints the sheets to PDF, and checks that every page could be handed on alone.
import assert from "node:assert/strict";
import { withSite } from "./support/chromium.mjs";
import { pageTexts } from "./support/pdf.mjs";

const letter = { paperWidth: 8.5, paperHeight: 11 };

// A PDF has no space where a line wraps, and has the case and the ligatures that were drawn.
const plain = (text) => text.normalize("NFKC").toLowerCase().replace(/[\s,]/g, "");

async function show(tab, screen) {
  await tab.until((label) => {
    const button = [...document.querySelectorAll("[role=tab]")].find((it) => it.innerText === label);
    button?.click();
    return button?.ariaSelected === "true";
  }, screen);
}

async function enter(tab, selector, text) {
  await tab.run((selector, text) => {
    const field = document.querySelector(selector);
    field.value = text;
    for (const name of ["input", "change"]) field.dispatchEvent(new Event(name, { bubbles: true }));
  }, selector, text);
}

// Returns how many pages each sheet took. A sheet's last page is the one that has its number.
async function checkPages(tab, paper, jobName) {
  await show(tab, "Sheets");
  const titles = await tab.run(() => {
    return [...document.querySelectorAll(".lift-sheet h2")].map((it) => it.textContent);
  });

  const counts = titles.map(() => 0);
  let sheet = 0;
  for (const [index, page] of pageTexts(await tab.print(paper)).map(plain).entries()) {
    for (const words of ["Preliminary, not for construction", jobName, titles[sheet]]) {
      assert(page.includes(plain(words)), `Page ${index + 1} doesn't have "${words}".`);
    }
    counts[sheet] += 1;
    if (page.includes(plain(`Sheet ${sheet + 1} of ${titles.length}`))) sheet += 1;
  }
  assert.equal(sheet, titles.length);
  return counts;
}

await withSite(async (tab) => {
  const example = "Route 9 over Alder Creek";
  assert.deepEqual(await checkPages(tab, letter, example), [1, 1, 1, 1, 1]);

  await show(tab, "Crane and chart");
  await enter(tab, "[aria-describedby=limit-hint]", "30");
  assert.deepEqual(await checkPages(tab, letter, example), [2]);
});
