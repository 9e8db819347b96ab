#!/usr/bin/env node
// Chooses to stay when the browser asks before a reload. A page test's tab always agrees to go.
import assert from "node:assert/strict";
import { choose, withSite } from "./support/chromium.mjs";

const weightField = ".inspector label:nth-of-type(4) input";

// These two run in the page.
const hasNotice = (text) => document.querySelector("#notices")?.innerText.includes(text);
const textOf = (selector) => document.querySelector(selector).textContent.trim();

await withSite(async (tab) => {
  await choose(tab, "Girder G1");
  await tab.type(weightField, "148,000 lb");
  assert.equal(await tab.reloadOrStay(), true);
  await tab.until(hasNotice, "Weight (lb): Enter 1 to 10,000,000 lb.");

  await tab.type(weightField, "50000");
  await tab.pressEnter();
  assert.equal(await tab.reloadOrStay(), false);
  await choose(tab, "Girder G1");
  assert.equal(await tab.run((field) => document.querySelector(field).value, weightField), "50000");
  assert.equal(await tab.run(textOf, ".findings h2"), "G1 from position A, off T1 OK");
  assert.equal(await tab.run(textOf, ".worst .share"), "47.5%");
});

// It's the job that refuses this, and not the field, which is left with its old name.
await withSite(async (tab) => {
  await choose(tab, "Girder G1");
  await tab.type(".inspector label:nth-of-type(1) input", "G2");
  assert.equal(await tab.reloadOrStay(), true);
  await tab.until(() => document.body.innerText.includes("That name is already in use."));
  assert.equal(await tab.reloadOrStay(), false);
});
