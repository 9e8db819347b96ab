#!/usr/bin/env node
// Finds every figure's field, and checks that it refuses in words that give its true range and its
// unit. A form shows those in the browser's own bubble, which a page test can't read.
import assert from "node:assert/strict";
import { choose, withSite } from "./support/chromium.mjs";

const notFigures = ["Job name", "Name", "Crane, boom and counterweight"];
const units = [
  [/lb|^Capacity/, "lb"],
  [/ft|^Point/, "ft"],
  [/°/, "degrees"],
  [/%/, "percent"],
  [/How many/, "girders"],
];

// These three run in the page.
function findFields() {
  const within = document.querySelector("dialog[open]") ?? document;
  window.fields = [...within.querySelectorAll("input")].filter((field) => field.type === "text");
  return fields.map((field) => field.ariaLabel ?? field.labels[0].textContent.trim());
}

function refusalOf(index, text) {
  fields[index].value = text;
  fields[index].dispatchEvent(new Event("input", { bubbles: true }));
  fields[index].dispatchEvent(new Event("change", { bubbles: true }));
  return fields[index].validationMessage;
}

function shows(words) {
  return (document.querySelector("dialog[open]") ?? document.body).textContent.includes(words);
}

async function checkFields(tab) {
  const labels = await tab.run(findFields);
  assert(labels.some((label) => !notFigures.includes(label)));
  for (const [index, label] of labels.entries()) {
    if (notFigures.includes(label)) continue;
    const refusal = (text) => tab.run(refusalOf, index, text);
    const advice = await refusal("abc");
    const [, unit] = units.find(([pattern]) => pattern.test(label));
    const range = advice.match(`^Enter (\\S+) to (\\S+) ${unit}\\.$`);
    assert(range, `${label} says "${advice}"`);

    const [least, most] = range.slice(1).map((text) => Number(text.replaceAll(",", "")));
    const step = unit === "ft" || unit === "degrees" ? 0.1 : 1;
    const [under, over] = [least - step, most + step].map((figure) => +figure.toFixed(1));
    for (const text of ["", over]) {
      assert.equal(await refusal(text), advice, `${label}, given "${text}"`);
    }

    // The least rigging change depends on the job, so it's the page that refuses one under that.
    if (label.startsWith("Rigging change")) {
      await refusal(under);
      await tab.until(shows, `Every girder needs at least 1 lb of rigging. ${advice}`);
    } else {
      assert.equal(await refusal(under), advice, `${label}, given "${under}"`);
    }
    for (const text of [most, least]) assert.equal(await refusal(text), "", `${label}, given ${text}`);
  }
}

await withSite(async (tab) => {
  await tab.click("Crane and chart", ".crane-screen");
  await checkFields(tab);

  await tab.click("Plan", "#plan");
  for (const name of ["Girder G1", "Truck T1", "Position A", "69 kV line"]) {
    await choose(tab, name);
    await checkFields(tab);
  }

  await tab.click("Span of girders", "dialog[open]");
  await checkFields(tab);
});
