#!/usr/bin/env node
// Times the search on 80 girders, with overhead lines near them, far away and left out.
import assert from "node:assert/strict";
import { open, withSite } from "../test/support/chromium.mjs";

const mostSeconds = 40;  // As README.md says.

const at = (east, north) => ({ east, north });
const times = (count, make) => Array.from({ length: count }, (_, i) => make(i));

function longBridge(lineNorths) {
  const chart = [[20, 900_000], [50, 480_000], [100, 220_000], [150, 130_000], [200, 84_000]];
  return {
    title: "Long bridge",
    crane: {
      name: "",
      chart: { rows: chart.map(([reach, capacity]) => ({ reach, capacity })) },
      rigging: 3200,
      hook_block: 2800,
      footprint: 16,
      allowed_percent: 90,
    },
    girders: times(80, (i) => ({
      id: i + 1,
      name: `G${i + 1}`,
      weight: 60_000,
      length: 118,
      width: 3.5,
      center: at(120 * Math.floor(i / 8), 31.5 - 9 * (i % 8)),
      azimuth: 90,
    })),
    trucks: times(10, (i) => {
      return { id: i + 1, name: `T${i + 1}`, center: at(120 * i, i % 2 ? 90 : -90), azimuth: 90 };
    }),
    hazards: lineNorths.map((north, i) => ({
      id: i + 1,
      name: `Line ${i + 1}`,
      kind: "overhead_line",
      points: times(17, (pole) => at(100 * pole - 250, north)),
      margin: 20,
    })),
  };
}

for (const [lineNorths, setups] of [[[135, -135], 5], [[1000, -1000], 3], [[], 3]]) {
  await withSite(async (tab) => {
    await open(tab, longBridge(lineNorths));
    const start = performance.now();
    await tab.until(() => document.querySelector(".fewest b") !== null);
    const seconds = (performance.now() - start) / 1000;
    console.log(`With lines at [${lineNorths}], it took ${seconds.toFixed(0)} s.`);
    assert.equal(
      await tab.run(() => document.querySelector(".fewest p").textContent),
      `3 positions might do for 80 of 80 girders, in ${setups} setups, at up to 78.6% of the chart.`,
    );
    assert(seconds <= mostSeconds);
  });
}
