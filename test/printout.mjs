#!/usr/bin/env node
// Checks printouts with their real page breaks, which a page test doesn't have.
import { withTab } from "./support/chromium.mjs";
import { colorParts, hasArea, intersect, print } from "./support/printing.mjs";

const papers = {
  "upright A4": [8.27, 11.69],
  "upright Letter": [8.5, 11],
};
const usualMargin = 0.4;

const mm = (length) => Math.round(length * 1e6);
const halvedA3 = { width: mm(420), height: mm(297), cross_fold: "halve_first" };
const zigzagOf8 = { style: "zigzag", panels: 8 };

// Each is a design, and the papers and margins to print it on.
const jobs = [
  [{}, [["upright A4", usualMargin], ["upright Letter", usualMargin]]],
  [halvedA3, [["upright A4", usualMargin]]],
  [{ ...halvedA3, fold: zigzagOf8, unit: "inches" }, [["upright A4", usualMargin]]],
];

function* faults(parts, pages) {
  for (const [number, part] of parts.entries()) {
    const boxes = pages.flat().filter((box) => box.part == number);
    if (part.isWanted && boxes.length == 0) yield `${part.name} is left out`;
  }
  for (const [index, page] of pages.entries()) {
    for (const [position, one] of page.entries()) {
      const other = page.slice(0, position).find((it) => hasArea(intersect(it.shown, one.shown)));
      if (other) yield `page ${index + 1}: ${parts[one.part].name} covers ${parts[other.part].name}`;
    }
  }
}

let [printed, spoiled] = [0, 0];
await withTab(process.env.SITE, async (tab) => {
  for (const [design, setups] of jobs) {
    await tab.visit(`/?design=${encodeURIComponent(JSON.stringify(design))}`);
    const parts = await tab.run(colorParts);
    if (parts.filter((it) => it.isWanted).length < 50) throw Error("the page has no figures");
    for (const [paper, margin] of setups) {
      const found = [...faults(parts, await print(tab, papers[paper], margin))];
      printed += 1;
      if (found.length == 0) continue;
      spoiled += 1;
      console.log(`${JSON.stringify(design)} on ${paper}, with margins of ${margin} in:`);
      for (const fault of found.slice(0, 5)) console.log(`  ${fault}`);
    }
  }
});
console.log(`${spoiled} of ${printed} printouts are spoiled.`);
process.exitCode = spoiled > 0 ? 1 : 0;
