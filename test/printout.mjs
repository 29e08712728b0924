#!/usr/bin/env node
// Checks printouts with their real page breaks, which a page test doesn't have. For a longer
// run, pass a number of designs to draw, as in `SITE=site/tmp/site test/printout.mjs 500`.
import { withTab } from "./support/chromium.mjs";
import { colorParts, hasArea, intersect, print } from "./support/printing.mjs";

const papers = {
  "upright A4": [8.27, 11.69],
  "upright Letter": [8.5, 11],
  "sideways A4": [11.69, 8.27],
  "sideways Letter": [11, 8.5],
};
const [usualMargin, widestMargin] = [0.4, 0.75];
const everyPaper = (...margins) =>
  Object.keys(papers).flatMap((paper) => margins.map((margin) => [paper, margin]));

const mm = (length) => Math.round(length * 1e6);
const halvedA3 = { width: mm(420), height: mm(297), cross_fold: "halve_first" };
const turnedLegal = { unit: "inches", width: mm(215.9), height: mm(355.6) };
const turnedA4 = { width: mm(210), height: mm(297) };
const sixteenPanels = { ...halvedA3, fold: { style: "zigzag", panels: 8 }, unit: "inches" };

// This has the longest summary, with every warning.
const fullest = {
  unit: "inches",
  width: mm(151),
  height: mm(75),
  grammage: 350,
  thickness: mm(0.42),
  fold: { style: "parallel", panels: 4 },
  cross_fold: "halve_last",
  short_cover: mm(10),
  allowance: mm(1),
  safe_margin: mm(25),
  rounds_to_ruler: false,
  carrier: "usps",
};

// The same numbers are drawn on every run.
let seed = 1;
const between = (low, high) => low + ((seed = (seed * 48271) % 2147483647) % (high - low + 1));
const oneOf = (...choices) => choices[between(0, choices.length - 1)];

function drawnDesign() {
  const [style, fewest, most] = oneOf(
    ["half", 2, 2], ["roll", 3, 6], ["zigzag", 3, 8], ["gate", 3, 4], ["parallel", 4, 4], ["wrapped", 5, 8],
  );
  return {
    unit: oneOf("millimeters", "inches"),
    width: mm(between(200, oneOf(450, 1524))),
    height: mm(between(51, oneOf(450, 1524))),
    grammage: oneOf(150, 350),
    fold: { style, panels: between(fewest, most) },
    cross_fold: oneOf("uncrossed", "uncrossed", "halve_first", "halve_last"),
    short_cover: mm(oneOf(0, between(1, 25))),
    bleed: mm(oneOf(3, between(0, 25))),
    safe_margin: mm(oneOf(5, 25)),
    carrier: oneOf("royal_mail", "usps", "deutsche_post"),
  };
}

// Each is a design, the papers and margins to print it on, and anything to do in the page first.
const jobs = [
  ...[{}, halvedA3, sixteenPanels, turnedLegal, turnedA4, fullest].map((design) => [
    design,
    everyPaper(0, usualMargin, widestMargin),
  ]),
  [{ copies: 2 }, everyPaper(usualMargin), failToSave],
  ...Array.from({ length: Number(process.argv[2] ?? 12) }, () => [
    drawnDesign(),
    everyPaper(between(0, 100 * widestMargin) / 100),
  ]),
];

const isClipped = ({ whole, shown }) =>
  Object.keys(whole).some((side) => Math.abs(whole[side] - shown[side]) > 1);

function* faults(parts, pages) {
  for (const [number, part] of parts.entries()) {
    const boxes = pages.flat().filter((box) => box.part == number);
    if (part.isWanted && boxes.length == 0) yield `${part.name} is left out`;
    if (boxes.some(isClipped) || (boxes.length > 1 && !part.repeats)) yield `${part.name} is cut`;
    if (part.figure < 0) continue;
    const withFigure = pages.filter((page) => page.some((it) => parts[it.part].figure == part.figure));
    if (withFigure.length > 1) yield `${part.name} is in a figure that's on several pages`;
  }
  for (const [index, page] of pages.entries()) {
    if (page.every((it) => parts[it.part].isHeading)) yield `page ${index + 1} has only headings, or nothing`;
    for (const [position, one] of page.entries()) {
      const other = page.slice(0, position).find((it) => hasArea(intersect(it.shown, one.shown)));
      if (other) yield `page ${index + 1}: ${parts[one.part].name} covers ${parts[other.part].name}`;
    }
  }
}

// This runs in the page, and brings up the notices that float over it when it can't save.
async function failToSave() {
  Storage.prototype.setItem = () => {
    throw new DOMException("full", "QuotaExceededError");
  };
  [...document.querySelectorAll("button")].find((it) => it.innerText == "Start over").click();
  while (!document.body.innerText.includes("be saved")) await new Promise(requestAnimationFrame);
}

let [printed, spoiled] = [0, 0];
await withTab(process.env.SITE, async (tab) => {
  for (const [design, setups, prepare] of jobs) {
    await tab.visit(`/?design=${encodeURIComponent(JSON.stringify(design))}`);
    if (prepare) await tab.run(prepare);
    const parts = await tab.run(colorParts);
    if (parts.filter((it) => it.isWanted).length < 50) throw Error("the page has no figures");
    for (const [paper, margin] of setups) {
      const found = [...faults(parts, await print(tab, papers[paper], margin))];
      printed += 1;
      if (found.length == 0) continue;
      spoiled += 1;
      console.log(`${JSON.stringify(design)} on ${paper}, with margins of ${margin} in:`);
      for (const fault of found.slice(0, 5)) console.log(`  ${fault}`);
    }
  }
});
console.log(`${spoiled} of ${printed} printouts are spoiled.`);
process.exitCode = spoiled > 0 ? 1 : 0;
