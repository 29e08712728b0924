// Prints the page to a PDF, and finds where each of its parts landed. Each part is first given a
// background color of its own, which changes no layout, and the PDF's rectangles are read back.
import { inflateSync } from "node:zlib";

// This runs in the page. A part is a drawing or a piece of text, and its number is in its color.
export function colorParts() {
  const parts = [];
  const hasText = (element) =>
    [...element.childNodes].some((node) => node.nodeType == Node.TEXT_NODE && node.data.trim());
  const search = (element) => {
    if (!element.matches("p, progress, .preview, svg[role=img]") && !hasText(element)) {
      return [...element.children].forEach(search);
    }
    const color = `rgb(1 ${parts.length >> 8} ${parts.length & 255})`;
    element.style.cssText += `; background: ${color}; border-radius: 0; transition: none`;
    const name = element.getAttribute("aria-label") ?? element.textContent.trim().slice(0, 40);
    parts.push({
      name: `<${element.localName}> “${name}”`,
      isHeading: !!element.closest("hgroup, h2, .verdict, figcaption, thead"),
      figure: [...document.querySelectorAll("figure")].indexOf(element.closest("figure")),
      repeats: !!element.closest("thead"),
      isWanted: !!element.closest("hgroup, .results") && !element.closest("button, .field, label"),
    });
  };
  search(document.body);
  return parts;
}

export const intersect = (one, other) => ({
  left: Math.max(one.left, other.left),
  top: Math.max(one.top, other.top),
  right: Math.min(one.right, other.right),
  bottom: Math.min(one.bottom, other.bottom),
});

// Rounding can make neighbors overlap by a hair, so a box has to be over a point each way.
export const hasArea = (box) => box.right - box.left > 1 && box.bottom - box.top > 1;

// Each page's drawing commands.
function pageContents(pdf) {
  const text = pdf.toString("latin1");
  return [...text.matchAll(/\/Type \/Page\n.*?\/Contents (\d+) 0 R/gs)].map(([, number]) => {
    const header = text.indexOf(`\n${number} 0 obj\n`);
    const start = text.indexOf("stream\n", header) + "stream\n".length;
    const stream = pdf.subarray(start, text.indexOf("\nendstream", start));
    const isCompressed = text.slice(header, start).includes("/FlateDecode");
    return (isCompressed ? inflateSync(stream) : stream).toString("latin1");
  });
}

// The colored rectangles on a page, in points. `shown` is what's left of one after any clipping.
function coloredBoxes(content) {
  const everywhere = { left: -Infinity, top: -Infinity, right: Infinity, bottom: Infinity };
  const [boxes, saved] = [[], []];
  let state = { scale: [1, 1], shift: [0, 0], clip: everywhere, color: [] };
  let [numbers, box] = [[], null];
  for (const word of content.split(/\s+/)) {
    if (!isNaN(word)) {
      numbers.push(Number(word));
      continue;
    }
    const place = (axis, at) => state.shift[axis] + state.scale[axis] * at;
    if (word == "q") saved.push({ ...state });
    if (word == "Q") state = saved.pop();
    if (word == "rg") state.color = numbers.map((share) => Math.round(share * 255));
    if (word == "scn") state.color = [];
    if (word == "cm") {
      // Only the insides of drawings are ever rotated, and they have no parts.
      state.shift = [place(0, numbers[4]), place(1, numbers[5])];
      state.scale = [state.scale[0] * numbers[0], state.scale[1] * numbers[3]];
    }
    if (box && word.startsWith("W")) state.clip = intersect(state.clip, box);
    if (box && word == "f" && state.color[0] == 1) {
      const part = state.color[1] * 256 + state.color[2];
      boxes.push({ part, whole: box, shown: intersect(box, state.clip) });
    }
    box = null;
    if (word == "re") {
      const [x, y, width, height] = numbers;
      const [left, right] = [place(0, x), place(0, x + width)].sort((a, b) => a - b);
      const [top, bottom] = [place(1, y), place(1, y + height)].sort((a, b) => a - b);
      box = { left, top, right, bottom };
    }
    numbers = [];
  }
  return boxes.filter((it) => hasArea(it.shown));
}

// Returns the boxes on each page. The sizes are in inches.
export async function print(tab, [paperWidth, paperHeight], margin) {
  const margins = { marginTop: margin, marginRight: margin, marginBottom: margin, marginLeft: margin };
  const options = { paperWidth, paperHeight, ...margins, printBackground: true };
  const { data } = await tab.send("Page.printToPDF", options);
  return pageContents(Buffer.from(data, "base64")).map(coloredBoxes);
}
