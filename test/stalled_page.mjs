#!/usr/bin/env node
// Draws each kind of line with each kind of pointer, on a page that stalls at random. A line is
// kept as it was drawn, whichever of its moves the browser hands over together.
import assert from "node:assert/strict";
import { withPage } from "./support/browser.mjs";
import { pointerOn } from "./support/pointer.mjs";
import { below } from "./support/random.mjs";

// No two of its spots are close enough to count as one.
const shakyLine = (top) =>
  Array.from({ length: 20 + below(40) }, (_, i) => [200 + 10 * i + below(5), top + below(15)]);

const tools = [
  { name: "Rail", top: 100, lineIn: (sketch) => sketch.rail },
  { name: "Hem", top: 600, lineIn: (sketch) => sketch.hem },
  { name: "Draft", top: 400, lineIn: (sketch) => sketch.draft },
  { name: "In front", top: 300, lineIn: (sketch) => sketch.panel.outlines.at(-1).stroke },
];

// This runs in the page.
function stallAtEachMove(stalls) {
  addEventListener("pointermove", () => {
    stalls.push(stalls.shift());
    for (const end = performance.now() + stalls[0]; performance.now() < end;);
  });
}

await withPage(process.env.SITE, async (page) => {
  const { click, openPanel, draw, savedSketch } = pointerOn(page);
  await openPanel("site/src/test_panel.png");
  await page.run(stallAtEachMove, Array.from({ length: 50 }, () => below(120)));
  for (const pointerType of ["mouse", "pen", "touch"]) {
    await click("Blank page");
    for (const { name, top, lineIn } of tools) {
      const path = shakyLine(top);
      await click(name);
      await draw(path, { gap: 1 + below(16), pointerType });
      const kept = lineIn(await savedSketch()).map(({ x, y }) => [x, y]);
      assert.deepEqual(kept, path, `${name} by ${pointerType}: ${kept.length} of ${path.length}`);
    }
  }

  // Without https a browser doesn't list those moves, and the page draws with the ones it gets.
  await page.run(() => delete PointerEvent.prototype.getCoalescedEvents);
  const path = shakyLine(600);
  await click("Hem");
  await draw(path);
  assert.deepEqual((await savedSketch()).hem.map(({ x, y }) => [x, y]), path);
});
