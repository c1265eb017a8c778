#!/usr/bin/env node
// Drags with the right mouse button, which a page test can't do.
import assert from "node:assert/strict";
import { withPage } from "./support/browser.mjs";
import { pointerOn } from "./support/pointer.mjs";

await withPage(process.env.SITE, async (page) => {
  const { click, draw, savedSketch } = pointerOn(page);
  const seen = async () => [await savedSketch(), await page.run(() => document.body.innerText)];

  await click("Blank page");
  await draw([[300, 200], [700, 200]]);
  await draw([[300, 600], [700, 600]]);
  await click("Hem");
  const before = await seen(), higherHem = [[300, 500], [700, 500]];
  await draw(higherHem, { button: "right" });
  assert.deepEqual(await seen(), before);

  // The same drag with the left button is a hem.
  await draw(higherHem);
  assert.deepEqual((await savedSketch()).hem.map(({ x, y }) => [x, y]), higherHem);
});
