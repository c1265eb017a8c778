#!/usr/bin/env node
// Draws faster than the page can follow. A page test waits after each move, so it can't.
import assert from "node:assert/strict";
import { withPage } from "./support/browser.mjs";
import { pointerOn } from "./support/pointer.mjs";

const loopedHem = Array.from({ length: 501 }, (_, step) => {
  const t = step / 500, angle = 24 * Math.PI * t;
  return [150 + 700 * t + 30 * Math.sin(angle), 600 + 30 * Math.cos(angle)];
});

await withPage(process.env.SITE, async (page) => {
  const { click, draw, summary, savedSketch } = pointerOn(page);
  const slowDown = (rate) => page.send("Emulation.setCPUThrottlingRate", { rate });

  await click("Blank page");
  await draw([[150, 100], [850, 100]]);
  await draw(loopedHem);
  const { hem } = await savedSketch();
  for (let tries = 0; tries < 3; tries++) {
    await click("Blank page");
    await draw([[150, 100], [850, 100]]);
    await slowDown(4);
    await draw(loopedHem, { gap: 8 });
    await slowDown(1);
    const slow = (await savedSketch()).hem;
    assert.equal(await summary(), "12 folds, 20 stripes");
    assert.deepEqual(slow, hem, `the hem has ${slow.length} of its ${hem.length} spots`);
  }
});
