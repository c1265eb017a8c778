#!/usr/bin/env node
// Paints the cloth's PNG and SVG over the panel, and compares every pixel with the page's.
// A page test can't paint an SVG, so this drives the built site.
import assert from "node:assert/strict";
import { readFileSync } from "node:fs";
import { withPage } from "./support/browser.mjs";
import { pointerOn } from "./support/pointer.mjs";

const panelPath = "site/src/test_panel.png";

// This runs in the page, and leaves its ways to read a download in `downloads`.
function setUp(panelBytes) {
  const canvas = document.querySelector("canvas");
  const panel = new File([new Uint8Array(panelBytes)], "panel.png", { type: "image/png" });
  const urlOf = URL.createObjectURL;

  // A file is handed to the browser without its type, which an SVG needs to be painted.
  const download = (name) => new Promise((resolve) => {
    const type = name.endsWith("SVG") ? "image/svg+xml" : "image/png";
    URL.createObjectURL = (file) => {
      resolve(new Blob([file], { type }));
      return urlOf(file);
    };
    buttonNamed(name).click();
  });

  async function painted(files) {
    const pen = new OffscreenCanvas(1000, 1500).getContext("2d");
    for (const file of files) {
      const image = Object.assign(new Image(), { src: urlOf(file) });
      await image.decode();
      pen.drawImage(image, 0, 0);
    }

    return pen;
  }

  // Then a pixel of the canvas is a pixel of the picture.
  canvas.style.width = "1000px";

  window.downloads = {
    async colorsIn(name, spots) {
      const pen = await painted([await download(name)]);
      return spots.map(([x, y]) => [...pen.getImageData(x, y, 1, 1).data]);
    },

    // How far each pixel of the page is from this download, laid over the panel. At a zoom of
    // 200%, the page shows the panel's middle half at its own size.
    async differences(name) {
      const shown = canvas.getContext("2d").getImageData(0, 0, 1000, 750).data;
      const overlay = await painted([panel, await download(name)]);
      const laid = overlay.getImageData(0, 375, 1000, 750).data;
      const gap = (at) => Math.abs(shown[at] - laid[at]);
      return Array.from({ length: 1000 * 750 }, (_, pixel) =>
        Math.max(gap(4 * pixel), gap(4 * pixel + 1), gap(4 * pixel + 2), gap(4 * pixel + 3)));
    },
  };
}

await withPage(process.env.SITE, async (page) => {
  const { click, slide, openPanel, draw } = pointerOn(page);
  const colorsIn = (...args) => page.run((...args) => downloads.colorsIn(...args), ...args);
  const differences = (name) => page.run((name) => downloads.differences(name), name);

  await page.run(setUp, [...readFileSync(panelPath)]);
  await click("Blank page");
  await openPanel(panelPath);
  await draw([[300, 200], [700, 200]]);
  await draw([[300, 600], [700, 600]]);
  await slide("Opacity", 50);
  await click("In front");
  await draw([[450, 300], [550, 300], [550, 700], [450, 700]]);

  // These are a stripe, the ground, the bare panel, and the inside of the outline.
  const spots = [[320, 600], [340, 600], [50, 100], [550, 1000]];
  const [stripe, ground, ...clear] = await colorsIn("Cloth as SVG", spots);
  const isNear = (color, wanted) => color.every((it, i) => Math.abs(it - wanted[i]) <= 3);
  assert(isNear(stripe, [224, 76, 57, 128]), `the stripe is ${stripe}`);
  assert(isNear(ground, [246, 234, 217, 128]), `the ground is ${ground}`);
  assert.deepEqual(clear.map((color) => color[3]), [0, 0]);

  await slide("Zoom", 200);
  for (const example of ["Shower", "Skirt", "Cascade", "Theater"]) {
    await click(example);

    // Even when it's solid, an SVG has its edges smoothed and its shadows' washes rounded a little
    // differently from a canvas. That difference has to fade with the cloth.
    const solid = await differences("Cloth as SVG");
    assert(solid.filter((gap) => gap > 12).length < 2000, `${example}: the solid SVG`);

    for (const opacity of [100, 95, 55, 20]) {
      await slide("Opacity", opacity);
      const png = await differences("Cloth as PNG");
      assert(png.every((gap) => gap <= 3), `${example}: the PNG at ${opacity}%`);
      const svg = await differences("Cloth as SVG");
      const faded = solid.map((gap) => Math.round(gap * opacity / 100));
      assert(svg.every((gap, i) => gap <= faded[i] + 3), `${example}: the SVG at ${opacity}%`);
    }
  }
});
