#!/usr/bin/env node
// Takes random steps with little or no room in storage, and checks that none costs a saved drawing.
// It takes hundreds, with storage filled to the last character, which a page test can't do.
import assert from "node:assert/strict";
import { withPage } from "./support/browser.mjs";
import { below, oneOf } from "./support/random.mjs";

const runs = Number(process.env.RUNS ?? 40), stepsInARun = 20, plenty = 1e6;

// Each hem that's drawn in a run is known by its number of folds, which no example has.
const examples = { Shower: 8, Skirt: 10, Cascade: 4, Theater: 9 };
const foldCounts = Array.from({ length: 24 }, (_, i) => i)
  .filter((folds) => !Object.values(examples).includes(folds));

function hemWith(folds, movesInALoop) {
  const moves = Math.max(folds * movesInALoop, 1), swing = 30 + 100 / Math.max(folds, 1);
  return Array.from({ length: moves + 1 }, (_, move) => {
    const share = move / moves, angle = 2 * Math.PI * folds * share;
    return [200 + 600 * share + swing * Math.sin(angle), 620 + folds + 25 * Math.cos(angle)];
  });
}

// This runs in the page. It takes a step, and returns what's then shown and what's saved.
async function step(kind, given) {
  const canvas = document.querySelector("canvas"), box = canvas.getBoundingClientRect();
  const point = (type, [x, y]) => canvas.dispatchEvent(new PointerEvent(type, {
    pointerId: 1, bubbles: true,
    clientX: box.left + x * box.width / 1000, clientY: box.top + y * box.height / 750,
  }));

  if (kind === "leave room") {
    let length = 5 * 2 ** 20 - "ballast".length - given;
    localStorage.removeItem("ballast");
    for (const [key, text] of Object.entries(localStorage)) length -= key.length + text.length;
    localStorage.setItem("ballast", "x".repeat(length));
  } else if (kind === "recolor") {
    document.querySelector(".swatch[aria-pressed=false]").click();
  } else if (kind !== "look") {
    buttonNamed(kind).click();
    if (given) {
      point("pointerdown", given[0]);
      for (const spot of given) point("pointermove", spot);
      point("pointerup", given.at(-1));
    }
  }

  await new Promise((resolve) => setTimeout(resolve));
  const [sketch, putBy] = ["sketch", "put-by"].map((key) => JSON.parse(localStorage.getItem(key)));
  const foldsOf = (saved) => saved?.hem?.[0].x === 200 ? saved.hem[0].y - 645 : null;
  const summary = document.querySelector(".summary").textContent;
  return {
    summary,
    folds: summary.includes("fold") ? parseInt(summary) : null,
    palette: document.querySelector(".swatch[aria-pressed=true]").ariaLabel.toLowerCase(),
    canUse: ["Hem", "Draft", "Undo", "Redo", "My drawing", "Blank page"]
      .filter((name) => !buttonNamed(name).disabled),
    hasNotice: document.body.textContent.includes("couldn't be saved"),
    saved: [foldsOf(sketch), foldsOf(putBy)],
    savedPalette: sketch?.palette ?? "tomato",
  };
}

await withPage(process.env.SITE, async ({ send, run }) => {
  async function reload() {
    await run(() => document.querySelector("canvas").remove());
    await send("Page.reload");
    while (!await run(() => document.querySelector("canvas") !== null).catch(() => false));
  }

  // Painting would take most of the time, so the page gets no frames.
  await send("Page.addScriptToEvaluateOnNewDocument", { source: "requestAnimationFrame = () => 0" });

  for (let done = 0; done < runs; done++) {
    await run(() => localStorage.clear());
    await reload();

    // A drawing is named by the first of its hems. `recent` lists them, the latest first.
    const unused = [...foldCounts], drawings = new Map(), story = [];
    let now = await run(step, "look"), recent = [], putBy, room = plenty, past = [], future = [];
    const shown = (seen) => drawings.get(seen.folds);
    const saved = (seen) => seen.saved.map((folds) => drawings.get(folds));

    async function take(kind, given) {
      const before = now, isOpening = { Undo: past.at(-1), Redo: future.at(-1) }[kind]
        ?? ["Blank page", "My drawing", ...Object.keys(examples)].includes(kind);
      if (kind === "reload") await reload();
      now = await run(step, kind === "reload" ? "look" : kind, given);
      story.push(`${kind} (${given?.length ?? given ?? ""}): ${now.summary}, saved ${now.saved}`);
      const expect = (isRight, rule) => assert(isRight, `${rule}\n${story.join("\n")}`);

      // The page does just what it would with room to spare.
      if (kind in examples) expect(now.folds === examples[kind], "an example opens");
      if (kind === "Blank page") expect(now.summary === "A blank page", "a blank page opens");
      if (kind === "My drawing") expect(shown(now) === putBy, "My drawing opens");
      if (isOpening) putBy = shown(before) ?? putBy;
      if (kind === "Undo") future.push(past.pop());
      else if (kind === "Redo") past.push(future.pop());
      else if (kind === "reload") [past, future, putBy] = [[], [], saved(now)[1]];
      else if (kind !== "leave room") [past, future] = [[...past, isOpening], []];

      // Undoing a drawing's first hem gives that drawing up.
      const givenUp = isOpening || kind === "reload" || shown(now) ? undefined : shown(before);
      recent = [...new Set([shown(now), ...recent])].filter((it) => it && it !== givenUp);
      const wasSaved = (it) => recent.includes(it) && saved(before).includes(it);
      const latestSaved = recent.find((it) => wasSaved(it) || saved(now).includes(it));
      for (const drawing of [latestSaved, shown(now), putBy].filter(wasSaved)) {
        expect(saved(now).includes(drawing), `${drawing} is still saved`);
      }

      if (kind === "leave room") return;
      const isSaved = saved(now)[0] === shown(now) && now.savedPalette === now.palette;
      expect(isSaved || now.hasNotice, "the page says when a change isn't saved");
      expect(isSaved || room < plenty, "a change is saved when there's room");
    }

    async function drawHem() {
      const [folds] = unused.splice(below(Math.min(unused.length, 8)), 1);
      drawings.set(folds, shown(now) ?? `the drawing with ${folds} folds`);
      await take("Hem", hemWith(folds, oneOf([12, 40])));
      assert.equal(now.folds, folds);
    }

    const sweep = (y) => [[100 + story.length, y], ...Array.from({ length: oneOf([1, 60]) },
      (_, i) => [800 + i % 2 * 5, y + i % 2])];
    const press = (name) => now.canUse.includes(name) && take(name);
    const drawLine = () => now.canUse.includes("Hem") ? drawHem() : take("Rail", sweep(100));
    const openExample = (name = oneOf(Object.keys(examples))) =>
      now.folds !== examples[name] && take(name);
    const openMine = () => shown(now) !== putBy && press("My drawing");
    const leaveRoom = (rooms) => take("leave room", room = oneOf(rooms));
    const moves = [
      drawLine, drawLine, openExample, openMine, openMine,
      ...["Blank page", "Undo", "Undo", "Redo"].map((name) => () => press(name)),
      () => now.canUse.includes("Draft") && take("Draft", sweep(400)),
      () => take("recolor"),
      () => below(3) === 0 && take("reload"),
      () => leaveRoom([0, 300, 3000, plenty]),
    ];

    // Storage fills up at some point while two drawings are being made.
    const start = [drawLine, () => press("Blank page"), drawLine, drawLine];
    for (const move of start.slice(0, 1 + below(4))) await move();
    await leaveRoom([0, 0, 300, 3000]);
    while (story.length < stepsInARun) await oneOf(moves)();
  }
});
