#!/usr/bin/env node
// Takes random steps with little or no room in storage, and checks that none costs a saved drawing.
// It takes hundreds, with storage filled to the last character, which a page test can't do.
import assert from "node:assert/strict";
import { withPage } from "./support/browser.mjs";
import { below, oneOf } from "./support/random.mjs";

const runs = Number(process.env.RUNS ?? 40), stepsInARun = 20, plenty = 1e6;

// Each hem that's drawn in a run is known by its number of folds, which no example has.
const examples = { Shower: 8, Skirt: 10, Cascade: 4, Theater: 9 };
const foldCounts = Array.from({ length: 24 }, (_, i) => i)
  .filter((folds) => !Object.values(examples).includes(folds));

// Storage holds a hem's spots, and not its number of folds. So each hem begins a pixel below this
// spot for each of its folds, and `foldsOf` reads that back. No example's hem begins at this x.
const hemStart = { x: 200, y: 645 };
const foldsOf = (firstSpot) => firstSpot?.x === hemStart.x ? firstSpot.y - hemStart.y : null;

function hemWith(folds, movesInALoop) {
  const moves = Math.max(folds * movesInALoop, 1), swing = 30 + 100 / Math.max(folds, 1);
  return Array.from({ length: moves + 1 }, (_, move) => {
    const share = move / moves, angle = 2 * Math.PI * folds * share;
    const [across, up] = [600 * share + swing * Math.sin(angle), 25 * (1 - Math.cos(angle))];
    return [hemStart.x + across, hemStart.y + folds - up];
  });
}

// This runs in the page. A step is "leave room", "recolor", or a button with any line to draw.
function act(kind, given) {
  const canvas = document.querySelector("canvas"), box = canvas.getBoundingClientRect();
  const point = (type, [x, y]) => canvas.dispatchEvent(new PointerEvent(type, {
    pointerId: 1, bubbles: true,
    clientX: box.left + x * box.width / 1000, clientY: box.top + y * box.height / 750,
  }));

  if (kind === "leave room") {
    let length = 5 * 2 ** 20 - "ballast".length - given;
    localStorage.removeItem("ballast");
    for (const [key, text] of Object.entries(localStorage)) length -= key.length + text.length;
    localStorage.setItem("ballast", "x".repeat(length));
  } else if (kind === "recolor") {
    document.querySelector(".swatch[aria-pressed=false]").click();
  } else {
    buttonNamed(kind).click();
    if (given) {
      point("pointerdown", given[0]);
      for (const spot of given) point("pointermove", spot);
      point("pointerup", given.at(-1));
    }
  }
}

// This runs in the page too, and returns what's shown and what's saved.
async function look() {
  await new Promise((resolve) => setTimeout(resolve));
  const [sketch, putBy] = ["sketch", "put-by"].map((key) => JSON.parse(localStorage.getItem(key)));
  const summary = document.querySelector(".summary").textContent;
  return {
    summary,
    folds: summary.includes("fold") ? parseInt(summary) : null,
    palette: document.querySelector(".swatch[aria-pressed=true]").ariaLabel.toLowerCase(),
    canUse: ["Hem", "Draft", "Undo", "Redo", "My drawing", "Blank page"]
      .filter((name) => !buttonNamed(name).disabled),
    hasNotice: document.body.textContent.includes("couldn't be saved"),
    savedHemStarts: [sketch, putBy].map((saved) => saved?.hem?.[0]),
    savedPalette: sketch?.palette ?? "tomato",
  };
}

// Takes a step on the page, or reloads it, and returns what's then seen.
async function drive({ send, run }, kind, given) {
  if (kind === "reload") {
    await run(() => document.querySelector("canvas").remove());
    await send("Page.reload");
    while (!await run(() => document.querySelector("canvas") !== null).catch(() => false));
  } else {
    await run(act, kind, given);
  }

  const seen = await run(look);
  return { ...seen, savedFolds: seen.savedHemStarts.map(foldsOf) };
}

// What the page should remember. A drawing is named by the first of its hems.
class Model {
  drawingsByFolds = new Map();
  latestFirst = [];
  putBy;
  room = plenty;

  // For each step that Undo or Redo can take, whether it opens another sketch.
  past = [];
  future = [];

  shown(seen) { return this.drawingsByFolds.get(seen.folds); }
  saved(seen) { return seen.savedFolds.map((folds) => this.drawingsByFolds.get(folds)); }

  // A new hem belongs to the drawing that it's drawn on, or else begins one.
  addHem(folds, seen) {
    this.drawingsByFolds.set(folds, this.shown(seen) ?? `the drawing with ${folds} folds`);
  }

  follow({ kind, given, before, after }) {
    const isOpening = { Undo: this.past.at(-1), Redo: this.future.at(-1) }[kind]
      ?? ["Blank page", "My drawing", ...Object.keys(examples)].includes(kind);
    if (isOpening) this.putBy = this.shown(before) ?? this.putBy;
    if (kind === "reload") this.putBy = this.saved(after)[1];

    if (kind === "Undo") this.future.push(this.past.pop());
    else if (kind === "Redo") this.past.push(this.future.pop());
    else if (kind === "reload") [this.past, this.future] = [[], []];
    else if (kind === "leave room") this.room = given;
    else [this.past, this.future] = [[...this.past, isOpening], []];

    // Undoing a drawing's first hem gives that drawing up.
    const shown = this.shown(after);
    const givenUp = isOpening || kind === "reload" || shown ? undefined : this.shown(before);
    this.latestFirst = [...new Set([shown, ...this.latestFirst])]
      .filter((it) => it && it !== givenUp);
  }
}

// The page opens just what it would with room to spare. The model hasn't followed the step yet.
function checkWhatOpened(model, { kind, after }) {
  if (kind in examples) assert.equal(after.folds, examples[kind], "an example opens");
  if (kind === "Blank page") assert.equal(after.summary, "A blank page", "a blank page opens");
  if (kind === "My drawing") assert.equal(model.shown(after), model.putBy, "My drawing opens");
}

// By now the model has followed the step.
function checkWhatIsSaved(model, { kind, before, after }) {
  const [shown, saved] = [model.shown(after), model.saved(after)];
  const wasSaved = (it) => model.latestFirst.includes(it) && model.saved(before).includes(it);
  const latestSaved = model.latestFirst.find((it) => wasSaved(it) || saved.includes(it));
  for (const drawing of [latestSaved, shown, model.putBy].filter(wasSaved)) {
    assert(saved.includes(drawing), `${drawing} is still saved`);
  }

  if (kind === "leave room") return;
  const isSaved = saved[0] === shown && after.savedPalette === after.palette;
  assert(isSaved || after.hasNotice, "the page says when a change isn't saved");
  assert(isSaved || model.room < plenty, "a change is saved when there's room");
}

// One run, from empty storage. Each of its steps is added to the story.
async function takeRandomSteps(page, story) {
  await page.run(() => localStorage.clear());
  const model = new Model(), unused = [...foldCounts];
  let now = await drive(page, "reload");

  async function take(kind, given) {
    const step = { kind, given, before: now, after: await drive(page, kind, given) };
    now = step.after;
    const size = given?.length ?? given ?? "";
    story.push(`${kind} (${size}): ${now.summary}, saved ${now.savedFolds}`);
    checkWhatOpened(model, step);
    model.follow(step);
    checkWhatIsSaved(model, step);
  }

  async function drawHem() {
    const [folds] = unused.splice(below(Math.min(unused.length, 8)), 1);
    model.addHem(folds, now);
    await take("Hem", hemWith(folds, oneOf([12, 40])));
    assert.equal(now.folds, folds);
  }

  const sweep = (y) => [[100 + story.length, y], ...Array.from({ length: oneOf([1, 60]) },
    (_, i) => [800 + i % 2 * 5, y + i % 2])];
  const press = (name) => now.canUse.includes(name) && take(name);
  const drawLine = () => now.canUse.includes("Hem") ? drawHem() : take("Rail", sweep(100));
  const openExample = (name = oneOf(Object.keys(examples))) =>
    now.folds !== examples[name] && take(name);
  const openMine = () => model.shown(now) !== model.putBy && press("My drawing");
  const leaveRoom = (rooms) => take("leave room", oneOf(rooms));
  const moves = [
    drawLine, drawLine, openExample, openMine, openMine,
    ...["Blank page", "Undo", "Undo", "Redo"].map((name) => () => press(name)),
    () => now.canUse.includes("Draft") && take("Draft", sweep(400)),
    () => take("recolor"),
    () => below(3) === 0 && take("reload"),
    () => leaveRoom([0, 300, 3000, plenty]),
  ];

  // Storage fills up at some point while two drawings are being made.
  const start = [drawLine, () => press("Blank page"), drawLine, drawLine];
  for (const move of start.slice(0, 1 + below(4))) await move();
  await leaveRoom([0, 0, 300, 3000]);
  while (story.length < stepsInARun) await oneOf(moves)();
}

await withPage(process.env.SITE, async (page) => {
  // Painting would take most of the time, so the page gets no frames.
  await page.send("Page.addScriptToEvaluateOnNewDocument", {
    source: "requestAnimationFrame = () => 0",
  });

  for (let done = 0; done < runs; done++) {
    const story = [];
    await takeRandomSteps(page, story).catch((failure) => {
      console.error(story.join("\n"));
      throw failure;
    });
  }
});
