// Presses buttons, sets sliders and draws lines in a page that `withPage` has opened.
import { readFileSync } from "node:fs";
import { setTimeout as sleep } from "node:timers/promises";

const mouseEvents = { down: "mousePressed", move: "mouseMoved", up: "mouseReleased" };
const touchEvents = { down: "touchStart", move: "touchMove", up: "touchEnd" };

export function pointerOn({ send, run }) {
  const settle = () => run(async () => {
    for (let i = 0; i < 3; i++) await new Promise(requestAnimationFrame);
  });

  async function click(name) {
    await run((name) => buttonNamed(name).click(), name);
    await settle();
  }

  async function slide(name, value) {
    await run((name, value) => {
      const slider = Object.assign(document.querySelector(`[aria-label=${name}]`), { value });
      for (const kind of ["input", "change"]) {
        slider.dispatchEvent(new Event(kind, { bubbles: true }));
      }
    }, name, value);
    await settle();
  }

  async function openPanel(path) {
    await run((bytes) => {
      const chosen = new DataTransfer();
      chosen.items.add(new File([new Uint8Array(bytes)], "panel.png", { type: "image/png" }));
      const field = Object.assign(document.querySelector("[type=file]"), { files: chosen.files });
      field.dispatchEvent(new Event("change", { bubbles: true }));
    }, [...readFileSync(path)]);
    while (await run(() => document.querySelector("[aria-label=Zoom]").disabled)) await settle();
  }

  function point({ pointerType = "mouse", button = "left" }, kind, x, y) {
    if (pointerType === "touch") {
      const touchPoints = kind === "up" ? [] : [{ x, y }];
      return send("Input.dispatchTouchEvent", { type: touchEvents[kind], touchPoints });
    }

    return send("Input.dispatchMouseEvent", {
      type: mouseEvents[kind], pointerType, x, y, button, clickCount: 1,
    });
  }

  // The path is in the picture's pixels. Given a `gap` in milliseconds, the moves are sent at that
  // pace, as a hand's would be. Otherwise each waits until the page has dealt with the last. The
  // other options are a `pointerType` and a mouse's `button`.
  async function draw(path, { gap, ...pointer } = {}) {
    const box = await run(() => document.querySelector("canvas").getBoundingClientRect().toJSON());
    const goTo = (kind, [x, y]) =>
      point(pointer, kind, box.left + x * box.width / 1000, box.top + y * box.height / 750);

    await goTo("down", path[0]);
    const start = performance.now(), moves = [];
    for (const spot of path.slice(1)) {
      moves.push(goTo("move", spot));
      if (gap) await sleep(Math.max(start + gap * moves.length - performance.now(), 0));
      else await moves.at(-1);
    }

    await Promise.all([...moves, goTo("up", path.at(-1))]);
    await settle();
  }

  return {
    click,
    slide,
    openPanel,
    draw,
    summary: () => run(() => document.querySelector(".summary").textContent),
    savedSketch: () => run(() => JSON.parse(localStorage.sketch)),
  };
}
