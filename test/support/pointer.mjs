// Presses buttons and draws lines in a page that `withPage` has opened.
import { setTimeout as sleep } from "node:timers/promises";

const mouseEvents = { down: "mousePressed", move: "mouseMoved", up: "mouseReleased" };

export function pointerOn({ send, run }) {
  const settle = () => run(async () => {
    for (let i = 0; i < 3; i++) await new Promise(requestAnimationFrame);
  });

  async function click(name) {
    await run((name) => [...document.querySelectorAll("button")]
      .find((it) => it.textContent.replace(/^\d/, "") === name).click(), name);
    await settle();
  }

  // The path is in the picture's pixels. Given a `gap` in milliseconds, the moves are sent at that
  // pace, as a hand's would be. Otherwise each waits until the page has dealt with the last.
  async function draw(path, { gap } = {}) {
    const box = await run(() => document.querySelector("canvas").getBoundingClientRect().toJSON());
    const point = (kind, [x, y]) => send("Input.dispatchMouseEvent", {
      type: mouseEvents[kind], button: "left", clickCount: 1,
      x: box.left + x * box.width / 1000, y: box.top + y * box.height / 750,
    });

    await point("down", path[0]);
    const start = performance.now(), moves = [];
    for (const spot of path.slice(1)) {
      moves.push(point("move", spot));
      await (gap ? sleep(Math.max(start + gap * moves.length - performance.now(), 0)) : moves.at(-1));
    }

    await Promise.all([...moves, point("up", path.at(-1))]);
    await settle();
  }

  return {
    click,
    draw,
    summary: () => run(() => document.querySelector(".summary").textContent),
    savedSketch: () => run(() => JSON.parse(localStorage.sketch)),
  };
}
