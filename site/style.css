@import "stet/look";

@palette { color: #d2402c; gray: warm; buttons: ink }

:root {
  --radius: 6px;
  --ink: light-dark(#261f2e, #0e0b12);
  --secondary: light-dark(#fffcf4, #2f2937);
  --pencil: #0f74b8;
  --sidebar: 17.5rem;
  /* The picture is as large as it can be while the whole easel fits in the window. */
  --easel: max(34rem, (100dvh - 8.5rem) * 4 / 3);
  /* However low the window is, the picture and its border fit in it. */
  --widest-picture: calc((100svh - 6px) * 4 / 3 + 6px);
}

/* In a low window the easel is narrow, and the toolbar takes two rows of it. */
@media (max-height: 49rem) {
  :root { --easel: max(34rem, (100dvh - 11rem) * 4 / 3) }
}

/* A finger draws on the picture, so a sideways phone needs strips beside it to scroll by. With the
   page's own margins, each is over 44 pixels. */
@media (pointer: coarse) and (orientation: landscape) and ((max-width: 56rem) or (max-height: 31rem)) {
  :root { --widest-picture: min((100svh - 1.5rem) * 4 / 3, 100% - 64px) }
}

html, body { background: light-dark(#efe7d6, #221d28) }

main {
  display: grid;
  grid-template: "easel title" auto "easel side" 1fr / minmax(0, var(--easel)) var(--sidebar);
  justify-content: center;
  gap: 1rem 2rem;
  padding: 1.25rem 1.5rem;
}

main > header { grid-area: title }
main > header p { margin: 0.5rem 0 0; color: var(--muted-foreground) }

h1 {
  margin: 0;
  font: italic 800 2.75rem / 1 Georgia, "Iowan Old Style", "DejaVu Serif", serif;
  letter-spacing: -0.03em;
  color: var(--primary-text);
}

h1 span {
  display: block;
  margin-top: 0.3rem;
  font-size: 1.3rem;
  letter-spacing: 0;
  color: var(--foreground);
}

/* The easel */

.easel { grid-area: easel; display: grid; align-content: start; min-width: 0 }

.toolbar {
  display: flex;
  flex-wrap: wrap;
  justify-content: space-between;
  gap: 0.5rem;
  margin-bottom: 0.75rem;
}

.toolbar .row { --gap: 0.125rem }
.tools { display: flex; flex-wrap: wrap; gap: 0.375rem }
.tools button { padding-inline: 0.5rem; font-weight: 650 }
.tools button[aria-pressed="true"] { background: var(--pencil); border-color: var(--pencil); color: white }

.step {
  display: grid;
  place-content: center;
  width: 1.25rem;
  height: 1.25rem;
  border: 1.5px solid;
  border-radius: 50%;
  font-size: 0.72rem;
}

.picture-frame, .caption { justify-self: center; width: min(100%, var(--widest-picture)) }
.picture-frame { position: relative; border: 3px solid var(--ink); box-shadow: 5px 5px 0 #261f2e30 }

canvas {
  display: block;
  width: 100%;
  aspect-ratio: 4 / 3;
  cursor: crosshair;
  touch-action: none;
  user-select: none;
}

canvas.grabbing { cursor: grab }

.pin {
  position: absolute;
  display: grid;
  place-content: center;
  translate: -50% -50%;
  width: 1.625rem;
  height: 1.625rem;
  min-height: 0;
  padding: 0;
  border: 2px solid var(--pencil);
  border-radius: 50%;
  background: white;
  color: var(--pencil);
  font-size: 0.8rem;
  font-weight: 700;
  cursor: pointer;
}

.pin:hover { scale: 1.15 }
.pin[aria-pressed="true"] { background: var(--pencil); color: white }

.caption {
  position: relative;
  display: flex;
  justify-content: space-between;
  align-items: center;
  gap: 0.125rem 1.5rem;
  padding: 0.625rem 0.875rem;
  border: 3px solid var(--ink);
  border-top: 0;
  box-shadow: 5px 5px 0 #261f2e30;
  background: #ffe58a;
  color: #261f2e;
}

.caption.refused { background: #ffc4b8 }
.caption p { margin: 0; font-weight: 600 }
.caption .summary { font-weight: 400; font-variant-numeric: tabular-nums; white-space: nowrap }

/* The sidebar */

aside { grid-area: side; display: grid; align-content: start; gap: 1.25rem }
fieldset { display: grid; gap: 0.5rem; margin: 0; padding: 0; border: 0; min-width: 0 }

legend {
  margin-bottom: 0.375rem;
  padding: 0;
  font-size: 0.75rem;
  font-weight: 700;
  letter-spacing: 0.08em;
  text-transform: uppercase;
  color: var(--muted-foreground);
}

.choices { display: flex; gap: 0.25rem }
.choices.starts { flex-wrap: wrap }
.choices button { flex: auto; padding-inline: 0.25rem }
.choices button[aria-pressed="true"]:not(.swatch) { background: var(--foreground); color: var(--background) }

aside label { gap: 0.125rem }
aside label span { display: flex; justify-content: space-between; align-items: baseline; gap: 0.5rem }
aside input[type="range"] { width: 100% }

.swatch { height: 2.25rem; margin: 0.125rem; border: 2px solid var(--ink) }
.swatch[aria-pressed="true"] { box-shadow: 0 0 0 3px var(--pencil) }
.swatch.stripes { background-image: repeating-linear-gradient(90deg, currentColor 0 5px, transparent 0 10px) }

.swatch.dots {
  background-image: radial-gradient(currentColor 3px, transparent 3.5px);
  background-size: 11px 11px;
}

.swatch.checks {
  --band: color-mix(in srgb, currentColor 60%, transparent) 0 6px, transparent 0 12px;
  background-image: repeating-linear-gradient(var(--band)), repeating-linear-gradient(90deg, var(--band));
}

@media (max-width: 56rem) {
  main { grid-template: "title" "easel" "side" / minmax(0, 1fr); padding: 0.875rem }
  h1 { font-size: 1.9rem }
  h1 span { display: inline; font-size: 1.1rem }
  .tools { flex: 1 1 20rem }
  .tools button { flex: auto; padding-inline: 0.375rem }
  .caption { flex-direction: column; align-items: start }
}

@media (max-width: 36rem) {
  .tools { display: grid; grid-template-columns: repeat(3, 1fr) }
}
