# Drapery From Two Lines

Draw a rail and a wavy hem, and the page hangs patterned cloth between them, with its folds, shadows and hidden turns. It's for comic artists who want fabric that looks as if it hangs.

## Hang your first cloth

The page is written in Stet. Run this in the project's folder, and open http://127.0.0.1:8080.

    stet run --watch

1. Press **Blank page** to clear the shower curtain away.
2. Drag across the picture, near its top. That's the rail, and the caption says "A bare rail".
3. Draw the hem well below it, in one stroke like a flat Z: go right, come part of the way back, and go right again. The cloth appears, and the caption says "1 fold, 20 stripes".
4. Press **Cloth as PNG**. You get cloth.png, which is 2,000 by 1,500 pixels with a clear background.

To publish the page, run `stet release`, which writes it to site/dist. Serve that by https or from localhost, since it has two [limits](#limits) anywhere else.

## Using it

There are six tools, which the keys 1 to 6 also pick.

1. **Rail** draws the cloth's top edge.
2. **Hem** draws its bottom edge. Each time that you double back, you get a fold.
3. **Draft** takes a sideways stroke. A bather steps in, and gusts draw the curtain toward their leg. A longer stroke blows harder.
4. **Folds** shows what's hidden. Press a pin to bring a fold's other side to the front, or drag to ruffle the cloth.
5. **Panel** drags your own artwork under the cloth.
6. **In front** draws round a part of that artwork, such as an arm, and the cloth goes behind it.

Choose stripes, dots or checks, move the light, and pause on a pose that you like. Then download the whole picture, or just the cloth as a PNG or an SVG. P pauses, Escape drops a line that's half drawn, and Ctrl+Z and Ctrl+Shift+Z undo and redo.

Drawing and ruffling take a mouse, a pen or a finger. A keyboard works every other control, and the pins. On a phone that's turned sideways, scroll by the strip on either side of the picture. A scroll that begins on a slider may move it.

The rules below are grouped by subject. Their pixels are those of the picture, which is 1,000 by 750.

### Rails and hems

- A line keeps up to 1,500 of the pen's points, at least 3 pixels apart, and a longer one is thinned evenly. A pen that leaves the picture draws along its edge.
- A rail runs from one of its far ends to the other. Where it doubles back between them, only its first pass counts.
- A hem is smoothed, which shrinks a very tight loop by a few pixels. If it then slips back by 5 pixels or less, that's a wobble and not a fold.
- No thread hangs upward, so a hem is lowered where it strays above the rail, or where its thread comes from a lower part of the rail. A hem is refused if it's mostly above the rail, or if any part would be lowered by more than 30 pixels when the pen lifts. Those 30 are measured from the smooth curve through the pen's points, and include what smoothing takes off a peak. So a jagged scribble that's over 35,000 pixels long can be refused wherever it is.
- A new rail removes the hem and the draft if it would have refused that hem. The page says so, and Undo brings them back. A saved sketch isn't judged again until its rail or its hem is redrawn.

### Folds

A *layer* is the cloth between one turn of the hem and the next.

- From below, the layer with the higher hem is in front, and from above it's the one with the lower. That holds for any layers that overlap, even if they share no turn.
- A pin reverses that for one fold, until the rail or the hem is drawn again. It's always obeyed. With a pin in a stack, or a hem that crosses itself, the layers still keep one order, but cloth may have to pass through itself to take it.
- Folds are read at the hem alone. Higher up, a layer can lap over itself, even at rest: by a dozen pixels over a steep and ragged hem, and by far more where threads sweep past a steep rail, or the hem is off to one side. Such a lap is neither a fold nor refused. It's painted solid, but it has no ink line, and the print of its two sides runs together.
- The number of stripes includes those that a fold hides, so you'll usually see fewer.

### Round skirts

- Leave a small gap at the back of the hem, which gives the near half the whole waist. Otherwise the half that runs leftward narrows to a point on the rail, and if that's the near half, the skirt looks like a wrap.
- If a hem goes back by more than a third of its width, as a round one does, layers can overlap higher up although their hems don't. They go by how high their hems are on the whole, allowing for any tilt. A layer that runs round a skirt's side is in front or behind for all of its width.
- Where the hem's two ends overlap, a layer within the first or last sixth of the cloth doesn't go in front just for being drawn outside. So from above, a tip that runs on is tucked in, and a longer flap stays out. From below, both stay as they were drawn.

### Drafts and pausing

- The bather stands where the draft ends, or just past the cloth. If there's no room there, they stand in front of it.
- A gust may wrap the hem past the leg, by about a quarter of the way to it. Where short cloth hangs beside long cloth, the short gives way.
- A paused pose comes back whenever its three lines do, as after an Undo or a look at the folds, with a panel or without.
- The page starts paused for someone who has asked for less motion. On a slow machine with a sharp screen, moving cloth is painted with fewer pixels.

### Cloth that you can see through

**Opacity** goes from 20% to 100% in steps of 5. Use it for a veil, or to see an arm that you want to draw round.

- The cloth fades as one sheet, with its print, shading and ink, and nothing else fades. The setting shows through a stack of folds as much as through one layer, and what a fold hides stays hidden.
- All three downloads have the page's opacity, so the cloth's PNG and SVG can be partly clear.
- New lines, a new panel and Blank page keep the opacity. Each example opens at 100%, and so does a sketch that was saved before there was a slider.

### Your own panel

**Open panel** lays a PNG or a JPEG of up to 5,000 pixels a side behind the cloth, and **Zoom** enlarges it about the picture's center, up to 800%. It never leaves your browser.

- On a panel there's no rod, bathroom, bather or shadow on the wall. A rail with no hem shows in blue pencil, and a draft blows all of the cloth the way that you swept it.
- A drag of the panel follows the pen outside the picture. Cloth that's off the panel still shows on the page.
- A file is judged by its bytes, and not by its name. Each opening is a new panel, at 100% and with no outlines, even if it's the same file. Examples and Blank page keep the panel, its place and its outlines.
- There can be 20 outlines, each at least 10 pixels wide and tall, so zoom in to draw round something smaller. A straight line closes each one.
- Whichever way an outline goes round, and however often, it hides every part that can't be reached from outside without crossing it. Each counts by itself. So an open bay keeps its cloth, and so does a gap that only several outlines surround.
- Every download covers the whole panel at its own size, whatever the zoom. The cloth's PNG and SVG hold nothing of the panel, and are clear inside the outlines.
- Paper shows through a clear panel on the page, and Whole picture leaves it clear. A partly clear pixel's color is rounded, by too little to see.
- A panel with a color profile is converted to sRGB, as the cloth is. It looks the same, apart from colors that sRGB lacks, but its pixels' numbers in Whole picture differ from the file's.

### Undo

- Undo keeps 200 steps. One pull of a slider is one step, unless it ends where it began, which leaves Undo and Redo as they were. Each repeat of a held arrow key is a step.
- Any change from another tab, even a slider that's pulled away and back, empties this tab's Undo and Redo.

### Keeping your work

The sketch is kept in your browser, with its opacity, its panel, and that panel's place and outlines. A paused pose and Undo's steps aren't saved, so a reload loses both.

- When an example or Blank page replaces a drawing of your own, the drawing is *put by* whole, with its opacity and its panel. **My drawing** brings it back, after a reload or in another tab too. Only the last that was replaced is put by.
- A sketch is your own if it has a hem, and its rail and hem aren't both those of one example. So fading an example or adding outlines doesn't make it yours, but a stray hem does. Your *latest* drawing is the last sketch of your own that was on the page.
- If My drawing replaces one of your own, the two change places, and Undo changes them back. Undoing an example leaves the drawing put by, and redoing it puts the drawing by again.
- If storage has no room to put a saved drawing by, nothing is saved over it. What replaced it still opens, the page says that changes can't be saved, and a reload brings the drawing back. Once there's room, the next change saves both. My drawing never pushes the drawing that it opens out of storage either.
- A panel's file is removed once it's in neither the sketch, the drawing that's put by, nor any open tab's Undo or Redo. If the browser itself loses the file, the page says so, shows the cloth on bare paper, and can't make Whole picture.

## What's proved, and what's only tested

    stet prove          # proves the claims
    stet test           # runs the tests, some of them in Chromium
    stet test --scripts # also runs the scripts in test/, which drive the built site

The cloth is a grid of *threads*, each of which runs from the rail to the hem. A stripe is a strip of whole threads, and so is a layer. A *plan* lists the layers from back to front, each with its share of the stripes. The plan is turned into shapes, and the *painter* puts those on the canvas. Movement changes where the threads are, and never the plan.

The proofs are about the sketch, the plan, the shapes and the order of painting. They don't rule out a panic, which is an error that stops a step partway. Those about the painter and about storing a panel also rest on Stet's experimental model of a page.

Three things are only tested, whatever the subject:

- Threads start on the rail, rest on the hem, and can be followed from one to the other.
- Shapes become the right pixels or SVG. The tests compare the downloaded PNGs with the page and read an SVG's shapes, and a script paints the SVG on a panel.
- The controls change and save the sketch as they should, and the page and each download are given the right sketch, pose and opacity.

### Lines

**Proved.** A line that's accepted is kept as it was drawn, and changes no choice of fabric or view. A new rail keeps both the hem and the draft, or neither. At rest, no thread's foot is higher than its top.

**Checked on every call.** Each new hem or rail is measured, and no hem is kept that measures as lowered by more than 30 pixels, to a thousandth of a pixel.

**Only tested.** That measure matches the cloth as it's hung, and a hem within the limit is taken. The right lines are accepted, a rail removes the other two only when it should, and it reaches as far as the pen did. A stroke gives the same line however slow the machine is. That's tried with every kind of line and pointer on a page that stalls at random, and with 12 loops in 4 seconds on a processor that's slowed four times.

### Stripes

**Proved.** However the cloth is folded, the plan has all of every stripe, and nothing else is striped. A stripe is only ever split lengthwise, where it goes round a turn, and each piece has one closed edge from the rail to the hem. The plan has as many stripes as the sketch asks for, and on the flat cloth no two touch. No draft changes the plan or the print.

**Only tested.** No hole is left where a layer laps over itself. A line across moving cloth with no folds crosses every stripe. Dots come in as many columns, and reach the hem.

### Folds and their fronts

**Proved.** Given how far along the hem each thread is, the layers go forward and back by turns, and meet just where the hem turns. A step back of more than 5 pixels is always a fold, and one of 5 or less never is. Every bit of cloth is in just one layer, and the plan has each layer once, and whole. At every turn, the layer that was picked as the front comes after the other. A pin swaps the front at both turns of its own fold, and at no other. No draft changes a front, and a new rail or hem resets the pins.

**Only tested.**

- Each loop of a drawn hem is measured as a fold, for up to 100 loops.
- The right layer is picked, and is the one seen at each height of a moving pleat. Layers that share no turn are ordered so that, from below, all of a hem that doesn't cross itself is in view.
- A pin is under its fold, or is moved aside to cover no other while there's room.
- From above or below, at rest or in a draft, a round skirt's far half doesn't show through its near half. That's tried for many sizes of flute, and for hems that begin anywhere, go either way, tilt or run on. For those other hems, the flutes at the sides count as neither half.
- A fold's edge stays on its turn. On fluted and ragged hems, a strong draft makes no layer lap over itself by 5 pixels more than at rest. Fluted hems are also tried under steep rails, and shaken by hand.

### Painting and fading

**Proved.** In any pose, the cloth's shapes are the plan's layers in order: each one's solid ground, and then its print. No dot or band of checks goes past its layer's sides, and any other shape is faint or in the color of ink. The painter paints them all in that order, and the SVG is written from the same list.

The opacity changes no fold, front, stripe, draft or shape. Below 100%, the painter has one fading step, which is given the sketch's opacity, and comes after all of the cloth and before anything else. At 100%, it leaves that step out. New lines, pins and outlines keep the opacity, an example is made at 100%, and no opacity changes whether a sketch is your own.

**Only tested.** The dots and bands are there. The light, shadows and ink are where they belong, and leave a pleat's fabric showing. The painter fades by the right amount, and the SVG is faded just when it's below 100%. The opacity stays with its sketch through Undo, reloads, tabs, a new panel, Blank page, My drawing and a pause, and older sketches open at 100%.

### Drafts

**Proved.** A draft's pull is never away from the leg or past it. On a panel there's no leg to go to, and left or right is read from the stroke's two ends.

**Only tested.** A draft does pull, and the cloth follows, with ripples and its own swing on top. On a panel, all of the cloth below the rail goes the way that the draft was swept.

### Panels and outlines

**Proved.** A sketch has the same plan and print with any panel, zoom or outlines as with none. An outline is taken just when there's a panel with fewer than 20, and it's at least 10 pixels wide and tall. It's kept as drawn, and changes nothing else. The painter rubs out one shape for each outline, after all of the cloth and before the panel. The box for cropping a download has the panel's own width and height.

**Checked on every call.** The shapes to rub out were found from the panel's own outlines.

**Only tested.** What's rubbed out is just what can't be reached from outside an outline, even after a drag or a zoom. The downloads use that box, and have the cloth and the outlines in the right place. Whole picture has the panel's own pixels.

Laid over the panel, the cloth's PNG and SVG look as the page did. That's tested on every pixel of the four examples, at four opacities. The PNG is within 3 in 255. A solid SVG rounds its shadows differently, so it's within 12 apart from a few pixels at edges, and that difference fades with the cloth.

### Undo, saving and screens

**Proved.** The step that saves a new panel in the sketch waits until its file is reported stored. An example keeps the panel that it's given, and no panel changes whether a sketch is your own.

**Only tested.**

- A panel's file is really stored, a drawing comes back on its own panel, and the file is removed just when no tab can bring it back. That's tried on runs of panels, examples, Undos and reloads in two tabs.
- An example or a blank page never costs you your latest drawing, if that was saved. That's tried with reloads in two tabs, and with random lines, Undos and My drawing in one tab whose storage is full or nearly so.
- Undo and Redo keep their rules through runs of pulls and keys on all four sliders.
- The whole picture fits any screen from 568 by 320 up, and a sideways phone has its strips. That's tried on about 100 sizes, with swipes on four.

## Limits

- Stet's pages are experimental, and this one has been tried only in Chromium. Phones and slow processors were only emulated.
- Without https or localhost, a browser tells the page of only one move of the pen in each frame, so a slow machine can lose loops. It also gives the page no locks, so the page can't tell which panels another tab needs, and keeps them all.
- Many long, tangled outlines can hold the page up when they change or load.
- An SVG of over 20 folds can be slow to paint.
- A browser that's killed can lose the last minute's changes. If a panel had just been replaced, it can lose both panels.
- After the browser's graphics restart, a still picture is blank until something changes.

## The code

It's all in site/src, apart from the scripts in test/ and their shared steps in test/support.

| For | Files |
|-|-|
| The weave and the plan | weave, stripes, runs, overlaps, sweeps, layers, plan |
| From lines to cloth | strokes, sketch, examples, cloth, drape, curtain, with point and line |
| The artist's panel | panel, in_front, rims, headers, panel_files |
| Movement | frame, draft, sway, pose |
| From cloth to shapes | drapery, laps, fabric, motifs, lighting, shading, inking, hidden, with patches for their claims |
| The rest of the picture | scene, rod, bathroom, bather, wind, pencil, with shapes and cartoon |
| From shapes to pixels or a file | painter, sharpness, svg |
| State | studio (what's in hand and on show), history (Undo), saving (storage), motion (the pose), artwork (the panel's pixels), upkeep (which panels to keep) |
| Views | app, toolbar, stage, pins, sidebar, downloads, words |
| Tests of one subject, beside each file's own | sliders, screens, full_storage, placing, outlines, cutouts, overlays, opacity, fading, skirts |
| What the tests share | helpers and sample_panels (inputs), gestures (steps), and captions, colors, stored, downloaded, saved_png and saved_svg (reading back) |

Of Stet's parts, it uses the look, icons, shortcuts, tooltips, toasts, uploads' file button and extra/undo. It leaves out extra/zoomable and extra/gestures, which turn a drag into a pan where this page needs a line. They don't suit the Panel tool either: zoomable keeps its picture covering the frame, and gestures adds pinches and taps to what's one plain drag. It leaves out tabs, since the six tools share one picture.
