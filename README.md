# Drapery From Two Lines

Draw a rail and a wavy hem, and the page hangs patterned cloth between them, with its folds, shadows and hidden turns. It's for comic artists who want fabric that looks as if it hangs.

1. **Rail.** Drag across the picture to draw the top edge.
2. **Hem.** Draw a line below it. Each time that you double back, you get a fold.
3. **Draft.** Sweep a third stroke sideways. A bather steps in, and gusts draw the curtain toward their leg. A longer stroke blows harder.
4. **Folds.** See what's hidden, press a pin to bring a fold's other side to the front, or drag to ruffle the cloth.

For a round skirt, leave a small gap at the back of the hem, which gives the near half the whole waist.

Choose stripes, dots or checks, move the light, and pause on a pose that you like. Then download the whole picture, or just the cloth as a PNG or an SVG. The sketch is kept in your browser.

When an example or Blank page replaces a drawing of your own, the drawing is put by, and **My drawing** brings it back, after a reload or in another tab too. Only one is put by: the last that was replaced. Your *latest* drawing is the last sketch of your own that was on the page, even if that's an example with a stray hem.

If storage has no room to put a saved drawing by, nothing is saved over it. What replaced it still opens, the page says that changes can't be saved, and a reload brings the drawing back. Once there's room, the next change saves both. My drawing never pushes the drawing that it opens out of storage either.

On a phone that's turned sideways, scroll by the strip on either side of the picture.

The keys 1 to 6 pick a tool, P pauses, Escape drops a line that's half drawn, and Ctrl+Z and Ctrl+Shift+Z undo and redo.

## Cloth that you can see through

**Opacity** goes from 20% to 100% in steps of 5. Below 100% the setting shows through the cloth, whose print, shading and ink all fade with it. Nothing else fades. Use it for a veil, or to see an arm that you want to draw round with In front. All three downloads have the opacity that the page shows, so the cloth's PNG and SVG are then partly clear.

The opacity belongs to the sketch. New lines, a new panel and Blank page keep it, and a drawing is put by with it. Each example opens at 100%, and so does a sketch that was saved before there was a slider.

## On your own panel

**Open panel** lays a PNG or a JPEG of up to 5,000 pixels a side behind the cloth. There's then no rod, bathroom, bather or shadow on the wall, and a draft blows all of the cloth the way that you swept it.

5. **Panel.** Drag the panel under the cloth. **Zoom** enlarges it about the picture's center, up to 800%.
6. **In front.** Draw round a part of the panel, such as an arm, and the cloth goes behind it. There can be 20 outlines, each at least 10 pixels wide and tall.

Every download then covers the whole panel at its own size, whatever the zoom. The cloth's PNG and SVG hold nothing of the panel, and are clear inside the outlines.

The panel, its place and its outlines belong to the sketch, and never leave your browser. Examples and Blank page keep them, and a drawing is put by with them. A new panel starts again at 100%, with no outlines.

## Running it

It's written in Stet, whose pages are experimental, and it has been tried only in Chromium.

    stet run --watch    # serves it at http://127.0.0.1:8080
    stet prove          # proves the claims
    stet test           # runs the tests, some of them in Chromium
    stet test --scripts # also runs the scripts in test/, which drive the built site in Chromium
    stet release        # writes the site to site/dist

Serve it by https, or from localhost. Anywhere else a browser gives a page no locks, so it can't tell which panels another tab needs, and keeps them all. It also tells the page of only one move of the pen in each frame, so there a slow machine can still lose loops.

## The rules that it keeps

The cloth is a grid of *threads*, each of which runs from the rail to the hem. A stripe is a strip of whole threads. So is a *layer*, which is the cloth between one turn of the hem and the next. A *plan* lists the layers from back to front, each with its share of the stripes. The plan is turned into shapes, and the *painter* puts those on the canvas. Movement changes where the threads are, and never the plan.

The proofs are about the sketch, the plan, the list of shapes and the order of painting. For every rule below, these are only tested:

- Where the threads are in the picture: that they start on the rail, rest on the hem, and can be followed from one to the other.
- Turning shapes into pixels or SVG.
- That the controls change and save the sketch as they should, and that the page and each download are given the right sketch, pose and opacity.

| Rule | Proved | Only tested |
|-|-|-|
| Each stripe runs unbroken from rail to hem. | However the cloth is folded, the plan has all of every stripe, and nothing else is striped. A stripe is only ever split lengthwise, where it goes round a turn. Each piece has one closed outline, from the rail to the hem. | That no hole is left where a layer laps over itself. |
| The number of stripes never changes as the cloth moves. | The plan has as many stripes as the sketch asks for, and on the flat cloth no two touch. No draft changes the plan or the print. | That a line across moving cloth with no folds crosses that many. That there are that many columns of dots, which reach the hem. |
| Where the hem doubles back, one layer is in front along the whole fold. | Every bit of cloth is in just one layer, and the plan has each layer once, and whole. At every turn, the layer that was picked as the front comes after the other. A pin swaps the front at both turns of its own fold, and at no other. No draft changes a front, and a new rail or hem resets the pins. | That the right layer is picked, and is the one seen at each height of a moving pleat. The order of layers that share no turn: from below, all of a hem that doesn't cross itself is in view. That a pin is under its fold, or moved aside so that it covers no other while there's room. |
| From above, the far half of a round skirt doesn't show through the near half. | Only that each fold keeps its one front, as above. | That it's hidden, at rest and in a draft, for many sizes of flute, and for hems that begin anywhere, go either way, tilt, or run on. From below, too. For those other hems, the flutes at the skirt's sides count as neither half. |
| The picture follows the plan. | In any pose, the shapes are the plan's layers in order: each one's solid ground, and then its print. No dot or band of checks goes past its layer's sides. Any other shape is faint or in the color of ink. The painter paints them all in that order, and the SVG is written from the same list. | That there are any dots or bands. That the shading and the ink are where they belong, and leave a pleat's fabric showing. |
| Each loop is a fold. | Given how far along the hem each thread is, the layers go forward and back by turns, and meet just where the hem turns. A step back of more than 5 pixels is always a fold, and one of 5 or less never is. | Measuring that from the drawn line, for hems of up to 100 loops. |
| A stroke gives the same line however slow the machine is. | Nothing. | Rails, hems, drafts and outlines by mouse, pen and finger, on a page that stalls at random. A hem of 12 loops in 4 seconds, with the processor slowed four times. |
| A fold's edge stays on its turn as the cloth moves. | Nothing. | On fluted and ragged hems, a strong draft makes no layer lap over itself by 5 pixels more than it does at rest. On fluted hems, that's also tried under steep rails, and with a hand shaking the cloth. |
| The draft draws the cloth toward the leg. | Its pull is never away from the leg or past it. | That it pulls at all, and that the cloth follows. Ripples and the cloth's own swing come on top of that pull. |
| On a panel, the draft blows the way that it was swept. | Only that there's then no leg to go to, and that left or right is read from the two ends of the stroke. | That the draft pulls that way, and that all of the cloth below the rail follows. |
| Cloth hangs down. | At rest, no thread's foot is higher than its top. | That the rail reaches as far as the pen did. |
| A hem hangs no more than 30 pixels below where it was drawn. | That's checked on every call: each new hem or rail is measured, and no hem that measures more is kept, to a thousandth of a pixel. | The measuring itself, against the cloth as it's hung. That a hem within the limit is taken. |
| A new line spoils nothing else. | A line that's accepted is kept as it was drawn, and changes no choice of fabric or view. A new rail keeps both the hem and the draft, or neither. | Which lines are accepted, and when a rail removes the other two. |
| No panel, zoom or outline changes the folds, their fronts or the stripes. | A sketch has the same plan and print with any panel as with none. | Nothing more. |
| Inside an outline, the panel shows and the cloth doesn't. | An outline is taken just when there's a panel with fewer than 20, and it's at least 10 pixels wide and tall. It's kept as drawn, and changes nothing else. The painter rubs out one shape for each outline, after all of the cloth and before the panel. | That what's rubbed out is just what can't be reached from outside without crossing that outline, both where it was drawn and after a drag or a zoom. |
| Each download lies over the panel as the page showed it. | Only that the box for cropping them has the panel's own width and height. | That they use it, where the cloth and the outlines land in it, and that Whole picture has the panel's own pixels. |
| The cloth fades, and nothing else does. | The opacity changes no fold, front, stripe or draft, and no shape of the picture. Below 100%, the painter has one fading step, which is given the sketch's opacity. It comes after all of the cloth, and before anything else is painted. | That this step fades by the right amount, and that the SVG is faded. |
| At 100%, nothing is faded. | The painter then leaves that step out. | That the SVG isn't faded either. |
| Laid over the panel, the cloth's PNG and SVG look as the page did, at any opacity. | Nothing. | Every pixel of the four examples, at four opacities. The PNG is within 3 in 255. A solid SVG is within 12 apart from a few pixels at edges, since its shadows are rounded differently, and that difference fades with the cloth. |
| The whole picture fits any screen from 568 by 320 up, and a sideways phone has a strip on each side to scroll by. | Nothing. | About 100 sizes of screen, and swipes on four. The phones are emulated. |
| A slider's pull that ends where it began leaves Undo and Redo as they were. | Nothing. | Runs of pulls, keys, Undos and Redos on all four sliders. Any other pull is one step. |
| The opacity belongs to the sketch. | New lines, pins and outlines keep it. An example is made at 100%, and no opacity changes whether a sketch is your own. | Undo, reloads, tabs, a new panel, Blank page, My drawing, a paused pose, and sketches that were saved before it. |
| A drawing comes back on its own panel. | Only that the step which saves a new panel in the sketch waits until its file is reported stored, that an example keeps the panel it's given, and that no panel changes whether a sketch is your own. | That the file is really stored, and the drawing comes back on it, through runs of panels, examples, Undos and reloads in two tabs. That a panel's file is removed just when no tab can bring it back. |
| An example or a blank page never costs you your latest drawing, if that was saved. | Nothing. | Runs of examples, blank pages and reloads in two tabs. Random runs of those, with lines, Undos and My drawing, in one tab whose storage is full or nearly so. |

Light, shadows and the cloth's swing are only tested too. The tests read the downloads back, and compare the PNGs' pixels with the page's. They read an SVG's shapes, and a script paints it on a panel.

The proofs don't rule out a panic, which is an error that stops a step partway. Those about the painter and about storing a panel also rest on Stet's model of a page, which is experimental.

## What it decides

- Drawing and ruffling take a mouse, a pen or a finger. A keyboard works every other control, and the pins.
- A line keeps up to 1,500 of the pen's points, at least 3 pixels apart. A longer one is thinned evenly.
- Undo keeps 200 steps. One pull of a slider is one step, and so is each repeat of a held arrow key. Any change from another tab, even a slider that's pulled away and back, empties this tab's Undo and Redo.
- On a phone, a scroll that begins on a slider may move it.
- The number of stripes includes those that a fold hides, so you'll usually see fewer.
- From below, the layer with the higher hem is in front. From above, it's the one with the lower. A pin reverses that for one fold, until the rail or the hem is drawn again. A pin is always obeyed, even if it makes cloth pass through itself.
- That goes for layers that overlap without sharing a turn, too. If the hem crosses itself, or a pin has turned a fold in a stack, they still keep one order, but it may not be one that real cloth could take.
- If a hem goes back by more than a third of its width, as a round skirt's does, layers can overlap higher up although their hems don't. They go by how high their hems are on the whole, allowing for any tilt. A layer is still painted whole, so one that runs round a skirt's side is in front or behind for all of its width.
- Whichever half of a round hem runs leftward narrows to a point on the rail. If that's the near half, the skirt looks like a wrap, unless the hem has a gap at the back.
- Where the two ends of a round hem overlap, a layer within the first or last sixth of the cloth doesn't go in front just for being drawn outside. So from above, a tip that runs on is tucked in, and a longer flap stays out. From below, both stay as they were drawn.
- A hem that slips back by 5 pixels or less, in a picture 1,000 wide, is taken for a wobble. The hem is smoothed first, which shrinks a very tight loop by a few pixels. A rail runs from one of its far ends to the other, and where it doubles back between them, only its first pass counts.
- A hem that's mostly above the rail is refused. No thread hangs upward, so a hem is lowered where it strays above the rail, or where its thread comes from a lower part of the rail. If any part would be lowered by more than 30 pixels, the hem is refused when the pen lifts. A sketch that's already saved isn't judged again until its rail or its hem is redrawn.
- Those 30 pixels are measured from the smooth curve through the pen's points, and they include what smoothing takes off a peak. So a jagged scribble that's over 35,000 pixels long can be refused wherever it is.
- A new rail removes the hem and the draft if it would have refused that hem. The page says so, and Undo brings them back.
- Folds are read at the hem alone. Higher up, a layer can lap over itself, even at rest: by a dozen pixels over a steep and ragged hem, and by far more where threads sweep past a steep rail, or the hem is off to one side. Such a lap stays a lap, and is neither a fold nor refused. It's painted solid, but it has no ink line, and the print of its two sides runs together.
- The cloth fades as one sheet. The setting shows through a stack of folds as much as through a single layer, and what a fold hides stays hidden.
- Where short cloth hangs beside long cloth, the short gives way in a draft.
- A gust may wrap the hem past the leg, by about a quarter of the way to it.
- The bather stands where the draft ends, or just past the cloth. If there's no room there, they stand in front of it.
- A sketch is your own if it has a hem, and its rail and hem aren't both those of one example, so fading an example doesn't make it yours, and nor do outlines alone. If My drawing replaces one of your own, the two change places, and Undo changes them back. Undoing an example leaves the drawing put by, and redoing it puts the drawing by again.
- A paused pose comes back whenever its three lines do, as after an Undo or a look at the folds, with a panel or without. It isn't saved, and nor is what Undo remembers, so a reload loses both. A browser that's killed can lose the last minute's changes.
- An outline's 10 pixels are the picture's, so zoom in to draw round something smaller. A straight line closes it. Whichever way it goes round, and however often, it hides every part that can't be reached from outside without crossing it, so an open bay keeps its cloth. Each outline counts by itself, and a gap that only several surround keeps its cloth too. A pen that leaves the picture draws along its edge, but a drag of the panel follows it outside.
- On the page, cloth that's off the panel still shows. With no rod, a rail that has no hem yet shows in blue pencil.
- A panel with a color profile is converted to sRGB, as the cloth is. It looks the same, apart from colors that sRGB lacks, but its pixels' numbers in Whole picture differ from the file's.
- A file is judged by its bytes, and not by its name. The same file opened again is a new panel.
- A panel's file is removed once no open tab's Undo or Redo has it, and nor has the sketch or the drawing that's put by. If the browser itself loses the file, the page says so, shows the cloth on bare paper, and can't make Whole picture.
- Paper shows through a clear panel on the page, and Whole picture leaves it clear. A canvas rounds the color of a pixel that's partly clear, by too little to see.
- The page starts paused for someone who has asked for less motion. On a slow machine with a sharp screen, moving cloth is painted with fewer pixels.

## Limits

- An SVG of over 20 folds can be slow to paint.
- A browser that's killed just after a panel was replaced can lose both panels.
- After the browser's graphics restart, a still picture is blank until something changes.
- Many long, tangled outlines can hold the page up when they change or load.
- Phones and slow processors were only emulated.

## The code

It's all in site/src, apart from the scripts in test/.

| For | Files |
|-|-|
| The weave and the plan | weave, stripes, runs, overlaps, sweeps, layers, plan |
| From lines to cloth | strokes, sketch, examples, cloth, drape, curtain, with point and line |
| The artist's panel | panel, rims, headers, panel_files |
| Movement | frame, draft, sway, pose |
| From cloth to shapes | drapery, laps, fabric, motifs, lighting, shading, inking, hidden, with patches for their claims |
| The rest of the picture | scene, rod, bathroom, bather, wind, pencil, with shapes and cartoon |
| From shapes to pixels or a file | painter, sharpness, svg |
| State | library, studio, motion, artwork, upkeep |
| Views | app, toolbar, stage, pins, sidebar, downloads, words |

Of Stet's parts, it uses the look, icons, shortcuts, tooltips, toasts, uploads' file button and extra/undo. It leaves out extra/zoomable and extra/gestures, which turn a drag into a pan where this page needs a line. They don't suit the Panel tool either: zoomable keeps its picture covering the frame, and gestures adds pinches and taps to what's one plain drag. It leaves out tabs, since the six tools share one picture.
