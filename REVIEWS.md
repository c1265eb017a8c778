# Reviews

These record what was seen at the time. The three bugs that remain are under Limits in README.md, which also has the owner's answers to the questions.

## 2027-01-09, at f138368

I drove the release build in Chromium, with no GPU, by mouse, keys and touch. Positions are in the picture's pixels. "The plain drawing" is Blank page, then the rail (300,200) to (700,200) and the hem (300,600) to (700,600).

These held:
- Opacity: the ticket's colors on the page, Undo, a reload, two tabs, My drawing, old sketches, a phone, and a paused pose through six kinds of change and back.
- About 90 generated capes, veils and skirts, in each print and view. None panicked. Away from edges, the SVG laid over the panel was within 16 in 255 of the page. The PNG, tried on seven of them at 100% and 50%, matched but for a few pixels at edges.
- Panels of 1 by 1, 5,000 by 1 and 5,000 by 5,000, and one whose file was replaced on disk. Files that were too wide, empty, cut short or WebP got a message. Outlines of just 10 pixels, a figure of eight, and a twenty-first.

### Bugs, worst first

**1. With storage full, Blank page or an example erases a drawing that was safely saved.**
- Input: press Blank page, and draw the rail (200,100) to (800,100) and the hem (200,600) to (800,600). Fill the site's localStorage under another key, as another page at the same address could. Reload, and the drawing is there. Press Blank page, and reload.
- Right: the drawing is still on the page, or My drawing brings it back. README.md says that trying an example or a blank page never costs you your latest drawing.
- Seen: the page is blank, and My drawing and Undo are disabled. Before the reload, My drawing was enabled, and the page said only "Your changes couldn't be saved on this device", although the blank page had been saved over the drawing. Theater does the same to a drawing whose hem has 600 points. The test "an example doesn't overwrite a saved drawing while nothing can be saved" expects the drawing to survive, but in Chromium it doesn't.

**2. With more than 20 folds, the SVG takes from 20 seconds to 2 minutes to paint on a large panel.**
- Input: open a 5,000 by 5,000 panel. The rail is (150,100) to (850,100). For t from 0 to 1 in 900 steps, the hem is x = 150 + 700t + 25 sin(2πkt), y = 600 + 25 cos(2πkt), which has k folds. Press Cloth as SVG, and paint the file at its own size in Chromium.
- Right: about a second. With 20 folds it takes 0.6 s, and the page makes the PNG of any of these in under 2 s.
- Seen: 21 s with 21 folds, 41 s with 40, and 121 s with 100 (in 1,499 steps). With no panel, a hem of 100 folds took 22 s at 2,000 by 1,500. Making the file is quick. I had no other SVG viewer to try.

**3. An outline can leave cloth showing in a part that it encloses.**
- Input: the plain drawing, on site/src/test_panel.png. With In front, go round a square and then round it the other way, in one stroke: (350,250), (650,250), (650,550), (350,550), (350,250), (350,550), (650,550), (650,250), (350,250).
- Right: (490,340) is the panel's green. README.md says that an outline that "crosses itself, or goes round twice, hides all that it encloses".
- Seen: the outline is taken with no message, and (490,340) is still a stripe, (224,76,57). It's the same if the second lap is smaller: after the first five points, go on by (410,300), (410,500), (590,500), (590,300), (410,300). That hides only a ring.

**4. A slider that's pulled away and back leaves an empty step for Undo, and empties Redo.**
- Input: the plain drawing. In one pull, take Opacity from 100% to 50% and back to 100%, as you would to peek at an arm. Press Undo.
- Right: the hem goes, since the pull changed nothing. Choosing a print that's already chosen leaves nothing to undo.
- Seen: nothing changes, and it takes a second Undo. If you undo the hem first and then peek, Redo is disabled, and the hem can't be brought back.

### For the owner to decide

- **Should a held arrow key be one step for Undo?** Each repeat is a step, and Undo keeps 200, which README.md doesn't say. I redrew a hem, and held Right on Zoom from 100% to 300%. Undo could then no longer reach the earlier hem.
- **Should outlines drawn under an example be kept?** I put a drawing with no panel by, opened a panel under Theater, drew an outline, pressed My drawing and reloaded. The panel and its outline were gone, with no warning. That follows the rule for which sketches are your own, but there could have been 20 outlines.
- **Should a scroll that begins on a slider move it?** On a phone, an upright swipe that began on Opacity scrolled the page, and also took it from 100% to 45%. That's how Chromium's sliders work, and it's a step for Undo.

## 2027-01-09, a second review, at e18c5c7

I drove the release build in Chromium, and looked where the review above didn't: a pen at a hand's speed, a killed browser, other screens, and odd lines and files. Positions and "the plain drawing" are as above. The code hasn't changed since that review, and I didn't try its bugs again.

These held:
- A page served without https, and one with storage blocked. Back to a cached page after another tab had drawn. A killed browser, apart from bug 2.
- 63 pairs of odd lines, each in a draft and in the Folds tool: rails that are round, steep or tiny, and hems that spiral, retrace themselves or run along the picture's edge. None panicked. A hem of 4,801 points kept its 60 folds, and a scribble of 99 folds hung in under a second.
- 20 shaky round skirts from above, begun on every side. Judged by eye, no far half showed through.
- PNG panels of odd sizes, in 1 bit, 16 bits, partly clear, and marked as turned, each zoomed and dragged. Away from the cloth, Whole picture had exactly the panel's pixels, as the browser reads them.
- Outlines of 10 to 14 pixels drawn slowly, a pen lifted outside the picture, and Ctrl+Z from a slider, from a button just disabled, and on a Russian keyboard.

### Bugs, worst first

**1. On a slow machine, a hem drawn at a hand's speed loses loops.**
- Input: slow the processor 4 times in Chromium's DevTools, as for a mid-range phone. Press Blank page, and draw the rail (150,100) to (850,100). For t from 0 to 1 in 500 steps, the hem is x = 150 + 700t + 30 sin(24πt), y = 600 + 30 cos(24πt). Send it in real time, at a mouse's 125 moves a second, without waiting for the page. That's 12 loops in 4 seconds.
- Right: 12 folds, on the hem that was drawn. SPEC.md says that the page reads each loop as a fold, and README.md that a line is kept as it was drawn. The browser delivered all 500 moves, counting those that it coalesced.
- Seen: 9, 9 and 11 folds in three tries, with no message. The saved hem had under 90 points. On a like hem of 9 folds, the lost loops were spikes and straight stretches. Eight loops in 3 seconds gave 7 folds in three tries of four. At full speed, this machine kept about 200 points and all 12 folds. It has no GPU, and I had no real phone.

**2. A killed browser can bring a drawing back without its panel, which was saved long before.**
- Input: make the plain drawing on site/src/test_panel.png, with the outline (450,300), (550,300), (550,700), (450,700). Quit the browser properly, and start it again. Choose Dots, and wait 8 seconds. Open another panel, and reload. Kill all of the browser's processes 2 or 15 seconds later, and start it again.
- Right: the drawing is on the new panel, or on the old one with its outline. README.md lets a killed browser lose only the last minute's changes, and says that a drawing comes back on its own panel.
- Seen, in four tries of four: the cloth is on bare paper, with "The browser couldn't find this sketch's panel", and Whole picture gives no file. A reload doesn't help. Opening the panel again, as the message advises, removes the outline. Without the reload before the kill, the old panel comes back, and with a kill after 75 seconds, the new one does.

**3. On a phone that's turned sideways, the picture fills the screen, and a swipe to scroll replaces the hem.**
- Input: a touch screen of 844 by 390. On Shower, scroll the picture to the middle of the screen. To reach the controls, swipe up from (600,340) to (540,80), in the screen's pixels.
- Right: the whole picture fits the screen, as it does at 915 by 412, or there's room beside it to scroll by. README.md says that a finger can draw, and the tickets ask that the controls fit a phone.
- Seen: the picture is 810 by 608, so Shower's rail and hem can't both be seen, and no control or message is on the screen. The page doesn't scroll, and the swipe becomes the hem: 8 folds turn into 1. Undo is off the screen too, and only a strip 17 pixels wide at each side scrolls. At 667 by 375, the picture is also taller than the screen.

**4. After the browser's graphics restart, a still picture stays blank.**
- Input: start Chromium with a GPU canvas (`--use-gl=angle --use-angle=swiftshader --enable-unsafe-swiftshader --ignore-gpu-blocklist --enable-gpu-rasterization`). Press Theater, and let it come to rest, or pause. Send DevTools' `Browser.crashGpuProcess`, which stands for a reset of the graphics driver.
- Right: the picture is back once the browser has restored the canvas, which it reported doing.
- Seen: 20 seconds later the canvas is still empty, above the caption "9 folds, 36 stripes". Nothing is lost, and choosing Dots brings it back.

### For the owner to decide

- **Should more than one drawing be put by?** Both of these follow README.md's rule that only the last is kept, but each lost a drawing for good, with no warning.
  - Make the plain drawing, and press Theater. Make one stray stroke, (300,600) to (420,620), as bug 3's swipe would. Press Cascade, and reload. My drawing is now Theater with the stray hem.
  - Make a drawing, press Blank page, and make a second. Press My drawing to look at the first, press Theater, and reload. My drawing is the first, and the second is gone, although an example is never to cost you your *latest* drawing.
