# Reviews

## 2027-01-09, at f138368

I drove the release build in Chromium, with no GPU, by mouse, keys and touch. Positions are in the picture's pixels. "The plain drawing" is Blank page, then the rail (300,200) to (700,200) and the hem (300,600) to (700,600).

These held:
- Opacity: the ticket's colors on the page, Undo, a reload, two tabs, My drawing, old sketches, a phone, and a paused pose through six kinds of change and back.
- About 90 generated capes, veils and skirts, in each print and view. None panicked. Away from edges, the SVG laid over the panel was within 16 in 255 of the page. The PNG, tried on seven of them at 100% and 50%, matched but for a few pixels at edges.
- Panels of 1 by 1, 5,000 by 1 and 5,000 by 5,000, and one whose file was replaced on disk. Files that were too wide, empty, cut short or WebP got a message. Outlines of just 10 pixels, a figure of eight, and a twenty-first.

### Bugs, worst first

**1. With storage full, Blank page or an example erases a drawing that was safely saved.**
- Input: press Blank page, and draw the rail (200,100) to (800,100) and the hem (200,600) to (800,600). Fill the site's localStorage under another key, as another page at the same address could. Reload, and the drawing is there. Press Blank page, and reload.
- Right: the drawing is still on the page, or My drawing brings it back. README.md says that trying an example or a blank page never costs you your latest drawing.
- Seen: the page is blank, and My drawing and Undo are disabled. Before the reload, My drawing was enabled, and the page said only "Your changes couldn't be saved on this device", although the blank page had been saved over the drawing. Theater does the same to a drawing whose hem has 600 points. The test "an example doesn't overwrite a saved drawing while nothing can be saved" expects the drawing to survive, but in Chromium it doesn't.

**2. With more than 20 folds, the SVG takes from 20 seconds to 2 minutes to paint on a large panel.**
- Input: open a 5,000 by 5,000 panel. The rail is (150,100) to (850,100). For t from 0 to 1 in 900 steps, the hem is x = 150 + 700t + 25 sin(2πkt), y = 600 + 25 cos(2πkt), which has k folds. Press Cloth as SVG, and paint the file at its own size in Chromium.
- Right: about a second. With 20 folds it takes 0.6 s, and the page makes the PNG of any of these in under 2 s.
- Seen: 21 s with 21 folds, 41 s with 40, and 121 s with 100 (in 1,499 steps). With no panel, a hem of 100 folds took 22 s at 2,000 by 1,500. Making the file is quick. I had no other SVG viewer to try.

**3. An outline can leave cloth showing in a part that it encloses.**
- Input: the plain drawing, on site/src/test_panel.png. With In front, go round a square and then round it the other way, in one stroke: (350,250), (650,250), (650,550), (350,550), (350,250), (350,550), (650,550), (650,250), (350,250).
- Right: (490,340) is the panel's green. README.md says that an outline that "crosses itself, or goes round twice, hides all that it encloses".
- Seen: the outline is taken with no message, and (490,340) is still a stripe, (224,76,57). It's the same if the second lap is smaller: after the first five points, go on by (410,300), (410,500), (590,500), (590,300), (410,300). That hides only a ring.

**4. A slider that's pulled away and back leaves an empty step for Undo, and empties Redo.**
- Input: the plain drawing. In one pull, take Opacity from 100% to 50% and back to 100%, as you would to peek at an arm. Press Undo.
- Right: the hem goes, since the pull changed nothing. Choosing a print that's already chosen leaves nothing to undo.
- Seen: nothing changes, and it takes a second Undo. If you undo the hem first and then peek, Redo is disabled, and the hem can't be brought back.

### For the owner to decide

- **Should a held arrow key be one step for Undo?** Each repeat is a step, and Undo keeps 200, which README.md doesn't say. I redrew a hem, and held Right on Zoom from 100% to 300%. Undo could then no longer reach the earlier hem.
- **Should outlines drawn under an example be kept?** I put a drawing with no panel by, opened a panel under Theater, drew an outline, pressed My drawing and reloaded. The panel and its outline were gone, with no warning. That follows the rule for which sketches are your own, but there could have been 20 outlines.
- **Should a scroll that begins on a slider move it?** On a phone, an upright swipe that began on Opacity scrolled the page, and also took it from 100% to 45%. That's how Chromium's sliders work, and it's a step for Undo.
