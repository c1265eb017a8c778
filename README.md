# Drapery From Two Lines

Draw a rail and a wavy hem, and the page hangs patterned cloth between them, with its folds, shadows and hidden turns. It's for comic artists who want fabric that looks as if it hangs.

1. **Rail.** Drag across the picture to draw the top edge.
2. **Hem.** Draw a line below it. Each time that you double back, you get a fold.
3. **Draft.** Sweep a third stroke sideways. A bather steps in, and gusts draw the curtain toward their leg. A longer stroke blows harder.
4. **Folds.** See what's hidden, press a pin to bring a fold's other side to the front, or drag to ruffle the cloth.

Choose stripes, dots or checks, move the light, and pause on a pose that you like. Then download the whole picture, or just the cloth as a PNG or an SVG. The sketch is kept in your browser.

The keys 1 to 4 pick a tool, P pauses, Escape drops a line that's half drawn, and Ctrl+Z and Ctrl+Shift+Z undo and redo. Drawing takes a mouse, a pen or a finger.

It's written in Stet, whose pages are experimental, and it has been tried only in Chromium.

    stet run --watch    # serves it at http://127.0.0.1:8080
    stet prove          # proves the claims
    stet test           # runs the tests, some of them in Chromium
    stet release        # writes the site to site/dist

## The rules that it keeps

The cloth is a grid of threads, each of which runs from the rail to the hem. A stripe is a strip of whole threads, and so is a layer of a fold. A *plan* lists the layers from back to front, each with its share of the stripes. Movement only says where the threads are, and the plan is made without it.

| Rule | Proved | Only tested |
|-|-|-|
| Each stripe runs unbroken from rail to hem. | However the cloth is folded, the plan has every thread of every stripe, and stripes no other thread. A strip's outline is one closed loop, and both of its sides pass through every row from the rail to the hem. | That the shapes which get painted follow the plan, stay on the rail, and can be followed down to the hem. |
| The number of stripes never changes as the cloth moves. | There are as many stripes as were asked for, and in the weave no two touch. Every drape's layers are those of the plan. | That a line across moving cloth with no folds crosses that many, and that the painted stripes of any scribble add up to the right width. |
| Where the hem doubles back, one layer is in front along the whole fold. | The plan has each layer once, and whole. At every turn, the layer that was picked as the front comes after the other. | Which layer is picked, and that it's the one seen at each height of a moving pleat. |
| Each loop is a fold. | Given how far along the hem each thread is, the layers cover the cloth and go forward and back by turns. None goes the wrong way by more than 5 pixels, and each that's counted as a fold does go back. | Measuring that from the drawn line. |
| The draft draws the cloth toward the leg. | Nothing. | Its pull is never away from the leg or past it. Ripples and the cloth's own swing come on top of that pull. |

Light, shadows, dots, checks, the springs, the downloads and the controls are only tested.

## What it decides

- The number of stripes includes those that a fold hides, so you'll usually see fewer.
- From below, the layer with the higher hem is in front. From above, it's the one with the lower. A pin reverses that for one fold, until the rail or the hem is drawn again.
- Layers that overlap without sharing a turn also keep one order, but in a tangled hem it may not be one that real cloth could take.
- A hem that slips back by 5 pixels or less, in a picture 1,000 wide, is taken for a wobble. A rail can't double back, so only its first pass counts.
- A hem that's mostly above the rail is refused, and one that strays above it is brought back under. A rail that's drawn below the hem removes the hem and the draft.
- The bather stands where the draft ends, or just past the cloth. If there's no room there, they stand in front of it.
- The page starts paused for someone who has asked for less motion. On a slow machine with a sharp screen, moving cloth is painted with fewer pixels.

## The code

It's all in site/src.

| For | Files |
|-|-|
| The proved rules | weave, stripes, runs, layers, plan |
| From lines to cloth | strokes, sketch, examples, cloth, drape, curtain, with point and line |
| Movement | frame, draft, sway, pose |
| From cloth to shapes | drapery, fabric, motifs, lighting, shading, inking, hidden |
| The rest of the picture | scene, rod, bathroom, bather, wind, pencil, with shapes and cartoon |
| From shapes to pixels or a file | painter, sharpness, svg |
| State | library, studio, motion |
| Views | app, toolbar, stage, pins, sidebar, downloads, words |

Of Stet's parts, it uses the look, icons, shortcuts, tooltips, toasts and extra/undo. It leaves out extra/zoomable and extra/gestures, which turn a drag into a pan where this page needs a line, and tabs, since the four tools share one picture and have no panels.
