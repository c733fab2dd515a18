# Photo Tone Curves

A page for learning what a curves adjustment costs. It paints five practice scenes, each spoiled in its own way, and a test chart. You bend a master curve and red, green and blue ones, and it counts what you lose. It has no server. It's written in Stet, whose pages are experimental, and has only been tried in Chromium.

    stet run --watch    # serves it at http://127.0.0.1:8080
    stet test           # needs Node 22.15 or later, and Chromium
    stet prove
    stet release        # writes the site to site/dist

## Using it

- **Choose a scene.** The line above it says what to try, and a meter says how much closer you are to the scene as it really looked. *Show me a fix* puts in a worked answer.
- **Bend a curve.** Press on the graph to add a point, and drag it, type its numbers or use the arrow keys (Shift for tens). Delete removes it, and Escape calls off a drag. A curve has 2 to 16 points.
- **Pick a gray,** and click something that should be one. Each color curve keeps its ends, unless they're in the way, and gets one corrective point in place of its others. A spot that was already clipped is refused.
- **See the cost,** in the histograms and on the photo. Zoom in, compare with the original, or point at a pixel to follow it through the curve.
- **Take the lookup tables,** as CSV or as a one-dimensional `.cube` file. That format writes each level as a fraction of 255.

Ctrl+Z undoes a step. Each scene's curves are saved in the browser.

## What the words mean

| | |
|-|-|
| Lookup table | A level from 0 to 255 goes through its color's curve, and then through the master. |
| Crushed | A level that the scene uses comes out the same as a darker one that it uses. |
| Skipped | No pixel has this output level, though it's between the outputs of two adjacent levels that the scene uses. |
| Lost shadows | One of a pixel's channels began from 1 to 254, and either is now 0, or was flattened to the lowest output in that channel's lookup table. |
| Blown highlights | The same, with 255 and the highest output. |
| Flattened | The channel's level has changed, and is now an output that two or more of the table's 256 inputs give, whether or not the scene uses them. If all 256 give it, that counts only as lost shadows when it's 127 or less, and otherwise only as blown highlights. |
| Banding | Two flat runs of pixels were one level apart, and are now three or more. The pixels along that edge are counted. |
| Restored | The share of the original's total error, in levels, that has gone. |

A histogram's bars go by the square root of their counts, and are cut off a little above the original's tallest.

## The rules

These are **proved**, for every curve and picture. The code is in site/src/rules.

- **Each table has exactly one whole-number output for every input level,** and it's the one that the curves give. The adjusted picture and the rows to export have exactly those outputs.
- **Histogram counts always add up to the number of pixels,** before and after an adjustment. Each count is the number of pixels at that level.
- **Between rising points the curve never dips.** It passes through every point, and never climbs between falling ones. If all the points of a color's curve and of the master rise, that table never dips.
- **A pixel is marked newly clipped only if the adjustment clipped it,** and every pixel that it clipped is marked, by the meaning above. A pixel that didn't change is never marked as clipped, and one with a channel that began from 1 to 254 and is now 0 or 255 always is. If two pixels had different levels from 1 to 254 in a channel, and both are now at its table's lowest output, or both at its highest, at least one is marked.
- **A picked color comes out exactly gray.** A pick leaves the master alone and the color curves rising, and is refused only if a channel of that color is 0 or 255.
- A table that changes nothing crushes and skips nothing.

These are **only tested**:

- The crushed, skipped and banding counts, the totals of clipped pixels, and the restored meter, against answers worked by hand or plain models.
- That a curve is smooth between its points, and level beyond them.
- The text of the two files, which is read back. No photo editor has been given the `.cube` file.
- All that's drawn, finding the pixel under a click, dragging, touch, the keys, undo and saving.
- That the scenes have their flaws. How they look was judged by eye.

## The code

| In site/src | |
|-|-|
| rules/ | Curves, tables, histograms, damage and the gray picker, with no vars or views. The curve is a monotone cubic in whole numbers, so rounding can't put a dip in it. |
| scenes/ | A painter for each scene, how it's spoiled, and how to mend it. |
| state/ | The curves being edited, the pictures that follow from them, and how they're being viewed. |
| views/ | The parts of the page, with their styles and page tests. |

The loops over pixels run as Wasm, and a scene is painted in a worker.

It uses Stet's look, icons, tabs, dialog, toasts, tooltips, shortcuts, zoomable, data_table and undo. It leaves out extra/panes, since the photo and the graph have fixed shapes and are sized from the window. The before-and-after split is a plain slider and not that package's divider, which would be panned out of sight with a zoomed photo. It leaves out uploads, since the scenes are all generated.
