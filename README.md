# Photo Tone Curves

This page is for someone who is learning to edit photos, and wants to see what a curves adjustment costs. It paints five practice scenes, each spoiled in its own way, and a test chart. You bend a master curve and red, green and blue ones, it counts what you lose, and you take away a lookup table for each channel.

It runs in the browser, with no server. It's written in Stet, whose pages are experimental, and has only been tried in Chromium. Running it takes Node 22.15 or later, and the tests need Chromium too.

    stet run --watch    # Serves the page at http://127.0.0.1:8080.
    stet test --scripts # Runs the tests.
    stet prove          # Proves the claims.
    stet release        # Writes the site to site/dist.

## An example

1. Choose **Misty lake**, which has no black or white in it. If you've edited it before, press **Start over**.
2. The master curve's first point is selected. Type 95 in **Input**, and press Enter.
3. Click the curve's last point, at the top right. Type 190 in **Input**, and press Enter. The meter says that the scene is 65% restored, but you've gone too far: 69,586 pixels have lost shadows, 7,492 have blown highlights, and 64,775 are banded. Red has 96 of its 115 tones left, with 19 crushed and 160 skipped.
4. Drag **Strength** to 80. The scene is now 87% restored, nothing is clipped, and banding is down to 38,182 pixels. In return, 66,323 pixels have crushed detail.
5. Press **Lookup tables**, and then **Save CSV**. The file lake-curves.csv has a line for each input level. The line `100,30,30,30` says that level 100 comes out as 30 in red, green and blue.

## Using it

- **Choose a scene.** The line above it says what to try, and a meter says how much closer you are to how it really looked. *Show me a fix* puts in a worked answer. While a scene is being painted you can edit it, but a small preview stands in for the photo, its overlays and the histograms' shapes, and the costs, the tone counts and the meter show a dash.
- **Bend a curve.** Choose a preset, press on the graph or use *Add a point*. If a point has no room, the page says why. Drag a point, type its numbers or use the arrow keys. Delete removes it, and so does each click on *Remove the point*.
- **Ease it off** with the Strength slider, from 100% down to 0. All that comes from the lookup tables follows it as it moves, while the graph stays at full strength.
- **Pick a black, a gray or a white,** and click something that should be one, or move the ring with the arrow keys and press Enter. That leaves a sample, with a marker on the photo. Grays are numbered darkest first, and a new black or white replaces the old one.
- **Watch the readings.** Each gives a sample's original levels, its levels through the lookup tables, and whether those are neutral. Its button removes just that sample, even on a double click or tap.
- **See the cost** in the histograms and on the photo, which you can zoom. To follow a pixel through the curve, point at it, tap it or move the ring to it.
- **Compare with the original.** *Split* shows it to the left of a line, and the adjusted photo to the right, with "Before" and "After" written on them. A word is left out if its part is too narrow, and both are while the photo is zoomed.
- **Take the lookup tables** as CSV, or as a one-dimensional `.cube` file, which writes each level as a fraction of 255.

With Shift, an arrow key moves a point or the ring by ten. Escape calls off a drag of a point or of Strength. Ctrl+Z undoes a step, and Ctrl+Shift+Z redoes it. A whole drag, a held arrow key, an entered number, a pick or a removal is one step. These keys work in Input and Output too, unless the field has typing that hasn't been entered or was turned down, even if that's the point's own number. Then Ctrl+Z only puts the point's number back, and Ctrl+Shift+Z does nothing.

Each scene's curves, samples and Strength are saved in the browser, and undone, together. Older work opens with no samples if it had none, and at 100 if it had no Strength. If another tab changes a scene, this one follows it, and forgets its own steps for that scene alone.

## How samples set the curves

Each pick or removal leaves the master alone, and rebuilds the three color curves from all the samples.

1. The black puts each curve's first point at (its level in that channel, 0), and the white puts the last at (its level, 255). Removing one sends that end to its corner. An end without a sample stays, unless it's in the way of the black or white. Then it goes to its corner.
2. Each gray gets one point, at its matching gray, worked out afresh from those ends. An end without a sample that's in a gray's way then goes to its corner, and other inner points go.
3. If any color curve's points still don't strictly rise, all three curves' ends without a sample go to their corners, and the matching grays are worked out again.

Hand edits, presets and the slider leave the samples in place and rebuild nothing, so the readings show any tint. *Start over* and *Show me a fix* clear the samples.

**Strength goes back to 100** with those two buttons, and when a pick or removal would leave any sample not neutral at the scene's Strength. That's part of the same step, and after a pick or removal the page says so. Hand edits and presets leave it alone.

**A pick is refused** for the first of these reasons that fits. The page says why and changes nothing, and the picker stays on.

- It's a fifth gray.
- It's a gray with a channel at 0 or 255, a black with one at 255, or a white with one at 0.
- It's out of order. In the original, the samples must be in the same strict order in all three channels: black, grays, white. So a gray can't be picked twice. The page names the darkest sample that it clashes with, and one that's being replaced doesn't count.

## What the words mean

| | |
|-|-|
| Lookup table | A level from 0 to 255 goes through its color's curve, and then through the master, and is then faded by Strength. |
| Strength | The share of the way that a level moves, from its input to the output that the curves give it, to the nearest whole level. An exact half goes toward the input. |
| Crushed | A level that the scene uses comes out the same as a darker one that it uses. |
| Skipped | No pixel has this output level, though it's between the outputs of two adjacent levels that the scene uses. |
| Lost shadows | One of a pixel's channels began from 1 to 254, and either is now 0, or was flattened to the lowest output in that channel's lookup table. |
| Blown highlights | The same, with 255 and the highest output. |
| Flattened | The channel's level has changed, and is now an output that two or more of the table's 256 inputs give, whether or not the scene uses them. If all 256 give it, that counts only as lost shadows when it's 127 or less, and otherwise only as blown highlights. |
| Banding | Two flat runs of pixels were one level apart, and are now three or more. Each run is at least two pixels of one color, in the same row or column, and how far apart they are goes by the channel that differs most. The pixel to the left of that edge, or above it, is counted. |
| Crushed detail | One of a pixel's channels began from 1 to 254, and five or more of the levels that the scene uses in that channel, its own included, now share its output. Levels 0 and 255 can be among them, they needn't be adjacent, and its own needn't have changed. A pixel with lost shadows or blown highlights doesn't count, whether or not their overlays are on. One that's also banded counts as both, and crushed detail shows on top. |
| Sample | One pixel of the full-size original, which was picked as a black, a gray or a white. |
| Neutral | All three levels are equal. |
| Matching gray | The level from 1 to 254 that's nearest to a picked color's brightness (0.299 red, 0.587 green and 0.114 blue), after a straight line between each color curve's ends. |
| In the way | An end is in a new point's way if the curve couldn't rise through both. |
| Restored | The share of the original's total error, in levels, that has gone. |

A histogram's bars go by the square root of their counts, and are cut off a little above the original's tallest. The one behind the graph is scaled to its own tallest.

## Limits

- Rounding can count as clipping, so Matte shows 21,118 pixels of lost shadows on Snowy cabin.
- Runs of two pixels are enough for banding, so it marks some texture too.
- Where fewer than five levels merge and aren't clipped, that shows only in the histograms and their counts.
- Easing off can trade one cost for another. Levels that were clipped come back squeezed together, and may count as crushed detail.
- Undo doesn't outlast a reload.
- A picker's ring always starts on the same spot, so for a second gray, click elsewhere or move it.
- On a zoomed photo, a picker's ring and Split's line can be out of sight.
- After a zoom by the keys, the readout waits for the mouse to move.
- Tab selects each point that it passes, so it reaches Input with the last point selected.
- A black sample can lower the restored meter, as on Snowy cabin.
- One unreadable saved curve, sample or Strength sets all the scenes' saved work aside, with no notice. The next edit copies the old text to `curves.unread` in the browser's storage.

## What's proved

These rules are proved for every curve and picture, with each word as it's defined above. The proofs assume that memory and time don't run out.

**Curves and tables**

- **Each table has exactly one whole-number output for every input level,** and it's the one that its color's curve, the master and Strength give. The adjusted photo's pixels and the rows to export have exactly those outputs. Untouched curves change nothing, at any Strength.
- **At Strength 100 a table is just what its curves give, and at 0 no level changes.** Every output lies between its input and its output at 100, either included. Lowering Strength never moves an output farther from its input.
- **Between rising points the curve never dips,** and between falling ones it never climbs. It passes through every point, and is level beyond its ends. With just two points it's a straight line, to the nearest level. If all the points of a color's curve and of the master rise, that color's table never dips, at any Strength.
- **A curve always has 2 to 16 points, in order of input.** A moved point gets the output that was asked for, and the nearest input that's between its neighbors. Adding, moving, dragging or removing a point disturbs no other, and replacing a curve changes nothing else.
- **Add a point puts one on the curve, and never moves or replaces its ends.** It takes the input between them that's farthest from any point, and a tie goes to the lower. On a curve of two points, it changes none of that curve's own outputs by more than one level. It's refused exactly when the curve is full or no input there is free.

**Histograms**

- **Histogram counts always add up to the number of pixels,** in each channel, before and after an adjustment. Each count is the number of pixels at that level.
- **The histogram behind the graph counts what goes into that curve,** whatever the Strength. For a color, that's the original's channel. For the master, it's all three channels after their own curves, so it adds up to three times the number of pixels.
- **The crushed and skipped levels are exactly those that fit the definitions,** each counted once. The crushed tones and the tones left add up to those that the scene had. No adjusted pixel has a level that's skipped in that channel. A table that changes nothing crushes and skips nothing.

**Costs**

- **A pixel has each of the four marks exactly when it fits the definition,** and each cost is the number of pixels with that mark. All are 0 if the picture didn't change. The overlay covers exactly the pixels that have a mark whose switch is on.
- **A pixel is marked newly clipped, as lost shadows or blown highlights, only if the adjustment clipped it.** One that didn't change never is. One with a channel that began from 1 to 254, and is now 0 or 255, always is. If two pixels had different levels from 1 to 254 in a channel, and both now have that table's lowest output, or both its highest, at least one is marked.
- **If five pixels had different levels in a channel and now have the same one,** each that began from 1 to 254 is marked as newly clipped or as crushed detail. No pixel is marked as both.
- **Tables that keep all of a scene's levels apart crush no detail,** and those that never step by more than two levels cause no banding.

**Samples**

- **Right after any pick or removal, every sample comes out exactly neutral, and no color curve dips.** The curves and Strength are exactly those that "How samples set the curves" gives.
- **A gray pick keeps each gray about as bright as it was,** if there's no black or white and the color curves' ends were in their corners before the pick. The color curves then take each gray to a level between its darkest and brightest channels. An end that was moved can shift it much further, even if the pick sends that end back to its corner.
- **From straight curves at Strength 100, by picks and removals alone, the same samples give the same curves,** whatever came and went on the way.
- **A pick is refused exactly when one of the three reasons fits,** and the reason that's given is true of it. Any other pick adds its sample, and loses only one that it replaces. A removal takes out just that sample. The samples are always in strict order, with at most one black, one white and four grays.

It's also proved that none of these can panic: working out the tables, histograms, marks, costs and crushed and skipped levels, adding or removing a sample, and adding or moving a point.

## What's only tested

The proofs stop at the answers of the functions in site/src/rules and site/src/views/rgba.stet. The rest is tested against answers that were worked by hand, or against plain models.

- The page gives each function the right scene, curves and channel, shows its answer, and shows no number from a preview.
- The mouse, touch, the keys, undo and saving work as "Using it" says, and each press, ring or typed number finds the pixel, level or point that it's meant for.
- *Start over* and *Show me a fix* clear the samples and reset Strength, the slider moves no point, and a refused pick changes nothing and gets the first reason that fits.
- The page's sentences, readings, markers, percentages and meter are right. So are the two files, though no photo editor has been given the `.cube` file.
- A curve of three or more points is smooth.
- Everything is drawn as it should be, and again after the browser's graphics restart, which test/graphics_restart.mjs forces. The photo, six readings, the costs, the graph, the slider and the histograms fit a window of 1280 by 720.
- The scenes have their flaws, each one's three rings can be picked together, and their worked fixes give no lost shadows, blown highlights or crushed detail. How they look was judged by eye.

Two more rules are checked as the page runs.

- A picture has width times height levels in each channel, and code that tries to make any other panics.
- A saved curve has 2 to 16 points in order, a saved Strength is from 0 to 100, and a scene's saved samples could all have been picked together. Anything else is unreadable. A saved sample's levels aren't compared with its pixel's.

## The code

| In site/src | |
|-|-|
| rules/ | Curves, Strength, tables, histograms, damage, samples and the curves that they give, with no vars or views. The curve is a monotone cubic in whole numbers, so rounding can't put a dip in it. |
| rules/definitions/ | What correction.stet and damage.stet are checked against. |
| rules/guarantees/ | What else is proved about those two. |
| rules/proofs/ | Lemmas. |
| scenes/ | A painter for each scene, how it's spoiled, and how to mend it. |
| state/ | Each scene's saved `work`, its `history` of steps, unfinished `drags`, `editing` a curve, `picking` samples, the `darkroom`'s pictures, the `viewer`'s choices, and the `keys`. |
| views/ | The parts of the page, with their styles. |

Tests are beside what they test, and the page tests share the helpers in steps.tests. The loops over pixels run as Wasm, and a scene is painted in a worker.

The page uses Stet's look, icons, tabs, dialog, toasts, tooltips, shortcuts, zoomable, data_table and undo. It leaves out these parts.

| Part | Why |
|-|-|
| extra/panes | The photo and the graph have fixed shapes, and as Split's line its divider would be panned out of sight. |
| data_table, for the readings | All six have to fit a strip about 100 pixels wide. |
| range_slider | It has two thumbs, and Strength needs one. |
| uploads | The scenes are all generated. |
