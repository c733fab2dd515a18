# Reviews

## 2027-01-08, at cd054ba

One small bug. I found no wrong table, count or mark, and no panic.

### What I tried

All of it was on the built page, in Chromium.

- About 1,800 random steps over all six scenes: drags, held keys, presets, Strength, picks, removals, Undo and Redo. After each, I compared the photo, the overlay, the costs, the tone counts and the readings with a model written from README.md. It also checked the rebuilt curves, the refusals, the steps to undo and both files. All agreed. It didn't cover the restored meter.
- The slider: Escape or an arrow key in a drag, letting go far from it, a second finger, scrolling from it, and bursts of input on a slowed processor.
- Numbers that are half typed or out of range, double clicks, picks while zoomed, and quick changes of scene.
- A second tab, a frozen one, Back to a cached page, and storage that's full, blocked or unreadable.
- The layout on a phone, and at 1280 by 720 beside the build from before Strength.

Not tried: another browser, or a real phone.

### Bug: Ctrl+Z doesn't undo a number that was just typed

**Input.** On Misty lake, press S-curve and click the point (183, 213). Double-click Output, type 150 and press Enter, so that the point moves. Press Ctrl+Z.

**The right answer.** The point goes back to (183, 213), and Redo can be pressed. README.md says that Ctrl+Z undoes a step, and Enter has made this one.

**What it did.** Output reads 213, but the point stays at (183, 150), and Redo is off. Clicking Undo next seems to do the opposite: the point stays at 150, and Output goes back to 150. Clicking elsewhere instead does move the point to 213, but as a new step, with nothing to redo. Ctrl+Z also undoes no step when the cursor is in Input or Output and nothing has been typed.

### For the owner to decide

None of these breaks a written rule.

1. **Should a double click on a reading's × remove two samples?** On Old postcard, pick the three rings, and double-click Black's ×. Black and Gray 1 both go, and it takes two Undos to get them back.
2. **Should a photo that has lost most of its tones cost nothing?** On Misty lake, set the master to (0, 128), (255, 128). At Strength 80, Crushed detail is 100%. At 75 all four costs are 0, though red has only 30 of its 115 tones left. This is the limit of five merged levels, which Strength makes easy to reach.
3. **Should Strength 99 hide lost shadows?** On Misty lake with the master (140, 0), (255, 255), Lost shadows is 313,111 pixels. At 99 it's 0, and 313,111 pixels count as Crushed detail instead. README.md lists this as a limit.
4. **Should an end that a pick throws away still set the gray?** On Test chart, move red's last point to (90, 255), and pick a gray at 370, 200, which is 102, 102, 102. That end goes back to its corner, yet the gray comes out at 148, so the whole chart is brightened. This follows step 2 of "How samples set the curves".
5. **Should the ring come into view on a zoomed photo?** Zoom in on Misty lake's top left, and press Pick a black. The ring is out of sight, and Enter picks that unseen spot.
6. **Should the keys alone be able to type any point's numbers?** Tab selects each point that it passes, so by the time it reaches Input, the last point is selected. The arrow keys still move any point.

The limits that you've already settled are as README.md gives them. Two can lose work: Start over can't be undone after a reload, and one unreadable saved value, such as a Strength of 101 on Pool hall, sets every scene's work aside with no notice.

## 2027-01-08, a second review, at b9fd274

Two bugs, neither of which loses saved work. I found no wrong table, count or meter, and no panic. The code hasn't changed since the first review, so its bug and questions still stand.

### What I tried

I looked where the first review didn't, on the built page in Chromium.

- 720 random steps over all six scenes. After each, I worked these out again from the photo's own pixels: the restored meter, the histograms' bars and ticks, the graph's lines and histogram, and the pointer's readout and marks on the graph. I also checked the costs' percentages. All agreed, except that 0.6% worse reads "0% restored".
- The meter against each scene painted without its flaw, for each fix at Strength 100 and 50. It was within one percent.
- *Add a point* after each fix, all 18 rings by mouse and by finger, a pick after a pinch, Split while zoomed, and all 256 rows of the table on the page.
- Wasm or a worker that's missing or slow, a site in a subfolder, Back to a page that wasn't cached, and a restart of the browser's graphics.
- Odd numbers in Output, a Russian keyboard, Caps Lock, an Arabic locale and forced colors.
- A drag of 2,000 moves on 16 points, in which memory held steady, and 1,000 Undos, which is as far back as it goes.
- Two tabs editing different scenes. An edit was lost only when a script made both in the same instant, and never when they were 10 ms or more apart.

Not tried: another browser, a real phone, or a screen reader.

### Bug 1: *Add a point* ruins a finished adjustment

**Input.** On Misty lake, press Show me a fix. The master is (83, 0), (201, 255), and it's 97% restored, with no lost shadows. Press *Add a point*, the + under the graph, and move nothing.

**The right answer.** The curve gains a point, and the photo stays about as it was until that's moved. This is what the button does on a straight curve. Pressing on this line at (142, 128) also leaves it 97% restored.

**What it did.** The point goes at (0, 0), outside the curve's ends, and the line between them sags. Level 128 gives 49 in place of 97, the photo goes dark, and the meter reads "Worse than before". Lost shadows goes from 0 to 1,968 pixels, and Banding from 19,439 to 54,453. Undo brings it back.

Following the lake's own advice leads here too. With the ends dragged to (84, 0) and (200, 255), the button takes 100% restored to "Worse than before". After Show me a fix, it takes Old postcard from 97% to 77% on the blue curve, and gives Lighthouse 2,532 pixels of Blown highlights. It's the only way to add a point by the keys.

### Bug 2: the pictures stay blank after the browser's graphics restart

This is rarer, and a reload mends it. A browser may do it when the graphics driver resets, or memory runs short.

**Input.** Open the page in a Chromium that draws canvases on the GPU, and press Show me a fix. Restart its GPU process. I used the flags `--enable-gpu --use-angle=swiftshader --enable-unsafe-swiftshader --ignore-gpu-blocklist --enable-gpu-rasterization`, and the DevTools command `Browser.crashGpuProcess`.

**The right answer.** The photo and the six scenes' pictures come back once the browser has restored their canvases, which it did here.

**What it did.** All seven stayed blank, with no notice, beside "97% restored" and the costs. The next edit brought back the photo, but not the scenes' pictures.

### For the owner to decide

None of these breaks a written rule.

1. **Should Split's slider show the opposite of the word that it's dragged to?** At the end marked "Before", the whole photo is the adjusted one. At "After", it's all the original. The words name the photo's two sides, but they read as the slider's ends.
2. **Should Split's line stay in sight on a zoomed photo?** On Misty lake, press Show me a fix and Split, double-click the tall pine, and press Zoom in. The slider is in the middle, but there's no line, and all that shows is adjusted.
3. **Should Snowy cabin's black ring make it worse?** Its gray ring alone restores 47%. Adding its black ring, on a pine's needles, takes that down to 38%, and the white ring changes nothing.
4. **Should the readout follow a zoom by the keys?** On Test chart, click 200, 200 and press +. It still reads 51, 51, 51, though the pointer is now on the red ramp, at about 91, 0, 0. Moving the mouse mends it.
