# Reviews

## 2027-01-08, at cd054ba

One small bug. I found no wrong table, count or mark, and no panic.

### What I tried

All of it was on the built page, in Chromium.

- About 1,800 random steps over all six scenes: drags, held keys, presets, Strength, picks, removals, Undo and Redo. After each, I compared the photo, the overlay, the costs, the tone counts and the readings with a model written from README.md. It also checked the rebuilt curves, the refusals, the steps to undo and both files. All agreed. It didn't cover the restored meter.
- The slider: Escape or an arrow key in a drag, letting go far from it, a second finger, scrolling from it, and bursts of input on a slowed processor.
- Numbers that are half typed or out of range, double clicks, picks while zoomed, and quick changes of scene.
- A second tab, a frozen one, Back to a cached page, and storage that's full, blocked or unreadable.
- The layout on a phone, and at 1280 by 720 beside the build from before Strength.

Not tried: another browser, or a real phone.

### Bug: Ctrl+Z doesn't undo a number that was just typed

**Input.** On Misty lake, press S-curve and click the point (183, 213). Double-click Output, type 150 and press Enter, so that the point moves. Press Ctrl+Z.

**The right answer.** The point goes back to (183, 213), and Redo can be pressed. README.md says that Ctrl+Z undoes a step, and Enter has made this one.

**What it did.** Output reads 213, but the point stays at (183, 150), and Redo is off. Clicking Undo next seems to do the opposite: the point stays at 150, and Output goes back to 150. Clicking elsewhere instead does move the point to 213, but as a new step, with nothing to redo. Ctrl+Z also undoes no step when the cursor is in Input or Output and nothing has been typed.

### For the owner to decide

None of these breaks a written rule.

1. **Should a double click on a reading's × remove two samples?** On Old postcard, pick the three rings, and double-click Black's ×. Black and Gray 1 both go, and it takes two Undos to get them back.
2. **Should a photo that has lost most of its tones cost nothing?** On Misty lake, set the master to (0, 128), (255, 128). At Strength 80, Crushed detail is 100%. At 75 all four costs are 0, though red has only 30 of its 115 tones left. This is the limit of five merged levels, which Strength makes easy to reach.
3. **Should Strength 99 hide lost shadows?** On Misty lake with the master (140, 0), (255, 255), Lost shadows is 313,111 pixels. At 99 it's 0, and 313,111 pixels count as Crushed detail instead. README.md lists this as a limit.
4. **Should an end that a pick throws away still set the gray?** On Test chart, move red's last point to (90, 255), and pick a gray at 370, 200, which is 102, 102, 102. That end goes back to its corner, yet the gray comes out at 148, so the whole chart is brightened. This follows step 2 of "How samples set the curves".
5. **Should the ring come into view on a zoomed photo?** Zoom in on Misty lake's top left, and press Pick a black. The ring is out of sight, and Enter picks that unseen spot.
6. **Should the keys alone be able to type any point's numbers?** Tab selects each point that it passes, so by the time it reaches Input, the last point is selected. The arrow keys still move any point.

The limits that you've already settled are as README.md gives them. Two can lose work: Start over can't be undone after a reload, and one unreadable saved value, such as a Strength of 101 on Pool hall, sets every scene's work aside with no notice.
