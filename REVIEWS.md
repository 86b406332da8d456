# Reviews

## 2027-01-08, at f564c73

I found one small bug, which loses nothing, and no wrong score or rosette.

### What I tried

All of this was on the served page, in Chromium.

- 200 links on four lanes, with stock and turned rollers, against a model of the same laws written
  in Python. The posts, their times, the drops and the rosettes all agreed.
- 60 random trestle changes in mid-run, with Undo and Redo. 34 kept the roller's place, and 26 put it
  back and said why. Each ended just as a fresh run on those rails does.
- Damaged links, huge numbers, the most extreme rollers and rails, full storage and a damaged save.
- Links with Undo, swap, Start this lane over, a second tab and the browser's Back button.
- Drags that leave the drawing, or are interrupted by the help or the right button. Repeated taps on
  + while a phone's verdict clears.

### Bug

1. **After you undo a link, changing your own rails sets them aside.** On a fresh Orchard Lane, raise
   trestle 8 to 29. Open `?rails=orchard.top.0_10.-5_20.12_30.18_40.24_50.30_60.36_70.42_80`, and
   press Undo, which brings your rails back. Raise trestle 8 to 30.
   - **Right:** it's an ordinary change. README.md has yours set aside when you work on the link's
     rails, and you never did.
   - **Seen:** the page says "Your own rails are set aside. The swap button brings them back.",
     though your own are on the screen. A swap button appears, and stays after a reload. It takes
     away the rails that you're working on, for the stale copy with 29.

### For the owner to decide

I saw each of these. README.md names or implies the first four.

1. **A damaged save clears every lane, and nothing is said.** With one saved height on The Old Tramway
   changed to 81, Orchard Lane's rosette went too: "0 of 24 in all". Should the page say so, or keep
   the sound lanes?
2. **Start this lane over can cost a turned roller that's out of sight.** Turn one, choose the Lemon,
   start over, and look at another lane. The roller is gone, Undo is off, and nothing asked first.
3. **Swap drops a link's rails that you haven't changed.** On a lane with rails set aside, open a link
   and press swap to compare. The link's rails never come round again, Undo is off, and the link has
   left the address. Another tab's change to that lane drops them too. Should they join the line?
4. **A roller with a sharp corner can be 8 cm too low,** where README.md gave 6 mm as the worst that
   was found. On `?rails=orchard.own_213_69_69_6_6_6.0_10.-28_194.0_203.0_203.0_203.0_203.0_203.0_203`
   its center is at −6.4 cm at 0.92 m. With the rails looked at every 0.1 mm, it's at +1.7 cm. It's
   swinging almost straight down there, so the path is only about 5 mm off sideways.
5. **A link that has lost its last digit opens as other rails, with no warning.** Orchard Lane's,
   ending in `28_19` for `28_192`, runs out of energy at 6.27 m.
6. **The gauges keep the speed of the splash.** At the end of The Culvert's run as it's found, the
   roller lies still in the brook, and they say 453 cm/s and 64 rpm.
7. **Scrolling during a drag leaves the handle behind.** In a window of 1366 by 600, turning the wheel
   by 60 pixels with a handle held leaves it 58 pixels from the pointer. Its setting doesn't jump.

## 2027-01-09, at ca63488

I found two small bugs, each of which needs an uncommon browser setting. Neither loses saved work,
and I saw no wrong score or rosette. The code hasn't changed since the review above.

### What I tried

All of this was on the released site, in Chromium, with emulated touch.

- About 2,000 random presses, slides, links and swaps in two tabs. At 90 points I skipped to the end,
  and the verdict and times were those of a separate browser on the same rails and roller.
- Every stock roller on every lane as it's found, and what the verdict advises.
- Shortcuts with the slider, a menu or the help in focus, held keys, and Undo 135 steps back.
- Blocked and cleared storage, a refused clipboard, a frozen tab, and one restored by Back.
- Windows from 320 to 1920 pixels wide, large fonts, dark mode, forced colors and reduced motion.
- Canceled and two-finger drags in mid-run, when each noise starts, and a processor six times slower.

### Bugs

1. **With a large font, a drag that clears the verdict can jump the wrong way.** Set the browser's
   font size to 24 pixels, in a window of 1680 by 930 whose scrollbars take up room. On a fresh
   Orchard Lane, skip to the end. Drag trestle 4's upper gap handle down by 6 pixels, one at a time.
   - **Right:** it pinches from 88 to 74, as it does with no verdict showing, or in a taller window.
   - **Seen:** it goes to 86, jumps to 103, and ends at 94, which is saved. The same drag on trestle
     4's height raises it from 12 to 14, where it should lower it to 9.
   - At the usual font size, I only got a jump by turning a tablet with a handle held. One pixel
     down then raised trestle 7 from 28 to 37.
2. **If the browser won't copy a link, the notice that gives it is cut off, and stays.** Deny the
   site the clipboard, and press Copy a link to these rails on a fresh Orchard Lane.
   - **Right:** the whole link can be read, since that's what the notice is for, and it can be closed.
   - **Seen:** the link runs off the right of the window, by 128 pixels at 1366 wide and by 196 on a
     phone of 390. The × is further out still, and the page doesn't scroll that way. Waiting, Escape
     and a change of lane don't close the notice, and each press stacks another over the page. A
     triple click does select the whole text.

### For the owner to decide

I saw each of these. README.md names the first.

1. **The chock can't be seen, and the page never mentions it.** At the end of
   `?rails=orchard.top.0_25.-22_133.-30_94.-30_130.-15_110.-30_68.-6_10.-22_28`, the roller hangs
   still on a steep slope with nothing holding it, and the gauges say "Height 68%". On a page that
   explains an illusion, that looks like a second one. Should a chock be drawn?
2. **Undo and then Redo of a link counts as working on it.** Open a link on a lane where you have your
   own rails, and press Undo and Redo to compare. The link's rails are now the saved ones, even after
   a reload, and yours are set aside. README.md says that they aren't saved until you work on them.
3. **The verdict tells the Honest log to spread the rails,** though it never sinks. On
   `?rails=orchard.log.0_10.-10_36.8_62.12_88.16_114.20_140.24_166.28_192` it says "Spread the rails
   there, or lower them." A log that won't budge is told better.
4. **A reload can open another tab's lane.** With Orchard Lane open, follow a link to The Culvert in a
   second tab, and close that. Go on changing Orchard Lane, and reload: The Culvert opens.
5. **High contrast blanks the energy bar.** With forced colors, the list's scored posts also
   lose their gold, though their times and the percentages still show.
