# Reviews

## 2027-01-08, at f564c73

I found one small bug, which loses nothing, and no wrong score or rosette.

### What I tried

All of this was on the served page, in Chromium.

- 200 links on four lanes, with stock and turned rollers, against a model of the same laws written
  in Python. The posts, their times, the drops and the rosettes all agreed.
- 60 random trestle changes in mid-run, with Undo and Redo. 34 kept the roller's place, and 26 put it
  back and said why. Each ended just as a fresh run on those rails does.
- Damaged links, huge numbers, the most extreme rollers and rails, full storage and a damaged save.
- Links with Undo, swap, Start this lane over, a second tab and the browser's Back button.
- Drags that leave the drawing, or are interrupted by the help or the right button. Repeated taps on
  + while a phone's verdict clears.

### Bug

1. **After you undo a link, changing your own rails sets them aside.** On a fresh Orchard Lane, raise
   trestle 8 to 29. Open `?rails=orchard.top.0_10.-5_20.12_30.18_40.24_50.30_60.36_70.42_80`, and
   press Undo, which brings your rails back. Raise trestle 8 to 30.
   - **Right:** it's an ordinary change. README.md has yours set aside when you work on the link's
     rails, and you never did.
   - **Seen:** the page says "Your own rails are set aside. The swap button brings them back.",
     though your own are on the screen. A swap button appears, and stays after a reload. It takes
     away the rails that you're working on, for the stale copy with 29.

### For the owner to decide

I saw each of these. README.md names or implies the first four.

1. **A damaged save clears every lane, and nothing is said.** With one saved height on The Old Tramway
   changed to 81, Orchard Lane's rosette went too: "0 of 24 in all". Should the page say so, or keep
   the sound lanes?
2. **Start this lane over can cost a turned roller that's out of sight.** Turn one, choose the Lemon,
   start over, and look at another lane. The roller is gone, Undo is off, and nothing asked first.
3. **Swap drops a link's rails that you haven't changed.** On a lane with rails set aside, open a link
   and press swap to compare. The link's rails never come round again, Undo is off, and the link has
   left the address. Another tab's change to that lane drops them too. Should they join the line?
4. **A roller with a sharp corner can be 8 cm too low,** where README.md gave 6 mm as the worst that
   was found. On `?rails=orchard.own_213_69_69_6_6_6.0_10.-28_194.0_203.0_203.0_203.0_203.0_203.0_203`
   its center is at −6.4 cm at 0.92 m. With the rails looked at every 0.1 mm, it's at +1.7 cm. It's
   swinging almost straight down there, so the path is only about 5 mm off sideways.
5. **A link that has lost its last digit opens as other rails, with no warning.** Orchard Lane's,
   ending in `28_19` for `28_192`, runs out of energy at 6.27 m.
6. **The gauges keep the speed of the splash.** At the end of The Culvert's run as it's found, the
   roller lies still in the brook, and they say 453 cm/s and 64 rpm.
7. **Scrolling during a drag leaves the handle behind.** In a window of 1366 by 600, turning the wheel
   by 60 pixels with a handle held leaves it 58 pixels from the pointer. Its setting doesn't jump.
