# The Road That Rolls Uphill

This page is a puzzle about an old illusion. A roller, made of two cones joined at their bases,
seems to climb a pair of rails up a country lane. You set the rails and choose the roller, and try
to baffle the farmer who's watching.

The roller never really climbs. As the rails spread, it rests on thinner parts of itself, and sinks
between them. If it sinks faster than the rails rise, its center is going downhill. Each run is
shown over the farmer's shoulder, and then again from the side, with the center's true path drawn.

## How to play

Run this in the project's folder, and open http://127.0.0.1:8080. The page is written in Stet, whose
pages are experimental, and it has only been tried in Chromium.

    stet run --watch

The rails rest on eight *trestles*, a meter apart. Each trestle sets their height and the *gap*
between them, and has a yellow handle for each in the two drawings under the picture. A *bale* of
straw stops the roller at the top of the lane, and a brook catches it if it drops through.

Numbered *posts* stand beside the lane. Each has a blue *ribbon*, and scores if the roller passes on
rails that are at least that high. When a run ends, a *verdict* says how it went, and you may win
some of the lane's three *rosettes*: Uphill, Brisk and Lofty.

Try this on Orchard Lane, which is where a first visit begins.

1. Press **Let it roll**. The three posts score at 5.0, 7.1 and 10.1 seconds. The verdict is "The
   farmer is baffled", with "The rails went up 28.0 cm. The center went down 20.2 cm." You win
   Uphill. Watch it again from the side, until the button says **Roll again**.
2. Lofty asks for a climb of 40 cm. Under **Raise and lower**, click the last handle. Press Shift+Up
   once and Up twice, which takes it from 28 to 40.
3. Press **Let it roll**. The verdict now says "The rails went up 40.0 cm. The center went down
   8.2 cm." You have Uphill and Lofty. Brisk is still to win, since the last post scored at 10.2
   seconds and the limit is 9.

There are eight lanes, five stock rollers and a lathe to turn your own on. Your work is kept in the
browser, and can be shared as a link. The **?** button explains the controls.

## What's proved, and what's only tested

**The main rules are proved,** for every setting of the rails and every roller. The roller's height
comes from where it touches the rails, and its energy never rises. It drops through just where the
gap is wider than it is, and every run ends. Posts score once and in order, and a rosette is earned
just when its terms are met. In the rules below, ✓ follows each sentence that's proved. The other
sentences aren't proved, and rest on tests.

**That the page goes by those rules is only tested,** since the proofs cover just the code in
site/src/rules. Page tests read back the gauges, posts, verdicts, drawings and the canvas's pixels.
They try interrupted drags, two fingers, two tabs, old and damaged saves, links and a phone's
screen, and compare the saving of links with a plain model. After every event, they check that the
page runs and keeps the layout that it draws. These things are only tested too:

- The laws are good physics. Acceleration, inertia and jolts are compared with textbook answers,
  and a turned roller's wood and inertia with a stack of thin disks.
- The clock, which Brisk is judged on, is accurate. Each step's time is compared with its length
  and speed, and from half a meter on, four runs' times are within 2% of a finer model's.
- Looking at the rails every millimeter would change the roller's height by less than one, away
  from the edge of a hole and a turned roller's corners.
- The stock rollers have the right shapes, each lane fixes the right gaps, and all 24 rosettes can
  be won.

No proof says that the code can't panic. Which noises a run makes is tested, but not how they sound.

## The rules

### Rolling

A run is worked out in steps of a centimeter, on rails that are looked at once a centimeter. Energy
is counted as the height that it could lift the roller through, and the roller's *motion* is the
energy of its travel and spin together.

- **The roller sits where it touches.** The rails run straight between trestles. ✓ Until it drops, a
  point of them is on its underside, to within a micrometer, and no other cuts into it. ✓ It rolls
  on the radius that its profile has at that point's gap. ✓
- **Narrow gaps raise it.** Pinching any trestles never lowers it or drops it. ✓ Pinching them all
  raises it, unless the point that held it then meets a flat stretch of its outline. ✓ A pinch that
  only moves its contact along one flat stretch doesn't raise it at all. ✓ Of the stock rollers,
  only the log is flat. ✓
- **Wide gaps trade travel for spin.** A wider gap never meets a fatter part of the roller, so
  spin's share of its motion is never smaller there. ✓ If the gap is at least a centimeter wider,
  the share is larger, unless the narrower gap met a flat stretch. ✓
- **It never slips or hops,** even over a crest that would throw a real one. On the rails, its speed
  is its spin times its rolling radius, to within 0.01 mm a second. ✓ It turns by the distance over
  its radius, forward on its way out and backward on its way home. ✓
- **Its total energy never rises,** so its center never gets above where it was let go. ✓ Its speed
  and spin account for just the motion that it has. ✓
- **It only starts downhill.** It's let go from a balance on the end of the rails, and gathers speed
  evenly over its first centimeter. Unless that's over a hole, it starts if its center falls at
  least 0.08 mm there, and never if it would stay level or rise. ✓ Over a hole, it tips in.
- **It goes on while it has the energy.** Each centimeter costs just what rolling resistance, the
  air and a jolt take, and it goes on if that leaves it 0.01 mm of motion. ✓ The cost is at most
  0.07 mm, plus a 149th of the rise or fall, plus a 5000th of its motion, with more only as its
  contact shifts around its axle. ✓
- **It turns back at most once,** and is then held by a *chock*, or wedge, where it next stops, even
  on a slope. ✓ Every run ends with it at rest. ✓
- **It drops through just where the gap under its axle is more than its width.** ✓ It can't jump or
  bridge such a hole, and gets to one only if it has the energy to clear the rails there. ✓ It loses
  its travel, keeps its spin, and falls straight down, through any rails, until the brook stops it
  dead. ✓ The gauges then show all of its energy as lost, and the water settles.
- **Its tips are blunt,** since a roller that sank to a true point would spin there for ever.

### Scoring

- **Each post scores at most once, and only in order.** ✓ Once its turn has come, it scores the
  first time that the roller passes with any spin or speed that it asks for, if the rails are as
  high as its ribbon. ✓ So one that's passed out of turn can still score on the way back. Only
  two posts, on Mill Rise, ask for spin or speed.
- **The posts that count at any time** are just those that have scored by then. ✓ Playing only moves
  that time forward, except to rewind for another showing. ✓
- **A rosette is earned just when its terms are met.** ✓ Uphill needs every post scored, and no
  drop. ✓ Brisk also needs the last post within the lane's time, and Lofty needs the rails under the
  axle to climb the lane's height above the first trestle. ✓
- **Rosettes are awarded when the run ends,** even on a friend's rails that you haven't changed. An
  award gives just those that were earned, and neither that nor saving takes one away. ✓ Each award
  checks that its run was on that lane.
- **A near miss never reads as a win.** A post's time is shown rounded up, and a climb rounded down.
- **The verdict says what to try.** It suggests a wider roller only if there can be one, so never at
  260 cm. If a turned roller won't budge from a flat stretch, it says that it can't sink there.
  Where two stretches meet, the outer one counts.
- **The farmer** says that it's coming back only in a run where it does. ✓ He says that it has
  rolled uphill only at the top of the lane, on rails that are higher than the first trestle. ✓
- **A run that's played to its end** is shown again from the side, unless you picked a view.

### Setting the rails

- **A handle changes only its own setting.** Drag it, use the arrow keys, or select it and press −
  or +. Setting one height or gap changes no other. ✓
- **The first trestle's height is fixed,** since every climb is measured from it, and three lanes
  fix a gap. A run uses the roller and rails that it's given, with only those put back. ✓
- **A drag goes just as far as the pointer,** at the scale that the drawing had when you took hold,
  however the page then shifts. It's one step to undo, and Escape abandons it.
- **A drag ends early, and is saved as it stands,** if you make another change, go to another lane,
  or resize, zoom or turn the window.
- **Undo ends at a change of lane, a swap or a reload.** So **Start this lane over** is final once
  you leave.

### Adjusting a run

- **Changing a trestle ahead of the roller pauses the run,** as does Undo or Redo of such a change.
  That works in either view, and after you slide the time back from the end. **Carry on** takes it
  over the new rails, and the time slider covers the new run. Any verdict is cleared until the new
  end. The energy bar shows shares of the whole run's fall, so its percentages can shift.
- **The run is kept only if it would have been the same so far,** which is checked on every change.
  If it passes, the roller's place, speed and spin are as they were, and it gains no energy. ✓ Its
  path so far is on the new rails too, and the same posts are lit, with the same times. ✓ Pausing
  moves neither the clock nor the camera. ✓
- **Otherwise the roller goes back to the foot,** and the page says why. A trestle moves the rails
  as far as its neighbors, so it's usually too late once the roller gets to the trestle before.
  The run is always kept if the roller hasn't come within 76 cm of the rails that move, so slide the
  time back first.
- **These always put it back:** choosing or turning a roller, starting over, a link, Undo or Redo of
  any of those, a swap and another tab's change. So does any change while the roller is being taken
  back for a showing, or is at the run's end.

### The lathe

Choose **Your own**, the sixth roller, to open the lathe. What you turn there rolls and wins by the
same rules as the others.

- **The shape** is solid wood, and the same at both ends. It has a width, and five radii at even
  steps from the waist to the tip, all in whole centimeters. Its outline runs straight between them,
  to within a micrometer. ✓
- **It keeps these limits,** which are checked whenever one is made or read. The width is 100 to
  260, the waist 30 to 75, and the tip at least 6. No radius is larger than the one nearer the
  waist, and it takes at most 1,100 liters of wood, which is shown rounded up. The check refuses
  just the sizes that break a limit. ✓
- **Turning changes one size,** and only toward what's asked for. ✓ It stops short only if the next
  centimeter would break a limit, and then names one that would. ✓
- **Start from** copies a stock roller, to the nearest centimeter with halves up, or yours from
  another lane. If a lane has none of your own yet, choosing Your own copies the one in use.
- **Your roller belongs to the lane,** and is saved, undone and set aside along with the rails, until
  you start the lane over. Choosing a stock roller or setting the rails keeps it. ✓ So does a link
  with a stock roller.
- **Put away** hides the lathe, on every lane, until you press Your own or reload. Neither that nor
  bringing it back changes your roller, your run or what Undo does.

### Saving and links

- **Every change is saved,** in that lane's *layout*, which is its rails and roller. Saving one
  lane's layout changes no other lane's. ✓
- **Tabs share one save.** When one changes a lane's layout, any other on that lane takes it up, and
  drops its own run and Undo.
- **A link carries the lane, its rails and the roller in use.** A turned roller is written as
  `own_230_72_48_30_16_6`: the width, and then the radii from the waist out. A link whose roller
  breaks a limit is refused whole.
- **A link doesn't cost you your own layout.** The link's isn't saved until you change it, however
  often you Undo and Redo. Then yours is set aside, and from there on Undo and Redo save what they
  show. If you Undo the link and change your own, that's an ordinary change, and the link is gone.
- **The swap button** goes through all the layouts that are set aside on the lane. Setting aside and
  swapping lose no saved layout or rosette, and saving or winning doesn't touch those that are set
  aside. ✓
- **If the browser won't copy a link,** one notice gives it as text to select, until you close that
  or press the button again.

## Known limits

- The chock isn't drawn, so a roller can seem to hang on a slope.
- The verdict can tell the Honest log to spread the rails, though a log never sinks.
- A damaged save clears every lane, and nothing is said. One bad value is enough. The old text stays
  in the browser's storage, as "uphill-notebook.unread".
- Start this lane over clears a turned roller, even one that's out of sight behind a stock roller.
- A swap, or another tab's change, drops a link's rails if you haven't changed them.
- A sharp corner of a turned roller can leave it 8 cm too low for a step. Steep rails at the edge of
  a hole can leave any roller a centimeter too low.
- A link that has lost its last digit can open as other rails, with no warning.
- A reload opens the lane that any tab went to last, which can be another tab's.
- Scrolling in a drag leaves the handle behind the pointer.
- Forced colors, such as a high contrast theme's, blank the energy bar.

## The code

    stet test --scripts  # needs Chromium, for the page tests
    stet prove
    stet release         # writes the site to site/dist

It's all in site/src, where each file's tests are beside it.

- rules/ has the physics, the scoring and the lanes, with no vars or views. laws.stet says what each
  step has to do, and repeats motion.stet's figures on purpose, so change the physics in both. It
  and the two files of proofs are only for the prover. The build checks that each stock roller's
  radius of gyration is in the range that the proofs cover.
- workshop.stet holds the open lane, and makes every change to it. history.stet has Undo's steps,
  keeper.stet decides when to save, and saved.stet stores the save, which the code calls the
  notebook. show.stet plays the run back.
- bench/ has the two drawings of the rails, and lathe/ has the lathe. They share handles/, which has
  the drag, the keys and the − and + buttons.
- scene/ paints the canvas, through one camera that takes both views. panel/ has the goals, the
  rosettes and the rollers.

The scripts in test/ drive the built site with a large font, scrollbars and a denied clipboard,
which a page test can't have.

The page uses Stet's look, icons, tabs, dialog, menus, toasts, tooltips, shortcuts and undo. It
leaves extra/gestures, which pans and zooms a whole picture, and widgets/range_slider, whose two
thumbs are independent, since a handle here moves one point of a drawing. The posts are a short list
in a fixed order, so they aren't an extra/data_table. The lathe isn't a dialog, which would cover
the drawings that follow it.
