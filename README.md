# The Road That Rolls Uphill

A double cone seems to climb a country lane, while its center quietly descends. You set the rails
and choose the roller. Each run is shown over a baffled farmer's shoulder, and then the camera swings
round to the side and draws the center's true path.

Press **Let it roll** to see the trick. Then drag the yellow handles to spread, pinch, raise and
lower the rails, or use the arrow keys. There are five stock rollers, a lathe to turn your own on,
and eight lanes with three rosettes each. Your rails, rollers and rosettes are kept in the browser,
and a layout can be shared as a link. The **?** button explains the rest.

    stet run --watch    # serves it at http://127.0.0.1:8080
    stet test --scripts # needs Chromium, for the page tests
    stet prove
    stet release        # writes the site to site/dist

It's written in Stet, whose pages are experimental. It has only been tried in Chromium.

## Dragging a handle

- **A setting changes only by as much as you move the pointer,** in both drawings and on the lathe.
  A drag keeps the scale that the drawing had when you took hold, however the page then shifts.
- **If the window changes size, the drag ends,** at the setting that it had reached. That's saved,
  and undone like any other change. Zooming or turning a tablet ends it too.

## Adjusting the rails during a run

- **Changing a trestle ahead of the roller pauses the run.** The roller keeps its place, and so do
  the clock, the camera and the lit posts. **Carry on** takes it on, over the rails as they now are.
- **It's the same** by drag, arrow key, − and +, and for Undo or Redo of such a change. It works
  while the run is playing or paused, in either view, and after the time is slid back from the end.
  The change is saved and undone like any other.
- **The time slider then covers the run on the new rails.** Any verdict is cleared, and the new one
  comes at the end, with its rosettes. The energy bar shows shares of the whole run's fall, so its
  percentages can shift, though the roller's energy doesn't.
- **A change that would have altered the run so far ends it,** and the page says why. A trestle moves
  the rails as far as its neighbors, and the roller can touch them a little ahead of its axle. So
  it's usually too late once the roller gets to the trestle before. Slide the time back first, and
  the run is kept.
- **These always put the roller back at the foot:** choosing or turning a roller, Start this lane
  over, a link, Undo or Redo of any of those, a swap and another tab's change. So does any change
  while the roller is being taken back for a showing, or once it has come to its end.

## The lathe

Choose **Your own**, the sixth roller, and a lathe opens to shape it on.

- **The shape** is solid wood, and the same at both ends. It has a width and five radii, in whole
  centimeters: at the waist, a quarter, a half and three quarters of the way out, and the tip. Its
  outline runs straight between them.
- **The limits.** The width is 100 to 260, the waist 30 to 75, and the tip at least 6. No radius is
  larger than the one nearer the waist. It holds at most 1,100 liters of wood, which is shown
  rounded up.
- **A handle changes only its own setting.** Drag it, use the arrow keys, or press its number and
  then − or +. It stops at the last centimeter that keeps every limit, and the lathe says which
  limit stopped it.
- **Start from** copies a stock roller, to the nearest centimeter with halves up, or your own roller
  from another lane. If a lane has none of your own yet, choosing Your own copies the one in use.
- **It rolls by the same rules** as the others, and wins the same rosettes. On a flat stretch of its
  outline, pinching doesn't raise it. If it won't budge while it sits on one, the verdict says that
  it can't sink there. Where two stretches meet, it counts as sitting on the outer one.
- **It belongs to the lane,** as the rails do, and is saved, undone, set aside, swapped and followed
  by other tabs along with them. It's kept while a stock roller is chosen, even by a link. **Start
  this lane over** clears it.
- **A link carries the roller in use,** as in `own_230_72_48_30_16_6`: the width, and then the radii
  from the waist out. A link whose roller breaks a limit is refused whole.
- **Put away** hides the lathe, and gives the picture its full width. It stays away, on every lane,
  until you press Your own or reload. Putting it away or bringing it back never changes your roller,
  your run or what Undo does.

## Where the brief was open

- **The tips are blunt.** A roller that sank to a true point would spin there for ever, and never
  reach the gap that drops it. A gap of exactly its width still holds it.
- **A post asks for height.** It scores when the roller passes on rails that are at least as high
  as its ribbon, and two posts ask for spin or speed as well. A post that's passed out of turn can
  still score on the way back.
- **The roller never slips or hops,** even over a crest that would throw a real one. It loses
  energy to rolling resistance, to the air, and to jolts where its contact jumps.
- **It's let go from a balance on the end of the rails,** and gathers speed evenly over its first
  centimeter. If that centimeter is over a hole, it tips in.
- **A roller that turns back** is chocked where it next stops. One that drops falls straight down,
  and wins no rosette, whatever it had scored. The brook stops it dead, so the gauges show all of
  its energy as lost. The water then settles. The verdict only suggests a wider roller if there can
  be one, so never at 260 cm.
- **A roller doesn't bridge a hole.** It drops as soon as the gap under its axle is too wide, even
  if rails ahead or behind could hold it. It then falls through those rails.
- **A near miss never reads as a win.** A post's time is shown rounded up, and a climb rounded down.
- **The first trestle's height is fixed,** since every climb is measured from it.
- **A link doesn't cost you your own rails.** Its rails aren't saved until you change them or its
  roller. Then yours are set aside, and a button swaps through all that have been set aside on that
  lane. From then on, Undo and Redo save what they show.
- **Undo and Redo of the link itself save nothing,** however often you press them. After Undo, a
  change to your own rails is an ordinary one, and Redo no longer brings the link's back.
- **If the browser won't copy a link,** a notice gives it as text to select. That stays until you
  close it, or press the button again, so there's only ever one.
- **Tabs share one notebook.** When one changes a lane's rails, any other on that lane takes them up,
  and drops its own run and Undo.
- **Undo ends at a change of lane, or a reload.** So **Start this lane over** is final once you
  leave.
- **A friend's rails win you rosettes,** even if you change nothing.
- **A damaged save starts afresh.** One bad value is enough, and nothing is said. The old text stays
  in the browser's storage, as "uphill-notebook.unread".

## The rules, and what's proved

A run is worked out in steps of a centimeter, and the rails are looked at once a centimeter. Energy
is counted as the height that it could lift the roller through, and the roller's *motion* is the
energy of its travel and spin together. These rules are proved at each step, for every setting of
the rails and every roller, including any that you can turn. laws.stet says what a step has to do.

The proofs cover just the code in rules/. **That the page goes by these rules is only tested:** what
it draws and saves, when it awards a rosette, and what it does with a link or a change in mid-run.
No proof says that the code can't panic.

### How it rolls

- **Its height and rolling radius come from where it touches.** Until it drops, a point of the rails
  is on its underside, to within a micrometer, and no other cuts into it. Its rolling radius is its
  profile's at that point's gap. The rails run straight between trestles. (`seat.stet`,
  `rails.stet`)
- **Narrow gaps raise it.** Pinching any trestles never lowers it or drops it. Pinching them all
  raises it, unless the point that held it then meets a flat stretch of its outline. A pinch that
  only moves its contact along one flat stretch doesn't raise it at all. Of the stock rollers, only
  the log is flat. A wider gap never meets a fatter part of a roller. (`seat.stet`, `roller.stet`)
- **Wide gaps trade travel for spin.** On the rails, its speed is its spin times its rolling radius,
  to within 0.01 mm a second. Where it touches wider rails, spin's share of its motion is never
  smaller. If they're at least a centimeter wider, it's larger, unless the narrower ones met a flat
  stretch. (`run.stet`)
- **Its total energy never rises,** so its center never gets above where it was let go. Its speed
  and spin account for just the motion that it has. (`run.stet`)
- **It goes on for as long as it has the energy,** or until an end of the lane. Each centimeter costs
  just what resistance, the air and a jolt take, and it goes on if that leaves it 0.01 mm of motion.
  The cost is at most 0.07 mm, plus a 149th of the rise or fall, plus a 5000th of its motion, with
  more only as its contact shifts around its axle. (`laws.stet`, `spare.stet`)
- **It only starts downhill, and every run ends.** It starts if its center falls at least 0.08 mm in
  the first centimeter, and never if it would stay level or rise, unless that centimeter is over a
  hole. It turns back at most once, and is then chocked where it next stops, even on a slope.
  (`laws.stet`, `spare.stet`, `run.stet`)
- **It turns the way that it rolls,** forward on its way out and backward on its way home, by the
  distance over its radius. (`laws.stet`)
- **It drops through just where the gap under its axle exceeds its width.** It can't jump such a
  place, and gets to one only if it has the energy to clear the rails there. It loses its travel and
  keeps just the spin that it had, and then it only goes down, until it's in the brook.
  (`seat.stet`, `laws.stet`, `run.stet`)
- **Every run ends with the roller at rest.** The brook takes all of its travel and spin, as the bale
  does. (`laws.stet`, `run.stet`)

### How it scores

- **Each post scores at most once, and only in order.** Once its turn has come, it scores the first
  time that the roller passes it with any spin or speed that it asks for, if the rails at the post
  are at least as high as its ribbon. (`posts.stet`)
- **The count of posts only grows as the run's time goes on.** Those that count at any time are the
  first few, and are just those that have scored by then. Playing only moves that time forward,
  except to rewind for another showing. (`trial.stet`, `pose.stet`, `reel.stet`)
- **A rosette is earned just when its terms are met.** Each needs every post scored and a dry
  roller. For Brisk, the last post scores within the limit, by a clock whose accuracy is only
  tested. For Lofty, the rails under the axle get at least that far above the first trestle. An
  award gives the lane just the rosettes that the run earns, and neither that nor saving a layout
  takes one away. (`trial.stet`, `notebook.stet`)
- **Two of the farmer's remarks are always true.** He says that it's coming back only in a run where
  it does. He says that it has rolled uphill only when it's at the top of the lane, on rails higher
  than the first trestle. (`mood.stet`)

### Your rails and rollers

- **A run uses the roller and rails that it's given,** with only the first trestle's height and the
  lane's fixed gaps put back. Setting one height or gap changes no other. (`trial.stet`,
  `lanes.stet`, `dials.stet`)
- **A run that's kept through a change gains no energy by it.** This is checked on every change: the
  run is worked out afresh on the new rails, and is kept only if it's the same so far. What's proved
  is that the check is enough. If it passes, the roller's place, speed and spin are as they were,
  its path so far is on the new rails too, and the same posts are lit, with the same times. Pausing
  moves neither the clock nor the camera. Which changes pass is only tested. (`adjusting.stet`,
  `reel.stet`)
- **Setting rails aside and swapping lose no saved layout or rosette.** Saving or winning doesn't
  touch the rails that are set aside. A link's rails aren't saved until you change them, so a swap
  before then does drop those. That swapping comes to every layout in turn is only tested.
  (`notebook.stet`)
- **A roller of your own keeps every limit.** That's checked whenever one is made or read, and the
  check is proved to refuse just the sizes that break a limit. Its outline runs straight between its
  radii, to within a micrometer. (`shape.stet`)
- **Turning changes just one setting,** and only toward the size that's asked for. It stops short
  only if the next centimeter would break a limit, and then it names one that would. (`shape.stet`)
- **Choosing a stock roller keeps your own,** and so does setting the rails. Saving one lane's
  layout changes no other lane's. (`lanes.stet`, `dials.stet`, `notebook.stet`)

## What's checked as it's built or run

- The build checks that each stock roller's radius of gyration is from 10 cm to 1 m, which the
  proofs about speed and spin rely on. For a roller of your own, that's proved.
- Each award checks that its trial was run on that lane.

## What's only tested

- That the laws are good physics. The roller's acceleration, its inertia and what a jolt costs are
  compared with textbook answers.
- How long each step takes, which is what Brisk is judged on. It's only proved that time never runs
  back. On generated rails, each rolling step's time is compared with its length and speed. From
  half a meter on, four runs' times are within 2% of a separate, finer model's.
- The exact shape of each stock profile, and that looking at the rails every millimeter would change the
  roller's height by less than one. That leaves out the edge of a hole, where the rails end for the
  roller at the last whole centimeter, and steep ones can leave it a centimeter too low. It
  leaves out a corner of your own roller too, which can fall between two centimeters. On 5,000
  random rollers and rails, that cost 6 mm at worst. But a roller that swings down round a sharp
  corner has been found 8 cm too low for a step (REVIEWS.md).
- The liters that the lathe shows, and your own roller's resistance to spin, which are compared with
  a stack of thin disks.
- The copies that Start from makes, reading and writing links, and that old saves still open.
- When a link's rails are saved and yours set aside, which is compared with a plain model on drawn
  steps.
- That the notice of a link that wasn't copied fits the window, and can be selected and closed.
- What the verdict says, and that the water settles.
- Which gaps each lane fixes, that all 24 rosettes can be won, and that one known answer to Brisk
  isn't Lofty, nor one to Lofty Brisk, except on Mill Rise.
- Which changes keep a run and which end it. On generated rails, a change always keeps it if the
  roller hasn't come within 76 cm of the rails that move.
- That a setting goes just as far as the pointer, while the page shifts, scrolls or resizes its
  drawing, and that a change in the window's size ends the drag.
- That putting the lathe away, or bringing it back, leaves the roller, the run and Undo alone.
- That a run which is played to its end is shown from the side too, unless a view was picked.
- That the page runs and keeps the layout that it draws, which is checked after every event of every
  page test, and that it awards rosettes when a run ends and not before.
- All that's shown, including the roller's place between two steps. Page tests read back the
  gauges, posts and verdicts, the three drawings, and the canvas's pixels for the path, the roller,
  its contact, the posts and the rails. They also try interrupted drags, two fingers, two tabs,
  damaged links and saves, and a phone's screen.

Which noises a run makes is tested, but nothing checks how they sound.

## The code

It's all in site/src. The scripts in test/ drive the built site with a large font, scrollbars and
a denied clipboard, which a page test can't have.

- rules/ has the physics, the scoring and the lanes, with no vars or views. Its laws.stet,
  spare.stet and motion_proofs.stet are only for the prover. The laws repeat some of motion.stet's
  figures on purpose, so a change to the physics has to be made in both.
- scene/ paints the canvas, through one camera that takes both views.
- bench/ has the two drawings with handles, lathe/ has the lathe, and panel/ has the goals and the
  rollers. grip.stet follows the pointer for every handle.
- workshop.stet holds the layout, show.stet plays the run back, and saved.stet keeps the notebook.

The page uses Stet's look, icons, tabs, dialog, menus, toasts, tooltips, shortcuts and undo. It
leaves extra/gestures, which pans and zooms a whole picture, and widgets/range_slider, whose two
thumbs are independent, since a handle here moves one point of a drawing. The posts are a short list
in a fixed order, so they aren't an extra/data_table. The lathe isn't a dialog, which would cover
the drawings that follow it.
