# The Road That Rolls Uphill

A double cone seems to climb a country lane, while its center quietly descends. You set the rails
and choose the roller. Each run is shown over a baffled farmer's shoulder, and then the camera swings
round to the side and draws the center's true path.

Press **Let it roll** to see the trick. Then drag the yellow handles to spread, pinch, raise and
lower the rails, or use the arrow keys. There are five rollers, and eight lanes with three rosettes
each. Your rails and rosettes are kept in the browser, and a layout can be shared as a link. The
**?** button explains the rest.

    stet run --watch    # serves it at http://127.0.0.1:8080
    stet test           # needs Chromium, for the page tests
    stet prove
    stet release        # writes the site to site/dist

It's written in Stet, whose pages are experimental. It has only been tried in Chromium.

## Where the brief was open

- **The tips are blunt.** A roller that sank to a true point would spin there for ever, and never
  reach the gap that drops it. A gap of exactly its width still holds it.
- **A post asks for height.** It scores when the roller passes on rails that are at least as high
  as its ribbon, and two posts ask for spin or speed as well. A post that's passed out of turn can
  still score on the way back.
- **The roller never slips or hops,** even over a crest that would throw a real one. It loses
  energy to rolling resistance, to the air, and to jolts where its contact jumps.
- **A roller that turns back** is chocked where it next stops. One that drops falls straight down,
  and wins no rosette, whatever it had scored.
- **The first trestle's height is fixed,** since every climb is measured from it.

## The rules, and what's proved

A run is worked out a centimeter at a time, with heights and energies in whole micrometers. These
are proved for every roller and every setting of the rails, at each of those steps.

- **Its height and rolling radius come from where it touches.** There's a point of the rails on
  its underside, to within a micrometer, and its rolling radius is its profile's at that point's
  gap. No other point cuts into it. The rails are looked at once a centimeter. (`seat.stet`)
- **A wider gap never meets a fatter part of it.** (`roller.stet`)
- **Its total energy never rises,** so its center never gets above where it was let go.
  (`run.stet`) The speed and spin that are worked out from that energy add up to it again, for
  any motion up to that of a 10 m fall, and any radius of gyration from 10 cm to 1 m. That the
  five rollers are in that range is tested. (`instant.stet`)
- **It drops through just where the gap under its axle exceeds its width.** It can't jump such a
  place, and once it's through, it only goes down, until it's in the brook. (`seat.stet`,
  `run.stet`)
- **Each post scores at most once, and only in order.** It scores the first time that it's met
  after its turn has come, and is never met from rails below its ribbon. (`posts.stet`)
- **No rosette is earned unless every post scored and the roller stayed dry,** and awarding one
  takes no other away. (`trial.stet`, `notebook.stet`)

## What's only tested

- That the roller moves as it should. Its acceleration, its inertia and what a jolt costs are
  compared with textbook answers. Rolling without slipping is tried on generated rails.
- The exact shape of each profile, that the rails are straight between trestles, and that looking
  at them every millimeter would change the roller's height by less than one.
- A post's demand for spin or speed, the limits for Brisk and Lofty, and that all 24 rosettes can
  be won.
- All that's shown, including the roller's place between two steps. Page tests read back the
  gauges, posts and verdicts, the two drawings, and the canvas's pixels for the path, the roller
  and the rails. They also try interrupted drags, two fingers, two tabs, damaged links and saves,
  and a phone's screen.

Which noises a run makes is tested, but nothing checks how they sound.

## The code

It's all in site/src.

- rules/ has the physics, the scoring and the lanes, with no vars or views.
- scene/ paints the canvas, through one camera that takes both views.
- bench/ has the two drawings with handles, and panel/ has the goals and the rollers.
- workshop.stet holds the layout, show.stet plays the run back, and saved.stet keeps the notebook.

The page uses Stet's look, icons, tabs, dialog, toasts, tooltips, shortcuts and undo. It leaves
extra/gestures, which pans and zooms a whole picture, and widgets/range_slider, whose two thumbs are
independent, since a handle here moves one point of a drawing. The posts are a short list in a fixed
order, so they aren't an extra/data_table.
