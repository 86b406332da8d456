// What's kept between visits: each lane's rails and rosettes.
import json { Json }
import ./lanes { Lane, Layout }
import ./shape { Shape }
import ./trial { Rosette, Trial }

// `aside` has the layouts that were set aside for a link's, with the next to come back first.
pub data Entry { layout: Layout? = none, rosettes: List<Rosette> = [], aside: List<Layout> = [] }

// This is the name that players' saves have for it.
pub Entry is Json { aside as "spares" }

pub data Notebook {
  open: Lane = :orchard,
  entries: Map<Lane, Entry> = Map(),
  is_muted: Bool = false,
}

pub Notebook is Json

// Saved rails may have been edited by hand, so they go through the lane's rules again.
pub fn Notebook.layout(self, lane: Lane) -> Layout {
  claim result == lane.plan().admit(result)

  plan = lane.plan()
  plan.admit(@entries.get(lane)?.layout else plan.start)
}

// The player's own rollers on the other lanes, whether or not they're in use there.
pub fn Notebook.own_elsewhere(self, lane: Lane) -> List<(Lane, Shape)> {
  Lane.all.filter(other => other != lane).filter_map(other => (other, try @layout(other).own()))
}

pub fn Notebook.keep(edit self, lane: Lane, layout: Layout) {
  claim @layout(lane) == lane.plan().admit(layout)
  claim every other: Lane { other == lane or @layout(other) == old @layout(other) }
  claim every other: Lane {
    every kind: Rosette { @has_won(other, kind) == old @has_won(other, kind) }
  }

  claim every other: Lane { @all_aside(other) == old @all_aside(other) }

  @entries.get_or_insert(lane, Entry {}).layout = layout
}

// Whether the lane has this layout, in use or set aside.
spec fn Notebook.holds(self, lane: Lane, layout: Layout) -> Bool {
  lane.plan().admit(layout) == @layout(lane) or @all_aside(lane).has(layout)
}

fn Notebook.all_aside(self, lane: Lane) -> List<Layout> { @entries.get(lane)?.aside else [] }

// The layouts that are set aside, but for the one that's in use.
pub fn Notebook.aside(self, lane: Lane) -> List<Layout> {
  in_use = @layout(lane)
  @all_aside(lane).filter(layout => layout != in_use)
}

// Sets aside a copy of the layout that's in use.
pub fn Notebook.set_aside(edit self, lane: Lane) {
  claim @all_aside(lane).has(old @layout(lane))
  claim has_lost_nothing(old self, self)

  aside = [@layout(lane)] + @aside(lane)
  @entries.get_or_insert(lane, Entry {}).aside = aside
}

// Takes up the next layout that's set aside, and puts the one in use at the back of the line.
pub fn Notebook.swap(edit self, lane: Lane) {
  claim if old @aside(lane).first() is some(next) { @layout(lane) == lane.plan().admit(next) }
  claim has_lost_nothing(old self, self)

  line = @aside(lane)
  next = line.first() else return
  aside = line[1..] + [@layout(lane)]
  edit entry = @entries.get_or_insert(lane, Entry {})
  (entry.layout, entry.aside) = (next, aside)
}

spec fn has_lost_nothing(before: Notebook, after: Notebook) -> Bool {
  every lane: Lane {
    (every kind: Rosette { after.has_won(lane, kind) == before.has_won(lane, kind) })
      and after.holds(lane, before.layout(lane))
      and every layout in before.all_aside(lane) { after.holds(lane, layout) }
  }
}

pub fn Notebook.has_won(self, lane: Lane, rosette: Rosette) -> Bool {
  (@entries.get(lane) else return false).rosettes.has(rosette)
}

// Whether the trial earns a rosette that this lane hasn't got yet.
pub fn Notebook.is_owed(self, lane: Lane, trial: Trial) -> Bool {
  claim result == any kind: Rosette { trial.earns(kind) and not @has_won(lane, kind) }

  Rosette.all.any(rosette => trial.earns(rosette) and not @has_won(lane, rosette))
}

// The lane gets every rosette that the trial earns, and nothing else changes.
pub fn Notebook.award(edit self, lane: Lane, trial: Trial) {
  require trial.plan == lane.plan()
  claim every other: Lane {
    every kind: Rosette {
      @has_won(other, kind) == (old @has_won(other, kind) or (other == lane and trial.earns(kind)))
    }
  }

  claim every other: Lane { @layout(other) == old @layout(other) }
  claim every other: Lane { @all_aside(other) == old @all_aside(other) }

  for at, rosette in Rosette.all {
    invariant every other: Lane {
      every kind: Rosette {
        @has_won(other, kind)
          == (old @has_won(other, kind) or (other == lane and Int(kind) < at and trial.earns(kind)))
      }
    }

    if trial.earns(rosette) { @pin(lane, rosette) }
  }
}

fn Notebook.pin(edit self, lane: Lane, rosette: Rosette) {
  claim every other: Lane {
    every kind: Rosette {
      @has_won(other, kind) == (old @has_won(other, kind) or (other == lane and kind == rosette))
    }
  }

  claim every other: Lane { @layout(other) == old @layout(other) }
  claim every other: Lane { @all_aside(other) == old @all_aside(other) }

  if not @has_won(lane, rosette) {
    @entries.get_or_insert(lane, Entry {}).rosettes.push(rosette)
  }
}

pub fn Notebook.count_on(self, lane: Lane) -> Int {
  Rosette.all.count(rosette => @has_won(lane, rosette))
}

pub fn Notebook.total(self) -> Int { Lane.all.sum(lane => @count_on(lane)) }
