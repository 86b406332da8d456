// What's kept between visits: each lane's rails and rosettes.
import json { Json }
import ./lanes { Lane, Layout }
import ./trial { Rosette, Trial }

pub data Entry { layout: Layout? = none, rosettes: List<Rosette> = [] }

pub data Notebook {
  open: Lane = :orchard,
  entries: Map<Lane, Entry> = Map(),
  is_muted: Bool = false,
}

pub Notebook is Json

// Saved rails may have been edited by hand, so they go through the lane's rules again.
pub fn Notebook.layout(self, lane: Lane) -> Layout {
  claim result == lane.plan().admit(result)

  plan = lane.plan()
  plan.admit(@entries.get(lane)?.layout else plan.start)
}

pub fn Notebook.keep(edit self, lane: Lane, layout: Layout) {
  claim @layout(lane) == lane.plan().admit(layout)
  claim every other: Lane { other == lane or @layout(other) == old @layout(other) }
  claim every other: Lane {
    every kind: Rosette { @has_won(other, kind) == old @has_won(other, kind) }
  }

  @entries.get_or_insert(lane, Entry {}).layout = layout
}

pub fn Notebook.has_won(self, lane: Lane, rosette: Rosette) -> Bool {
  (@entries.get(lane) else return false).rosettes.has(rosette)
}

// Whether the trial earns a rosette that this lane hasn't got yet.
pub fn Notebook.is_owed(self, lane: Lane, trial: Trial) -> Bool {
  claim result == any kind: Rosette { trial.earns(kind) and not @has_won(lane, kind) }

  Rosette.all.any(rosette => trial.earns(rosette) and not @has_won(lane, rosette))
}

// The lane gets every rosette that the trial earns, and nothing else changes.
pub fn Notebook.award(edit self, lane: Lane, trial: Trial) {
  require trial.plan == lane.plan()
  claim every other: Lane {
    every kind: Rosette {
      @has_won(other, kind) == (old @has_won(other, kind) or (other == lane and trial.earns(kind)))
    }
  }

  claim every other: Lane { @layout(other) == old @layout(other) }

  for at, rosette in Rosette.all {
    invariant every other: Lane {
      every kind: Rosette {
        @has_won(other, kind)
          == (old @has_won(other, kind) or (other == lane and Int(kind) < at and trial.earns(kind)))
      }
    }

    if trial.earns(rosette) { @pin(lane, rosette) }
  }
}

fn Notebook.pin(edit self, lane: Lane, rosette: Rosette) {
  claim every other: Lane {
    every kind: Rosette {
      @has_won(other, kind) == (old @has_won(other, kind) or (other == lane and kind == rosette))
    }
  }

  claim every other: Lane { @layout(other) == old @layout(other) }

  if not @has_won(lane, rosette) {
    @entries.get_or_insert(lane, Entry {}).rosettes.push(rosette)
  }
}

pub fn Notebook.count_on(self, lane: Lane) -> Int {
  Rosette.all.count(rosette => @has_won(lane, rosette))
}

pub fn Notebook.total(self) -> Int { Lane.all.sum(lane => @count_on(lane)) }
