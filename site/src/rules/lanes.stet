// The lanes, each of which is a puzzle.
import ./posts { Post }
import ./rails { Rails, TrestleIndex, trestle_count }
import ./roller { Roller }
import ./shape { Shape }

// All that the player chooses. A roller of their own is `shelved` while a stock one is in use.
pub data Layout { rails: Rails, roller: Roller = :cone, shelved: Shape? = none }

// The player's own roller, whether or not it's in use.
pub fn Layout.own(self) -> Shape? {
  if @roller is :own(shape) { shape } else { @shelved }
}

// What choosing "Your own" gives. That's a copy of the roller in use, if there's none yet.
pub fn Layout.own_or_copy(self) -> Shape {
  claim @own() is none or @own() == result

  @own() else @roller.copy_shape()
}

// Only another roller of your own takes the place of the one that you had.
pub fn Layout.with_roller(self, roller: Roller) -> Layout {
  claim result.rails == @rails and result.roller == roller
  claim if roller is :own(shape) { result.own() == shape } else { result.own() == @own() }

  Layout { ..self, roller, shelved: if roller is :own(_) { none } else { @own() } }
}

pub data Plan {
  brief: Text,
  posts: List<Post>,
  start: Layout,                        // This is how the lane is found.
  fixed_gaps: List<TrestleIndex> = [],  // These trestles are set in stone, and keep their gaps.
  brisk_seconds: Int,
  lofty_cm: Int,
}

pub table Lane | title: Str {
  orchard      | "Orchard Lane"
  tramway      | "The Old Tramway"
  gate         | "Kissing Gate"
  culvert      | "The Culvert"
  barn         | "Barn Door"
  mill         | "Mill Rise"
  postman      | "Postman's Round"
  beacon       | "Beacon Hill"
}

pub fn Lane.number(self) -> Int { Int(self) + 1 }
pub fn Lane.next(self) -> Lane? { Lane.all.get(Int(self) + 1) }

// The first trestle is the foot of the hill, which everything else is measured from.
pub fn is_height_fixed(index: TrestleIndex) -> Bool { index == 0 }

// Puts back whatever this lane doesn't let the player change.
pub fn Plan.admit(self, layout: Layout) -> Layout {
  claim result.roller == layout.roller and result.shelved == layout.shelved
  claim every i in 0..trestle_count {
    result.rails.trestles[i].height
        == (if i == 0 { @start } else { layout }).rails.trestles[i].height
      and result.rails.trestles[i].gap
        == (if @fixed_gaps.has(i) { @start } else { layout }).rails.trestles[i].gap
  }

  var admitted = layout
  for i in 0..trestle_count {
    if is_height_fixed(i) {
      admitted.rails.trestles[i].height = @start.rails.trestles[i].height
    }

    if @fixed_gaps.has(i) {
      admitted.rails.trestles[i].gap = @start.rails.trestles[i].gap
    }
  }

  admitted
}

// Rails that keep a lane's rules are left just as they were set.
pub proof fn admits_what_it_has_admitted(plan: Plan, layout: Layout) {
  claim plan.admit(plan.admit(layout)) == plan.admit(layout)
}

pub fn Lane.plan(self) -> Plan {
  match self {
    :orchard => orchard()
    :tramway => tramway()
    :gate => gate()
    :culvert => culvert()
    :barn => barn()
    :mill => mill()
    :postman => postman()
    :beacon => beacon()
  }
}

fn orchard() -> Plan {
  Plan {
    brief: "These rails are ready. Let the roller go, and watch it climb. Then see if you can make it climb higher, or faster.",
    posts: [
      Post { mark: 200, ribbon: 8 },
      Post { mark: 400, ribbon: 16 },
      Post { mark: 650, ribbon: 25 },
    ],
    start: Layout {
      rails: Rails([0, 4, 8, 12, 16, 20, 24, 28], [10, 36, 62, 88, 114, 140, 166, 192]),
    },
    brisk_seconds: 9,
    lofty_cm: 40,
  }
}

fn tramway() -> Plan {
  Plan {
    brief: "The rails are high enough, but they run side by side. Spread them, so that the roller sinks faster than they rise.",
    posts: [
      Post { mark: 200, ribbon: 12 },
      Post { mark: 400, ribbon: 24 },
      Post { mark: 650, ribbon: 38 },
    ],
    start: Layout { rails: Rails([0, 6, 12, 18, 24, 30, 36, 42], [40; 8]) },
    brisk_seconds: 10,
    lofty_cm: 46,
  }
}

fn gate() -> Plan {
  Plan {
    brief: "A stone gateway pinches the rails at the fifth trestle, and narrow rails lift the roller. Find it a way over the hump.",
    posts: [
      Post { mark: 200, ribbon: 14 },
      Post { mark: 550, ribbon: 22 },
      Post { mark: 700, ribbon: 36 },
    ],
    start: Layout {
      rails: Rails([0, 7, 14, 18, 22, 26, 31, 36], [10, 50, 85, 105, 30, 135, 155, 175]),
    },
    fixed_gaps: [4],
    brisk_seconds: 11,
    lofty_cm: 45,
  }
}

fn culvert() -> Plan {
  Plan {
    brief: "The culvert holds the rails 230 cm apart, and the double cone is only 200 wide. Another shape might get across.",
    posts: [
      Post { mark: 150, ribbon: 6 },
      Post { mark: 400, ribbon: 26 },
      Post { mark: 650, ribbon: 30 },
    ],
    start: Layout {
      rails: Rails([0, 4, 10, 18, 26, 28, 30, 32], [10, 50, 100, 160, 230, 190, 190, 190]),
    },
    fixed_gaps: [4],
    brisk_seconds: 12,
    lofty_cm: 34,
  }
}

fn barn() -> Plan {
  Plan {
    brief: "The rails leave the barn already 110 cm apart, so a cone starts half sunk. You need a shape that's still fat that far out.",
    posts: [
      Post { mark: 200, ribbon: 8 },
      Post { mark: 450, ribbon: 17 },
      Post { mark: 700, ribbon: 26 },
    ],
    start: Layout {
      rails: Rails([0, 4, 8, 12, 16, 20, 23, 26], [110, 140, 168, 192, 212, 228, 240, 250]),
    },
    fixed_gaps: [0],
    brisk_seconds: 17,
    lofty_cm: 28,
  }
}

fn mill() -> Plan {
  Plan {
    brief: "The miller wants spin at the first post, and speed at the second. Wide rails give spin. For speed, dip them and pinch them in again.",
    posts: [
      Post { mark: 300, ribbon: 10, demand: :spin(60) },
      Post { mark: 500, ribbon: 0, demand: :speed(140) },
      Post { mark: 700, ribbon: 32 },
    ],
    start: Layout {
      rails: Rails([0, 4, 8, 12, 16, 20, 26, 32], [10, 35, 60, 85, 110, 135, 160, 185]),
    },
    brisk_seconds: 9,
    lofty_cm: 42,
  }
}

fn postman() -> Plan {
  Plan {
    brief: "The posts are numbered out and home again. Make the roller lose heart near the top, so that it comes back for the last two.",
    posts: [
      Post { mark: 300, ribbon: 12 },
      Post { mark: 600, ribbon: 28 },
      Post { mark: 450, ribbon: 20 },
      Post { mark: 150, ribbon: 6 },
    ],
    start: Layout {
      rails: Rails([0, 5, 10, 15, 20, 25, 30, 35], [10, 42, 68, 92, 114, 134, 154, 174]),
    },
    brisk_seconds: 20,
    lofty_cm: 40,
  }
}

fn beacon() -> Plan {
  Plan {
    brief: "This is the steepest lane in the county. It takes the fattest roller, and nearly every centimeter that it has to give.",
    posts: [
      Post { mark: 150, ribbon: 12 },
      Post { mark: 300, ribbon: 26 },
      Post { mark: 500, ribbon: 44 },
      Post { mark: 700, ribbon: 54 },
    ],
    start: Layout {
      rails: Rails([0, 5, 10, 15, 20, 25, 30, 35], [10, 42, 68, 92, 114, 134, 154, 174]),
    },
    brisk_seconds: 14,
    lofty_cm: 58,
  }
}
