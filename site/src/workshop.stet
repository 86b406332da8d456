// The lane that's open, and how its rails are set.
import ./rules/lanes { Lane }
import ./rules/trial { Trial }

pub var lane = Lane.orchard
pub var layout = Lane.orchard.plan().start

pub live plan = @lane.plan()
pub live trial = Trial(@plan, @layout)
