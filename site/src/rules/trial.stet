// A run on a lane, and what it earns.
import ./lanes { Layout, Plan }
import ./posts
import ./run { Run }
import ./units { microns_per_cm }

pub type Rosette = uphill | brisk | lofty

pub type Trial { pub readonly plan: Plan, pub readonly run: Run, pub readonly scores: List<Int> }
  claim @scores == posts.scores(@plan.posts, @run)

pub fn Trial.new(plan: Plan, layout: Layout) -> Trial {
  claim result.plan == plan
  claim result.run.course.roller == layout.roller
  claim result.run.course.rails == plan.admit(layout).rails

  admitted = plan.admit(layout)
  run = Run(admitted.rails, admitted.roller)
  Trial { plan, scores: posts.scores(plan.posts, run), run }
}

// When the post scored, if it did.
pub fn Trial.seconds_at(self, post: Int) -> F64? { @run.instants[try @scores.get(post)].seconds }

// How many posts had scored by this time.
pub fn Trial.score_by(self, seconds: F64) -> Size {
  @scores.count(at => @run.instants[at].seconds <= seconds)
}

pub fn Trial.earns(self, rosette: Rosette) -> Bool {
  claim result == @deserves(rosette)
  claim if result {
    @scores.size == @plan.posts.size and @run.ending() != :dropped
  }

  if @scores.size < @plan.posts.size or @run.ending() == :dropped { return false }
  match rosette {
    :uphill => true
    :brisk => @score_by(F64(@plan.brisk_seconds)) == @scores.size
    :lofty => @run.climb(@run.summit()) >= @plan.lofty_cm * microns_per_cm
  }
}

// The terms of each rosette, as the player is told them.
pub spec fn Trial.deserves(self, rosette: Rosette) -> Bool {
  rails = @run.course.rails
  is_dry = every now in @run.instants { now.seat is not none }
  meets_terms = match rosette {
    :uphill => true
    :brisk => every at in @scores { @run.instants[at].seconds <= F64(@plan.brisk_seconds) }
    :lofty => any now in @run.instants {
      rails.height_at(now.mark) - rails.height_at(0) >= @plan.lofty_cm * 10_000
    }
  }

  @scores.size == @plan.posts.size and is_dry and meets_terms
}
