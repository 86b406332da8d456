// A run on a lane, and what it earns.
import ./lanes { Layout, Plan }
import ./posts
import ./run { Run, time_never_runs_back }
import ./units { microns_per_cm }

pub type Rosette = uphill | brisk | lofty

pub type Trial { pub readonly plan: Plan, pub readonly run: Run, pub readonly scores: List<Int> }
  claim @scores == posts.scores(@plan.posts, @run)

pub fn Trial.new(plan: Plan, layout: Layout) -> Trial {
  claim result.plan == plan
  claim result.run.course.roller == layout.roller
  claim result.run.course.rails == plan.admit(layout).rails

  admitted = plan.admit(layout)
  run = Run(admitted.rails, admitted.roller)
  Trial { plan, scores: posts.scores(plan.posts, run), run }
}

// When the post scored, if it did.
pub fn Trial.seconds_at(self, post: Int) -> F64? {
  claim (result is not none) == (0 <= post < @scores.size)
  claim if result is some(seconds) { seconds == @run.instants[@scores[post]].seconds }

  @run.instants[try @scores.get(post)].seconds
}

// How many posts had scored by this time.
pub fn Trial.score_by(self, seconds: F64) -> Size {
  @scores.count(at => @run.instants[at].seconds <= seconds)
}

// The posts that are shown as scored are the first few, and are just those whose time has come.
pub proof fn posts_light_in_order(trial: Trial, seconds: F64, post: Size) {
  claim (post < trial.score_by(seconds))
    == (trial.seconds_at(post) is some(scored) and scored <= seconds)

  counts_the_first_few(trial.run, trial.scores, seconds)
}

// As a run is shown, the count never falls, and never passes the number of posts.
pub proof fn the_count_only_grows(trial: Trial, earlier: F64, later: F64) {
  require earlier <= later
  claim trial.score_by(earlier) <= trial.score_by(later) <= trial.plan.posts.size
}

proof fn counts_the_first_few(run: Run, scores: [Int], seconds: F64) {
  require every at in scores { 0 <= at < run.instants.size }
  require every i in 1..scores.size { scores[i - 1] < scores[i] }

  spec count = scores.count(at => run.instants[at].seconds <= seconds)
  claim every i, scored in scores { (i < count) == (run.instants[scored].seconds <= seconds) }

  last = scores.size - 1
  if last >= 0 { counts_the_first_few(run, scores[..last], seconds) }
  if last >= 1 { time_never_runs_back(run, scores[last - 1], scores[last]) }
}

pub fn Trial.earns(self, rosette: Rosette) -> Bool {
  claim result == @deserves(rosette)
  claim if result {
    @scores.size == @plan.posts.size and @run.ending() != :dropped
  }

  if @scores.size < @plan.posts.size or @run.ending() == :dropped { return false }
  match rosette {
    :uphill => true
    :brisk => @score_by(F64(@plan.brisk_seconds)) == @scores.size
    :lofty => @run.climb(@run.summit()) >= @plan.lofty_cm * microns_per_cm
  }
}

// The terms of each rosette, as the player is told them.
pub spec fn Trial.deserves(self, rosette: Rosette) -> Bool {
  rails = @run.course.rails
  is_dry = every now in @run.instants { now.seat is not none }
  meets_terms = match rosette {
    :uphill => true
    :brisk => every at in @scores { @run.instants[at].seconds <= F64(@plan.brisk_seconds) }
    :lofty => any now in @run.instants {
      rails.height_at(now.mark) - rails.height_at(0) >= @plan.lofty_cm * 10_000
    }
  }

  @scores.size == @plan.posts.size and is_dry and meets_terms
}
