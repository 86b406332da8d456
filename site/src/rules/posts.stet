// The marker posts, and when each one scores.
import math { tau }
import ./instant { Instant, turns_a_minute }
import ./laws { places }
import ./motion { Course }
import ./rails { Height }
import ./run { Run }
import ./units { Mark, microns_per_cm }

// What a post asks for besides height. Spin is in turns a minute, and speed is in cm a second.
pub type Demand = nothing | spin(Int) | speed(Int)

// The roller has to pass on rails that are at least as high as the post's ribbon.
pub data Post { mark: Mark, ribbon: Height, demand: Demand = :nothing }

pub fn Post.is_met(self, course: Course, now: Instant) -> Bool {
  spec is_high_enough = course.rails.height_at(now.mark) >= @ribbon * microns_per_cm
  spec is_there = now.mark == @mark and now.seat is not none and is_high_enough
  claim match @demand {
    :nothing => result == is_there
    :spin(least) | :speed(least) => result == (is_there and @demand.reading(course, now) >= least)
  }

  @is_passed(now) and @shortfall(course) == 0 and @demand.is_met(course, now)
}

pub fn Post.is_passed(self, now: Instant) -> Bool { now.mark == @mark and now.seat is not none }

// How many micrometers too low the rails are.
pub fn Post.shortfall(self, course: Course) -> Int {
  max(@ribbon * microns_per_cm - course.rails.height_at(@mark), 0)
}

fn Demand.is_met(self, course: Course, now: Instant) -> Bool {
  match self {
    :nothing => true
    :spin(least) | :speed(least) => @reading(course, now) >= least
  }
}

// The figure that the demand is about, in its own units, rounded down.
pub fn Demand.reading(self, course: Course, now: Instant) -> Int {
  spec exact = if self is :spin(_) {
    now.spin(course.gyration) * 60.0 / tau
  } else {
    now.speed() * 100.0
  }

  claim if places(course, now) { F64(result) <= exact < F64(result) + 1.000001 }

  prove if places(course, now) {
    0.0 <= now.speed() <= 8.0 and 0.0 <= now.spin(course.gyration) <= 80.0
  }

  figure = if self is :spin(_) {
    turns_a_minute(now.spin(course.gyration))
  } else {
    now.speed() * 100.0
  }

  figure.floor().to_int_clamped()
}

// Item i is the number of the instant at which post i scored. So a post has at most one score, and
// it can't have one unless all those before it have.
pub fn scores(posts: [Post], run: Run) -> List<Int> {
  claim result.size <= posts.size
  claim every i, at in result {
    0 <= at < run.instants.size and posts[i].is_met(run.course, run.instants[at])
  }

  // They score in order.
  claim every i in 1..result.size { result[i - 1] < result[i] }

  // Once its turn has come, no post is passed over.
  claim every i, post in posts {
    every at, now in run.instants {
      if is_waiting(result, i, at) { not post.is_met(run.course, now) }
    }
  }

  var scored = List<Int>()
  for at, now in run.instants {
    next = posts.get(scored.size) else break
    if next.is_met(run.course, now) { scored.push(at) }
  }

  scored
}

// At this instant, it's this post's turn and it hasn't scored.
spec fn is_waiting(scored: [Int], post: Int, at: Int) -> Bool {
  0 <= post <= scored.size
    and (post == 0 or scored[post - 1] < at)
    and (post == scored.size or at < scored[post])
}
