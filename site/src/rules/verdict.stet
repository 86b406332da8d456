// What's said about a run once it's over: how it went, and what to try next.
import ./instant { Instant }
import ./posts { Demand, Post }
import ./readings { climb_text, length_text, rise_text }
import ./run { Run }
import ./shape { widest }
import ./trial { Trial }

pub data Verdict { title: Text, detail: Text }

pub fn verdict(trial: Trial) -> Verdict {
  if trial.earns(:uphill) { return success(trial) }
  match trial.run.ending() {
    :dropped => dropped(trial)
    :stuck => stuck(trial)
    :arrived | :fell_short => missed(trial, trial.scores.size)
  }
}

pub fn demand_text(demand: Demand) -> Text {
  match demand {
    :nothing => ""
    :spin(least) | :speed(least) => "{least} {unit(demand)}"
  }
}

fn success(trial: Trial) -> Verdict {
  summit = trial.run.summit()
  rails = climb_text(trial.run, summit)
  center = rise_text(-trial.run.descent(summit))
  Verdict {
    title: "The farmer is baffled",
    detail: "The rails went {rails}. The center went {center}.",
  }
}

fn dropped(trial: Trial) -> Verdict {
  width = trial.run.course.roller.width()
  advice = if width < widest {
    "Pinch the rails, or take a wider roller."
  } else {
    "Pinch the rails."
  }

  Verdict {
    title: "Into the brook",
    detail: "At {place(trial.run.last())} the gap is more than the roller's {width} cm. {advice}",
  }
}

fn stuck(trial: Trial) -> Verdict {
  advice = if trial.run.course.roller == :log {
    "A log can't sink between the rails, so take another roller."
  } else if sits_on_a_flat(trial.run) {
    "It sits on a flat stretch of its outline, and can't sink there. Taper that stretch on the lathe."
  } else {
    "Spread the second trestle, or lower it."
  }

  Verdict {
    title: "It won't budge",
    detail: "It only starts if its center can go downhill. {advice}",
  }
}

// It touches the rails ahead of its axle if they climb, so the first trestle's gap wouldn't do.
fn sits_on_a_flat(run: Run) -> Bool {
  seat = run.first().seat else return false
  run.course.roller.is_flat_at(run.course.rails.gap_at(seat.contact))
}

fn missed(trial: Trial, index: Int) -> Verdict {
  Verdict { title: "Post {index + 1} didn't score", detail: reason(trial, trial.plan.posts[index]) }
}

// Says why this post didn't score, though it was its turn.
fn reason(trial: Trial, post: Post) -> Text {
  run = trial.run
  if run.furthest().mark < post.mark {
    return "The roller ran out of energy at {place(run.furthest())}. Spread the rails there, or lower them."
  }

  turn = trial.scores.last() else 0
  pass = run.instants[turn..].first_where(now => post.is_passed(now))
    else return "The roller passed it before its turn, and never came back to it."
  shortfall = post.shortfall(run.course)
  if shortfall > 0 {
    return "The rails were {length_text(shortfall)} below its ribbon. Raise them."
  }

  reading = post.demand.reading(run.course, pass)
  "It needs {demand_text(post.demand)}, and the roller had {reading} {unit(post.demand)}."
}

fn unit(demand: Demand) -> Str {
  if demand is :spin(_) { "rpm" } else { "cm/s" }
}

fn place(now: Instant) -> Text { "{(F64(now.mark) / 100.0).to_fixed(2)} m" }
