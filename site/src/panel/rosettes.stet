// The three rosettes that each lane offers.
import icons { Icon }
import ../rules/lanes { Lane, Plan }
import ../rules/trial { Rosette }
import ../saved
import ../workshop

fn terms(rosette: Rosette, plan: Plan) -> (Text, Text) {
  match rosette {
    :uphill => ("Uphill", "Every post, and no splash")
    :brisk => ("Brisk", "…within {plan.brisk_seconds} seconds")
    :lofty => ("Lofty", "…and climb {plan.lofty_cm} cm")
  }
}

pub view Rosettes() {
  <section class="rosettes">
    <h3>
      "Rosettes"
      <small>"{saved.notebook.total()} of {Lane.all.size * Rosette.all.size} in all"</small>
    </h3>
    <ul>
      for rosette in Rosette.all {
        (title, task) = terms(rosette, workshop.plan)
        is_won = saved.notebook.has_won(workshop.lane, rosette)
        <li class.won={is_won}>
          <Icon name={icons.award}/>
          <b>{title}</b>
          <span>{task}</span>
          if is_won { <span class="sr-only">"Won"</span> }
        </li>
      }
    </ul>
  </section>
}

// A dot for each rosette, for the lane's tab.
pub view Pips(lane: Lane) {
  <span class="pips" role="img" aria-label={saved.notebook.count_on(lane).with_noun("rosette")}>
    for rosette in Rosette.all { <i class.won={saved.notebook.has_won(lane, rosette)}></i> }
  </span>
}
