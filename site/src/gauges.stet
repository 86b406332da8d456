// The figures that go with the side view.
import ./rules/readings
import ./show
import ./workshop

pub view Gauges() {
  live run = workshop.trial.run
  live now = show.pose.now
  live radius = @now.seat.map(seat => readings.length_text(seat.radius)) else "none"

  <div class="gauges" class.shown={show.reel.viewpoint == :side}>
    <dl>
      <div><dt>"Rails"</dt><dd>{readings.climb_text(@run, @now)}</dd></div>
      <div class="true"><dt>"Center"</dt><dd>{readings.rise_text(-@run.descent(@now))}</dd></div>
      <div><dt>"Rolling radius"</dt><dd>{@radius}</dd></div>
      <div><dt>"Speed"</dt><dd>{readings.speed_text(@now)}</dd></div>
      <div><dt>"Spin"</dt><dd>{readings.spin_text(@run, @now)}</dd></div>
    </dl>
    <EnergyBar budget={readings.budget(@run, @now)}/>
  </div>
}

view EnergyBar(budget: readings.Budget) {
  <div class="energy">
    <div class="bar" aria-hidden="true">
      <span class="height" style.width="{budget.height * 100.0}%"></span>
      <span class="travel" style.width="{budget.travel * 100.0}%"></span>
      <span class="spin" style.width="{budget.spin * 100.0}%"></span>
    </div>
    <ul aria-label="Energy">
      <li class="height">"Height {percent(budget.height)}"</li>
      <li class="travel">"Travel {percent(budget.travel)}"</li>
      <li class="spin">"Spin {percent(budget.spin)}"</li>
      <li class="lost">"Lost {percent(budget.lost)}"</li>
    </ul>
  </div>
}

fn percent(part: F64) -> Text { "{(part * 100.0).round()}%" }

pub view Legend() {
  <ul class="legend">
    <li class="path">"True path of the center"</li>
    <li class="level">"Height it was let go at"</li>
  </ul>
}
