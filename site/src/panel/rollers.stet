// The choice of roller, and a drawing from the end of the lane of how it sits on the rails.
import icons { Icon }
import ../lathe/lathe
import ../rules/rails { trestle_spacing }
import ../rules/roller { Roller, stock }
import ../rules/seat { seat_at }
import ../rules/units { centimeters }
import ../show
import ../svg { points }
import ../workshop

table character(roller: Roller) -> Str {
  :cone    => "It sinks steadily as the rails spread."
  :lemon   => "It stays fat for longer, then falls away."
  :top     => "It has the most height to give, but it's narrow."
  :spindle => "It's slim, but it spans the widest gaps."
  :log     => "It never sinks, so it only rolls downhill."
  :own(_)  => "It sinks where it tapers, and not where it's flat."
}

pub view Rollers() {
  live chosen = workshop.layout.roller

  <section class="rollers">
    <h3>{@chosen.title()} <small>"{@chosen.width()} cm wide"</small></h3>
    <div class="choices" role="group" aria-label="Roller">
      for roller in stock key roller.title() { <Choice roller={roller}/> }
      <Choice roller={:own(workshop.layout.own_or_copy())}/>
    </div>
    <p>{character(@chosen)}</p>
    <EndView/>
  </section>
}

view Choice(roller: Roller) {
  <button
    id={if roller is :own(_) { "your-own" } else { none }}
    class="plain"
    aria-label={roller.title()}
    data-tip={roller.title()}
    aria-pressed={roller == workshop.layout.roller}
    on.click={
      if roller != workshop.layout.roller { workshop.choose_roller(roller) }
      if roller is :own(_) { lathe.bring_out() }
    }
  >
    <svg viewBox="-135 -80 270 160" aria-hidden="true">
      <polygon points={points(roller.outline())}/>
    </svg>
    if roller is :own(_) { <span class="pencil"><Icon name={icons.pencil}/></span> }
  </button>
}

// This follows the roller during a run, and otherwise shows it at the selected trestle.
view EndView() {
  live layout = workshop.layout
  live is_following = show.reel.is_under_way()
  live mark = if @is_following { show.pose.now.mark } else { workshop.selected * trestle_spacing }
  live seat = seat_at(@layout.rails, @layout.roller, @mark)
  live half_gap = centimeters(@layout.rails.gap_at(@seat?.contact else @mark)) / 2.0
  live radius = @seat.map(seat => centimeters(seat.radius)) else -14.0
  live place = if @is_following {
    "At {(F64(@mark) / 100.0).to_fixed(1)} m"
  } else {
    "At trestle {workshop.selected + 1}"
  }

  <figure class="end-view">
    <svg viewBox="-150 -80 300 166" aria-hidden="true">
      <polygon points={points(@layout.roller.outline())}/>
      <line
        class="axle"
        x1={F64(-@layout.roller.width()) / 2.0}
        x2={F64(@layout.roller.width()) / 2.0}
      />
      for side in [-1, 1] {
        x = F64(side) * @half_gap
        <path class="post" d="M {x} {@radius} h {side * 8} V 86 H {x} Z"/>
        if @seat is not none { <line class="radius" x1={x} x2={x} y2={@radius}/> }
      }
    </svg>
    <figcaption>
      "{@place}, it "
      if @seat is none {
        <b>"drops through"</b>
      } else {
        "rolls on a radius of " <b>"{@radius.to_fixed(1)} cm"</b>
      }
    </figcaption>
  </figure>
}
