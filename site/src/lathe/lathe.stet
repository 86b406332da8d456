// The lathe, where a roller of your own is shaped. The drawing's unit is a centimeter, and its
// origin is the roller's center.
import icons { Icon }
import widgets/menus
import ../handles/controls { Board, Slider, Stepper, far }
import ../handles/drag { Pull }
import ../rules/roller { Roller, stock }
import ../rules/shape {
  Limit, Setting, Shape, fattest_waist, most_liters, narrowest, thinnest_tip, thinnest_waist,
  widest,
}
import ../saved
import ../svg { points }
import ../workshop

const left = -145.0
const top = -86.0
const across = 290.0
const down = 184.0

// The width is measured off on a line below the roller, where no other handle can be in the way.
const ruler = 85.0

pub var is_away = false

pub fn bring_out() {
  @is_away = false
  Window.scroll_into_view("lathe")
}

pub view Lathe(shape: Shape) {
  var selected = Setting.waist

  // The limit that last stopped a handle, which is told for as long as the shape stays as it was.
  var stop: (Limit, Roller)? = none

  fn tell(limit: Limit?) { @stop = limit.map(met => (met, workshop.layout.roller)) }

  fn nudge(setting: Setting, cm: Int) { tell(controls.nudge(:lathe(setting), cm)) }

  // The handle moves as far as the pointer has. The width's takes both tips with it.
  fn follow(pull: Pull) {
    :lathe(setting) = pull.handle else return
    cm = if setting == :width { 2.0 * pull.right } else { -pull.down }
    tell(drag.move_to(pull.setting + cm.round().to_int_clamped(-far, far)))
  }

  // A handle that's still held would never hear that it was let go.
  fn put_away() {
    if drag.dragged is some(:lathe(_)) { drag.finish() }
    @is_away = true
    Window.focus("your-own")
  }

  <section id="lathe" class="bench lathe" aria-label="The lathe">
    <header>
      <h2>"The lathe"</h2>
      <Stepper
        title={@selected.title}
        less="Smaller"
        more="Larger"
        on.step={nudge(@selected, value)}
      />
      <button class="small" on.click={put_away()}>"Put away"</button>
    </header>
    <Board size={(across, down)} on.pull={follow(value)}>
      <Drawing shape={shape} selected={@selected}/>
      for setting in Setting.all {
        <SizeSlider
          shape={shape}
          setting={setting}
          on.select={@selected = setting}
          on.step={nudge(setting, value)}
        />
      }
    </Board>
    <div class="wood">
      <p>"Wood: " <b>{shape.liters().with_commas()}</b> " of {most_liters.with_commas()} liters"</p>
      <p class="stop" role="status">
        if @stop is some((limit, roller)) and roller == :own(shape) { {explanation(limit)} }
      </p>
      <StartFrom/>
    </div>
    <div class="sizes" role="group" aria-label="Sizes in centimeters">
      for setting in Setting.all {
        <button class="plain" aria-pressed={setting == @selected} on.click={@selected = setting}>
          <small>{short_title(setting)}</small> <b>"{shape.size(setting)}"</b>
        </button>
      }
    </div>
  </section>
}

table explanation(limit: Limit) -> Text {
  :narrow     => "It can't be narrower than {narrowest} cm."
  :wide       => "It can't be wider than {widest} cm."
  :thin_waist => "The waist can't be under {thinnest_waist} cm."
  :fat_waist  => "The waist can't be over {fattest_waist} cm."
  :thin_tip   => "The tip can't be under {thinnest_tip} cm."
  :bulge      => "It can't be fatter further out."
  :wood       => "The wood has run out."
}

table short_title(setting: Setting) -> Str {
  :quarter        => "¼ out"
  :half           => "½ out"
  :three_quarters => "¾ out"
  else            => setting.title
}

fn handle_place(shape: Shape, setting: Setting) -> (F64, F64) {
  quarters = setting.quarters_out else return (F64(shape.width) / 2.0, ruler)
  (F64(shape.width * quarters) / 8.0, -F64(shape.size(setting)))
}

// The least or the most that a setting can be, while the others stay as they are.
fn reach(shape: Shape, setting: Setting, toward: Int) -> Int {
  var tried = shape
  _ = tried.turn(setting, toward)
  tried.size(setting)
}

view Drawing(shape: Shape, selected: Setting) {
  live half = F64(shape.width) / 2.0

  <svg viewBox="{left} {top} {across} {down}" aria-hidden="true">
    <polygon points={points(Roller.own(shape).outline())}/>
    <line class="axle" x1={left} x2={left + across}/>
    for side in [-1, 1] {
      <path
        class="chuck"
        d="M {F64(side) * @half} 0 l {side * 7} -4 h {side * 6} v 8 h {side * -6} Z"
      />
      <line class="rule" x1={F64(side) * @half} x2={F64(side) * @half} y2={ruler}/>
    }
    for setting in Setting.all {
      (x, y) = handle_place(shape, setting)
      <path
        class="measure"
        class.selected={setting == selected}
        d="M {x} {y} {if setting == :width { "H {-x}" } else { "V 0" }}"
      />
    }
  </svg>
}

view SizeSlider(shape: Shape, setting: Setting, on.select, on.step: Int) {
  live place = handle_place(shape, setting)

  // On a narrow roller the handles are close, and none may reach over its neighbor.
  live room = if setting == :width { 100.0 } else { F64(shape.width) / 8.0 / across * 100.0 }

  <Slider
    handle={:lathe(setting)}
    aria-label={setting.title}
    aria-orientation={if setting == :width { "horizontal" } else { "vertical" }}
    aria-valuemin={reach(shape, setting, -far)}
    aria-valuemax={reach(shape, setting, far)}
    style.left="{(@place.0 - left) / across * 100.0}%"
    style.top="{(@place.1 - top) / down * 100.0}%"
    style.max-width="{@room}%"
    on.select={on.select()}
    on.step={on.step(value)}
  />
}

view StartFrom() {
  <menus.Menu class="small">
    view label() { "Start from" <Icon name={icons.chevron_down}/> }
    for roller in stock key roller.title() {
      <menus.MenuItem on.click={workshop.choose_roller(:own(roller.copy_shape()))}>
        {roller.title()}
      </menus.MenuItem>
    }
    for (lane, shape) in saved.notebook.own_elsewhere(workshop.lane) key lane {
      <menus.MenuItem on.click={workshop.choose_roller(:own(shape))}>
        "Yours from {lane.title}"
      </menus.MenuItem>
    }
  </menus.Menu>
}
