// A drawing with a handle for each trestle, which can be dragged or moved by the arrow keys.
import ../handles/controls { Board, Slider, Stepper, far, nudge }
import ../handles/drag { Pull }
import ../rules/dials { Dial }
import ../rules/rails { TrestleIndex, trestle_count }
import ../workshop
import ./drawings { GapDrawing, HeightDrawing }
import ./sheet

pub view Bench(dial: Dial) {
  <section class="bench bench-{dial.name}" aria-label={heading(dial)}>
    <header>
      <h2>{heading(dial)}</h2>
      <TrestleStepper dial={dial}/>
    </header>
    <Board size={(sheet.width, sheet.height)} on.pull={follow(value)}>
      <svg viewBox="0 0 {sheet.width} {sheet.height}" aria-hidden="true">
        <rect
          class="column"
          x={sheet.trestle_x(workshop.selected) - 20.0}
          y="0"
          width="40"
          height={sheet.height}
        />
        if dial == :height { <HeightDrawing/> } else { <GapDrawing/> }
        <Settings dial={dial}/>
      </svg>
      for index in 0..trestle_count {
        <TrestleSlider dial={dial} index={index}/>
      }
    </Board>
  </section>
}

table heading(dial: Dial) -> Str {
  :height => "Raise and lower"
  :gap    => "Spread and pinch"
}

// The handle moves as far as the pointer has. A gap is its distance from the middle, on either
// side.
fn follow(pull: Pull) {
  :trestle(dial, _) = pull.handle else return
  side = 1.0.copysign(pull.board_y - sheet.middle)
  cm = match dial {
    :height => F64(pull.setting) - pull.down / sheet.units_per_height
    :gap => (F64(pull.setting) + side * pull.down / sheet.units_per_gap).abs()
  }

  _ = drag.move_to(cm.round().to_int_clamped(-far, far))
}

view Settings(dial: Dial) {
  <rect
    class="footing"
    x="0"
    y={2.0 * sheet.middle}
    width={sheet.width}
    height={sheet.height - 2.0 * sheet.middle}
  />
  <text class="scale" x="25" y={sheet.height - 6.0}>"cm"</text>
  for index in 0..trestle_count {
    <text
      class="setting"
      class.selected={index == workshop.selected}
      x={sheet.trestle_x(index)}
      y={sheet.height - 6.0}
    >
      "{dial.setting(workshop.layout, index)}"
    </text>
  }
}

view TrestleSlider(dial: Dial, index: TrestleIndex) {
  live setting = dial.setting(workshop.layout, index)
  live is_fixed = dial.is_fixed(workshop.plan, index)
  live left = sheet.trestle_x(index) / sheet.width * 100.0
  live y = if dial == :height {
    sheet.height_y(F64(@setting))
  } else {
    sheet.gap_y(F64(@setting), -1.0)
  }

  <Slider
    handle={:trestle(dial, index)}
    class.fixed={@is_fixed}
    aria-label="{dial.title} at trestle {index + 1}"
    aria-orientation="vertical"
    aria-valuemin={dial.least}
    aria-valuemax={dial.most}
    aria-readonly={@is_fixed}
    style.left="{@left}%"
    style.top="{@y / sheet.height * 100.0}%"
    on.select={workshop.select(index)}
    on.step={_ = nudge(:trestle(dial, index), value)}
  >
    // The near rail's handle is part of the far one's, and hangs one gap below it.
    if dial == :gap {
      <div class="twin" style.top="{2.0 * (sheet.middle - @y) / sheet.width * 100.0}cqw"></div>
    }
  </Slider>
}

view TrestleStepper(dial: Dial) {
  live index = workshop.selected
  live setting = dial.setting(workshop.layout, @index)
  live is_fixed = dial.is_fixed(workshop.plan, @index)

  <Stepper
    title="Trestle {@index + 1}{if @is_fixed { " is fixed" } else { "" }}"
    less={if dial == :height { "Lower" } else { "Pinch" }}
    more={if dial == :height { "Raise" } else { "Spread" }}
    can_go_down={not @is_fixed and @setting != dial.least}
    can_go_up={not @is_fixed and @setting != dial.most}
    on.step={_ = nudge(:trestle(dial, @index), value)}
  />
}
