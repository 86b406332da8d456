// A drawing with a handle for each trestle, which can be dragged or moved by the arrow keys.
import icons { Icon }
import ../handles/controls { Board, nudge }
import ../handles/drag { Pull }
import ../rules/dials { Dial }
import ../rules/rails { TrestleIndex, trestle_count }
import ../workshop
import ./drawings { GapDrawing, HeightDrawing }
import ./sheet

pub view Bench(dial: Dial) {
  <section class="bench bench-{dial.name}" aria-label={heading(dial)}>
    <header>
      <h2>{heading(dial)}</h2>
      <Stepper dial={dial}/>
    </header>
    <Board size={(sheet.width, sheet.height)} on.pull={follow(value)}>
      <svg viewBox="0 0 {sheet.width} {sheet.height}" aria-hidden="true">
        <rect
          class="column"
          x={sheet.trestle_x(workshop.selected) - 20.0}
          y="0"
          width="40"
          height={sheet.height}
        />
        if dial == :height { <HeightDrawing/> } else { <GapDrawing/> }
        <Settings dial={dial}/>
      </svg>
      for index in 0..trestle_count {
        <Handle dial={dial} index={index} on.press={controls.press(:trestle(dial, index))}/>
      }
    </Board>
  </section>
}

table heading(dial: Dial) -> Str {
  :height => "Raise and lower"
  :gap    => "Spread and pinch"
}

// The handle moves as far as the pointer has. A gap is its distance from the middle, on either
// side.
fn follow(pull: Pull) {
  :trestle(dial, _) = pull.handle else return
  side = 1.0.copysign(pull.board_y - sheet.middle)
  cm = match dial {
    :height => F64(pull.setting) - pull.down / sheet.units_per_height
    :gap => (F64(pull.setting) + side * pull.down / sheet.units_per_gap).abs()
  }

  _ = drag.move_to(cm.round().to_int_clamped(-1000, 1000))
}

view Settings(dial: Dial) {
  <rect
    class="footing"
    x="0"
    y={2.0 * sheet.middle}
    width={sheet.width}
    height={sheet.height - 2.0 * sheet.middle}
  />
  <text class="scale" x="25" y={sheet.height - 6.0}>"cm"</text>
  for index in 0..trestle_count {
    <text
      class="setting"
      class.selected={index == workshop.selected}
      x={sheet.trestle_x(index)}
      y={sheet.height - 6.0}
    >
      "{dial.setting(workshop.layout, index)}"
    </text>
  }
}

view Handle(dial: Dial, index: TrestleIndex, on.press) {
  live setting = dial.setting(workshop.layout, index)
  live is_fixed = dial.is_fixed(workshop.plan, index)
  live left = sheet.trestle_x(index) / sheet.width * 100.0
  live y = if dial == :height {
    sheet.height_y(F64(@setting))
  } else {
    sheet.gap_y(F64(@setting), -1.0)
  }

  <div
    class="handle"
    class.fixed={@is_fixed}
    role="slider"
    tabindex="0"
    aria-label="{dial.title} at trestle {index + 1}"
    aria-orientation="vertical"
    aria-valuemin={dial.least}
    aria-valuemax={dial.most}
    aria-valuenow={@setting}
    aria-valuetext="{@setting} cm"
    aria-readonly={@is_fixed}
    style.left="{@left}%"
    style.top="{@y / sheet.height * 100.0}%"
    on.focus={workshop.select(index)}
    on.pointerdown={
      workshop.select(index)
      on.press()
    }
    on.keydown={press_key(dial, index, event)}
  >
    // The near rail's handle is part of the far one's, and hangs one gap below it.
    if dial == :gap {
      <div class="twin" style.top="{2.0 * (sheet.middle - @y) / sheet.width * 100.0}cqw"></div>
    }
  </div>
}

fn press_key(dial: Dial, index: TrestleIndex, event: KeyEvent) {
  if event.ctrl or event.meta or event.alt { return }
  step = if event.shift { 10 } else { 1 }
  match event.key {
    "ArrowUp" | "ArrowRight" => _ = nudge(:trestle(dial, index), step)
    "ArrowDown" | "ArrowLeft" => _ = nudge(:trestle(dial, index), -step)
    "Home" => _ = nudge(:trestle(dial, index), -1000)
    "End" => _ = nudge(:trestle(dial, index), 1000)
    "Escape" => drag.cancel()
    else => return
  }

  event.prevent_default()
}

// This sets the selected trestle to the centimeter, which a finger can't.
view Stepper(dial: Dial) {
  live index = workshop.selected
  live setting = dial.setting(workshop.layout, @index)
  live is_fixed = dial.is_fixed(workshop.plan, @index)
  live names = if dial == :height { ("Lower", "Raise") } else { ("Pinch", "Spread") }

  <div class="stepper">
    <span>"Trestle {@index + 1}{if @is_fixed { " is fixed" } else { "" }}"</span>
    <button
      class="small icon"
      aria-label="{@names.0} by 1 cm"
      disabled={@is_fixed or @setting == dial.least}
      on.click={_ = nudge(:trestle(dial, @index), -1)}
    >
      <Icon name={icons.minus}/>
    </button>
    <button
      class="small icon"
      aria-label="{@names.1} by 1 cm"
      disabled={@is_fixed or @setting == dial.most}
      on.click={_ = nudge(:trestle(dial, @index), 1)}
    >
      <Icon name={icons.plus}/>
    </button>
  </div>
}
