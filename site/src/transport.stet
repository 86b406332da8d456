// The controls under the picture.
import icons { Icon }
import ./show

const slider_steps = 1000

pub view Transport() {
  live position = if show.length > 0.0 { show.reel.seconds / show.length } else { 0.0 }

  <div class="transport">
    <RollButton/>
    <input
      type="range"
      aria-label="Time in the run"
      aria-valuetext="{show.reel.seconds.to_fixed(1)} seconds"
      min="0"
      max={slider_steps}
      value={(@position * F64(slider_steps)).round().to_int_clamped()}
      on.input={show.seek(F64(value) / F64(slider_steps) * show.length)}
    />
    <span class="clock number">"{show.reel.seconds.to_fixed(1)} s"</span>
    <button
      class="ghost small"
      aria-label="Fast forward"
      aria-pressed={show.is_fast}
      on.click={show.toggle_pace()}
    >
      "{show.fast_pace}×"
    </button>
    <button
      class="ghost small icon"
      aria-label="Skip to the end"
      data-tip="Skip to the end"
      on.click={show.skip_to_end()}
    >
      <Icon name={icons.skip_forward}/>
    </button>
    <div class="segmented" role="group" aria-label="Viewpoint">
      <button aria-pressed={show.reel.viewpoint == :farmer} on.click={show.look_from(:farmer)}>
        "Farmer's view"
      </button>
      <button aria-pressed={show.reel.viewpoint == :side} on.click={show.look_from(:side)}>
        "Side view"
      </button>
    </div>
  </div>
}

view RollButton() {
  <button class="primary roll" on.click={show.roll_or_pause()}>
    <Icon name={if show.reel.is_playing() { icons.pause } else { icons.play }}/>
    if show.reel.is_playing() {
      "Pause"
    } else if show.reel.is_under_way() {
      "Carry on"
    } else if show.reel.cue == :ended {
      "Roll again"
    } else {
      "Let it roll"
    }
  </button>
}
