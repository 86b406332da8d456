// The canvas that the run is shown on.
import browser
import ./gauges { Gauges, Legend }
import ./rules/mood { mood }
import ./scene/picture { Shot }
import ./show
import ./workshop

pub view Stage() {
  var size = (0, 0)

  fn watch_size(canvas: HTMLCanvasElement) {
    ResizeObserver(_ => @size = (canvas.client_width, canvas.client_height)).observe(canvas)
  }

  task repaint {
    restart on @size, show.reel, workshop.lane, workshop.layout

    await next_draw()
    paint(document.element("canvas#scene"), @size.0, @size.1)
  }

  <section class="stage" aria-label="The lane">
    <canvas
      id="scene"
      role="img"
      aria-label="A country lane"
      on.mount={watch_size(element)}
    ></canvas>
    if show.reel.viewpoint == :side { <Legend/> } else { <Remark/> }
    <Gauges/>
  </section>
}

view Remark() {
  live is_released = show.reel.cue != :ready and show.reel.cue != :rewinding
  live remark = mood(workshop.trial.run, show.pose, @is_released).remark

  <p class="remark" key={@remark}>{@remark}</p>
}

fn paint(canvas: HTMLCanvasElement, width: Int, height: Int) {
  if width == 0 or height == 0 { return }
  pen = sharp_pen(canvas, width, height) else return
  shot = Shot {
    width: F64(width),
    height: F64(height),
    seconds: show.reel.seconds,
    swing: show.reel.eased_swing(),
    calm: show.reel.calm(show.length),
  }

  picture.paint(pen, workshop.trial, shot)
}

// Gives the canvas as many pixels as the screen has there, and a pen that works in the page's.
fn sharp_pen(canvas: HTMLCanvasElement, width: Int, height: Int) -> CanvasRenderingContext2D? {
  ratio = min(window.device_pixel_ratio, 2.0)
  (across, down) = ((F64(width) * ratio).to_int_clamped(), (F64(height) * ratio).to_int_clamped())
  if canvas.width != across or canvas.height != down {
    canvas.width = across
    canvas.height = down
  }

  pen = try canvas.get_context("2d")
  pen.set_transform(ratio, 0, 0, ratio, 0, 0)
  pen
}
