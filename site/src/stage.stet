// The hall on its canvas, and the loop that keeps it moving.
import browser
import ./game
import ./paint/floor
import ./paint/pen { Pen, begin, fit }
import ./paint/scraps

// A hidden tab gets no frames, so a longer gap than this, in milliseconds, counts as a short one.
const longest_frame = 250.0

pub view Stage() {
  <div class="stage">
    <canvas aria-hidden="true" on.mount={await keep_floor_painted(element)}></canvas>
    <canvas id="hall" role="img" aria-label="The hall" on.mount={await animate(element)}></canvas>
  </div>
}

fn keep_floor_painted(canvas: HTMLCanvasElement) {
  pen = canvas.get_context("2d") else return
  loop {
    if fit(canvas) {
      begin(pen)
      floor.paint(pen)
    }

    _ = await Window.next_frame()
  }
}

fn animate(canvas: HTMLCanvasElement) {
  pen = canvas.get_context("2d") else return
  var last_frame = await Window.next_frame()
  loop {
    _ = fit(canvas)
    begin(pen)

    // On a phone the scraps are drawn larger, so that their glyphs can still be read.
    paint(pen, (560.0 / F64(max(canvas.client_width, 1))).clamp(1.0, 1.4))
    now = await Window.next_frame()
    game.pass(min(now - last_frame, longest_frame) / 1000.0)
    last_frame = now
  }
}

fn paint(pen: Pen, size: F64) { scraps.paint(pen, game.round, game.time(), size) }
