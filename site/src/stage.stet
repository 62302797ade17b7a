// The hall on its canvas, and the loop that keeps it moving.
import browser
import ./device { Frames }
import ./game
import ./input
import ./masthead
import ./pace
import ./paint/broom
import ./paint/bursts
import ./paint/diagram { Diagram }
import ./paint/floor
import ./paint/pen { Pen, begin, fit, scrap_size, units_per_pixel }
import ./paint/scraps
import ./report { Report }
import ./review
import ./round { Round }

const label_pixels = 13.0

pub view Stage() {
  live is_reviewing = review.report is not none

  <div class="stage" class.reviewing={@is_reviewing}>
    <canvas
      class="floor"
      class.dimmed={@is_reviewing and review.mode == :family}
      aria-hidden="true"
      on.mount={await keep_floor_painted(element)}
    ></canvas>
    <canvas
      id="hall"
      class.over-node={@is_reviewing and review.hovered is not none}
      role={if @is_reviewing { "img" } else { "application" }}
      aria-label={
        if @is_reviewing {
          "The tree of what triggered what"
        } else {
          "The hall. The arrow keys move the broom, and Space knocks it."
        }
      }
      tabindex="0"
      autofocus
      on.mount={
        input.watch_page(element)
        await animate(element)
      }
      on.keydown={input.steer(event)}
      on.pointermove={input.point(event)}
      on.pointerdown={input.press(event)}
      on.pointerup={input.lift(event)}
      on.pointercancel={input.forget_finger()}
      on.pointerleave={review.hover(none)}
    ></canvas>
  </div>
}

fn keep_floor_painted(canvas: HTMLCanvasElement) {
  pen = canvas.get_context("2d") else return

  // A canvas comes back blank after the browser's graphics restart.
  canvas.on_contextrestored(_ => paint_floor(pen))
  loop {
    if fit(canvas) { paint_floor(pen) }
    _ = await Window.next_frame()
  }
}

fn paint_floor(pen: Pen) {
  begin(pen)
  floor.paint(pen)
}

fn animate(canvas: HTMLCanvasElement) {
  pen = canvas.get_context("2d") else return
  var last_frame = Frames.time_of(await Window.next_frame())
  loop {
    _ = fit(canvas)
    begin(pen)
    width = F64(max(canvas.client_width, 1))
    if review.report is some(report) {
      paint_review(pen, report, width)
    } else {
      paint_game(pen, width)
    }

    now = Frames.time_of(await Window.next_frame())
    frame = pace.frame_between(last_frame, now)
    last_frame = now
    if masthead.has_dialog { continue }
    if review.report is none { game.pass(frame) } else { review.pass(frame.float_seconds()) }
  }
}

// In each of these, `width` is the canvas's width on the screen.
fn paint_game(pen: Pen, width: F64) {
  paint_moment(pen, game.round, game.time(), width)
  if game.last_try is some(undone) { broom.paint_mark(pen, undone.place, scrap_size(width)) }
  broom.paint(pen, game.round, game.aim, game.time(), scrap_size(width))
}

fn paint_review(pen: Pen, report: Report, width: F64) {
  if review.mode == :replay {
    paint_moment(pen, report.round, review.replay.time(), width)
    return
  }

  diagram = Diagram(report, review.unfolded, scrap_size(width))
  diagram.paint(pen, report, review.selected, review.hovered, label_pixels * units_per_pixel(width))
}

fn paint_moment(pen: Pen, round: Round, time: F64, width: F64) {
  bursts.threads(pen, round, time)
  bursts.paint(pen, round, time)
  scraps.paint(pen, round, time, scrap_size(width))
  broom.paint_strikes(pen, round, time, scrap_size(width))
}
