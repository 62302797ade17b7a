// The hall on its canvas, and the loop that keeps it moving.
import browser
import ./game
import ./geometry { Point, hall_radius }
import ./paint/broom
import ./paint/bursts
import ./paint/floor
import ./paint/pen { Pen, begin, fit, half_width }
import ./paint/scraps

// A hidden tab gets no frames, so a longer gap than this, in milliseconds, counts as a short one.
const longest_frame = 250.0

// How far an arrow key moves the broom, without Shift and with it.
const key_step = 250
const fine_step = 50

pub view Stage() {
  <div class="stage">
    <canvas aria-hidden="true" on.mount={await keep_floor_painted(element)}></canvas>
    <canvas
      id="hall"
      role="application"
      aria-label="The hall. The arrow keys move the broom, and Space knocks it."
      tabindex="0"
      autofocus
      on.keydown={steer(event)}
      on.mount={await animate(element)}
      on.pointermove={game.aim_at(place_of(event))}
      on.pointerdown={press(event)}
      on.pointerup={if event.touch { game.knock(place_of(event)) }}
    ></canvas>
  </div>
}

// A finger can't hover, so it aims while it's down and knocks when it's lifted.
fn press(event: PointerEvent) {
  if event.touch {
    game.aim_at(place_of(event))
  } else if event.button == 0 {
    game.knock(place_of(event))
  }
}

fn steer(event: KeyEvent) {
  if event.ctrl or event.meta or event.alt { return }
  step = if event.shift { fine_step } else { key_step }
  match event.key {
    "ArrowLeft" => game.aim_at(game.aim.plus(Point { x: -step }))
    "ArrowRight" => game.aim_at(game.aim.plus(Point { x: step }))
    "ArrowUp" => game.aim_at(game.aim.plus(Point { y: -step }))
    "ArrowDown" => game.aim_at(game.aim.plus(Point { y: step }))
    " " | "Enter" => if not event.repeat { game.knock(game.aim) }
    else => return
  }

  event.prevent_default()
}

fn place_of(event: PointerEvent) -> Point {
  Point { x: units_of(event.x / event.width), y: units_of(event.y / event.height) }
}

// A pointer that's held down can go far outside the canvas, and is then just off the floor.
fn units_of(share: F64) -> Int {
  ((share * 2.0 - 1.0) * half_width).round().to_int_clamped(-hall_radius - 1, hall_radius + 1)
}

fn keep_floor_painted(canvas: HTMLCanvasElement) {
  pen = canvas.get_context("2d") else return
  loop {
    if fit(canvas) {
      begin(pen)
      floor.paint(pen)
    }

    _ = await Window.next_frame()
  }
}

fn animate(canvas: HTMLCanvasElement) {
  pen = canvas.get_context("2d") else return
  var last_frame = await Window.next_frame()
  loop {
    _ = fit(canvas)
    begin(pen)

    // On a phone the scraps are drawn larger, so that their glyphs can still be read.
    paint(pen, (560.0 / F64(max(canvas.client_width, 1))).clamp(1.0, 1.4))
    now = await Window.next_frame()
    game.pass(min(now - last_frame, longest_frame) / 1000.0)
    last_frame = now
  }
}

fn paint(pen: Pen, size: F64) {
  time = game.time()
  bursts.threads(pen, game.round, time)
  bursts.paint(pen, game.round, time)
  scraps.paint(pen, game.round, time, size)
  broom.paint(pen, game.round, game.aim, time, size)
}
