// Small pictures for the panels: a quirk's badge, and a burst that plays over and over.
import browser
import ./burst { Burst }
import ./drift { ticks_a_second }
import ./geometry { Point }
import ./look { look_of, straw }
import ./paint/bursts
import ./paint/pen { Pen, Spot, begin, dot, fit, half_width, hoop, spot_of }
import ./shape { Quirk, combine, plain }
import ./words

const ticks_between_plays = 30

pub view Badge(quirk: Quirk, is_spent: Bool = false) {
  <svg class="quirk" class.spent={is_spent} viewBox="-14 -14 28 28" aria-hidden="true">
    <rect x="-14" y="-14" width="28" height="28" rx="6" fill={look_of(quirk).color}/>
    <path d={look_of(quirk).glyph}/>
    if is_spent { <path d="M-12 12L12-12"/> }
  </svg>
}

// The burst of a scrap that has inherited these quirks.
pub view Preview(quirks: [Quirk], children: view()) {
  <figure>
    <canvas
      key={words.recipe(quirks)}
      aria-hidden="true"
      on.mount={await play(element, quirks)}
    ></canvas>
    <figcaption>children() <small>{words.measurements(combine(quirks))}</small></figcaption>
  </figure>
  if words.doubling_limit(quirks) is some(note) { <small>{note}</small> }
}

fn play(canvas: HTMLCanvasElement, take quirks: List<Quirk>) {
  pen = canvas.get_context("2d") else return
  burst = Burst { tick: 0, center: Point {}, shape: combine(quirks), inherited: quirks }
  period = F64(burst.shape.lifetime() + ticks_between_plays)
  began = await Window.next_frame()
  loop {
    ticks = (await Window.next_frame() - began) / 1000.0 * F64(ticks_a_second)
    _ = fit(canvas)
    begin(pen)
    paint(pen, burst, ticks - (ticks / period).floor() * period)
  }
}

// Faint outlines show the whole shape at once, and a dashed one is a plain burst to compare it
// with.
fn paint(pen: Pen, burst: Burst, age: F64) {
  reach = F64(burst.shape.reach)
  zoom = half_width / max(burst.shape.extent() + 150.0, 1500.0)
  pen.scale(zoom, zoom)
  pen.global_alpha = 0.09
  for heart in burst.shape.hearts { dot(pen, spot_of(heart), reach, "#b9a8ff") }
  pen.global_alpha = 0.4
  pen.set_line_dash([60.0, 81.4])
  hoop(pen, Spot {}, F64(plain.reach), straw, 20.0)
  pen.set_line_dash(List<F64>())
  bursts.rings(pen, burst, age, straw, weight: 8.0 / zoom)
}
