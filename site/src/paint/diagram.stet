// The tree of what triggered what. Its nodes can lie where they burst, stand in rows as a family
// tree, or be on their way between the two.
import browser
import ../family
import ../look { color_of, ink, straw }
import ../report { Report }
import ../round { Round }
import ./pen { Pen, Spot, dot, glow, half_width, hoop, keep_to_floor, line, spot_of }
import ./scraps

// At a size of 1, nodes that are closer than this overlap.
const node_width = 440.0

// `unfolded` goes from 0, on the floor, to 1, in rows.
pub data Diagram { spots: List<Spot>, size: F64, unfolded: F64 }

// `size` is the size that scraps have in play.
pub fn Diagram.new(report: Report, unfolded: F64, size: F64) -> Diagram {
  claim result.spots.size == report.tree.size

  columns = F64(report.descendants.count(count => count == 0))
  rows = F64(report.longest_chain())
  (column_width, row_height) = (min(9200.0 / columns, 1100.0), min(8200.0 / max(rows, 1.0), 1300.0))
  eased = unfolded * unfolded * (3.0 - 2.0 * unfolded)
  on_floor = floor_spots(report.round, size * 0.85)
  var spots = List<Spot>()
  for node, seat in report.seats {
    seated = Spot {
      x: (seat.across - 0.5) * columns * column_width,
      y: (F64(seat.row) - rows / 2.0) * row_height,
    }

    spots.push(on_floor[node].blend(seated, eased))
  }

  seated_size = min(min(column_width, row_height) / 400.0, size * 1.35)
  Diagram { spots, size: size * 0.85 + (seated_size - size * 0.85) * eased, unfolded: eased }
}

// Each node lies where it burst, except that knocks which would hide each other make room.
fn floor_spots(round: Round, size: F64) -> List<Spot> {
  width = node_width * size
  var spots = round.bursts.map(burst => spot_of(burst.center))
  var knocks = List<Spot>(), cleared = List<Spot>(), crowded = List<Int>()
  fallen = round.bursts.filter(burst => burst.is_knock()).map(burst => spot_of(burst.center))
  for node, burst in round.bursts {
    if not burst.is_knock() {
      cleared.push(spots[node])
    } else if overlaps(spots[node], fallen, width) > 1 {
      crowded.push(node)
    } else {
      knocks.push(spots[node])
    }
  }

  for node in crowded {
    spots[node] = room_beside(spots[node], width * 1.1)
        .min_by(spot => (overlaps(spot, knocks, width), overlaps(spot, cleared, width)))
      else panic("a knock's own place is on the canvas")
    knocks.push(spots[node])
  }

  spots
}

fn overlaps(spot: Spot, others: [Spot], width: F64) -> Int {
  others.count(other => (other.x - spot.x).hypot(other.y - spot.y) < width)
}

// Where a knock could stand, with its own place first. Its row comes before those above and below,
// where a name's tag could cover it.
fn room_beside(place: Spot, step: F64) -> List<Spot> {
  [0.0, -1.0, 1.0]
    .flat_map(down => [0.0, 1.0, -1.0, 2.0, -2.0].map(across => Spot { x: across, y: down }))
    .map(offset => place + offset * step)
    .filter(spot => max(spot.x.abs(), spot.y.abs()) + step / 2.0 < half_width)
}

// The node that's nearest to `spot`, unless it's too far off to have been meant.
pub fn Diagram.node_at(self, spot: Spot) -> Int? {
  distances = @spots.map(other => (other.x - spot.x).hypot(other.y - spot.y))
  nearest = try distances.min()
  if nearest > 450.0 { none } else { distances.find(nearest) }
}

pub fn Diagram.paint(self, pen: Pen, report: Report, selected: Int, hovered: Int?, text_size: F64) {
  // Each node is drawn exactly once, and so is the branch that leads to it.
  claim before Diagram.emblem(node: drawn) { drawn == Diagram.emblem.calls.size }
  claim before Diagram.branch(node: drawn) { drawn == Diagram.branch.calls.size }
  claim Diagram.emblem.calls.size == report.tree.size
  claim Diagram.branch.calls.size == report.tree.size

  lineage = family.lineage(report.tree, selected)
  @floor_marks(pen, report, selected)
  @tethers(pen, report.round)
  for node in 0..report.tree.size { @branch(pen, report, node, lineage.has(node)) }
  for node in 0..report.tree.size { @emblem(pen, report, node, lineage.has(node)) }
  hoop(pen, @spots[selected], 270.0 * @size, "#ffffff", 26.0)
  named = hovered else selected
  @label(pen, report.name(named), @spots[named], text_size)
}

// On the floor, this shows the scraps that were left, and how far the selected burst reached.
fn Diagram.floor_marks(self, pen: Pen, report: Report, selected: Int) {
  (round, strength) = (report.round, 1.0 - @unfolded)
  burst = round.bursts[selected]
  pen.save()
  keep_to_floor(pen)
  for heart in burst.shape.hearts {
    center = spot_of(burst.center.plus(heart))
    pen.global_alpha = 0.06 * strength
    dot(pen, center, F64(burst.shape.reach), color_of(round, burst))
    pen.global_alpha = 0.5 * strength
    hoop(pen, center, F64(burst.shape.reach), color_of(round, burst), 14.0)
  }

  // A review opens a little after the round has ended, and a link's doesn't.
  ending = round.faded_at()
  pen.global_alpha = 0.25 * strength
  for number in scraps.drifting_at(round, F64(round.now)) {
    scrap = round.scraps[number]
    scraps.paper(pen, scrap, number, spot_of(scrap.drift.at(ending)), @size)
  }

  pen.restore()
}

// A dotted line leads from a knock that made room to the place where it fell.
fn Diagram.tethers(self, pen: Pen, round: Round) {
  if @unfolded > 0.0 { return }
  pen.save()
  pen.global_alpha = 0.8
  pen.set_line_dash([1.0, 60.0 * @size])
  for node, burst in round.bursts {
    if burst.is_knock() {
      line(pen, spot_of(burst.center), @spots[node], straw, 34.0 * @size)
    }
  }

  pen.restore()
}

// A branch has the color of the quirk that was passed along it.
fn Diagram.branch(self, pen: Pen, report: Report, node: Int, is_lit: Bool) {
  // A scrap has one branch, which comes from the burst that set it off. A knock has none.
  spec trigger = report.round.bursts[node].trigger
  claim Diagram.curve.calls.size == if trigger is none { 0 } else { 1 }
  claim before Diagram.curve(from: start, to: end) {
    trigger is some(it) and identical(start, @spots[it.parent]) and identical(end, @spots[node])
  }

  parent = report.tree[node].parent else return
  pen.global_alpha = if is_lit { 1.0 } else { 0.5 }
  pen.stroke_style = color_of(report.round, report.round.bursts[parent])
  pen.line_width = (if is_lit { 52.0 } else { 22.0 }) * @size
  @curve(pen, @spots[parent], @spots[node])
}

// It's straight on the floor, and bends as the tree unfolds.
fn Diagram.curve(self, pen: Pen, from: Spot, to: Spot) {
  middle = from.blend(to, 0.5)
  leaving = middle.blend(Spot { x: from.x, y: middle.y }, @unfolded)
  arriving = middle.blend(Spot { x: to.x, y: middle.y }, @unfolded)
  pen.begin_path()
  pen.move_to(from.x, from.y)
  pen.bezier_curve_to(leaving.x, leaving.y, arriving.x, arriving.y, to.x, to.y)
  pen.stroke()
}

fn Diagram.emblem(self, pen: Pen, report: Report, node: Int, is_lit: Bool) {
  // A scrap's node is drawn as that scrap, once, at the node's own spot.
  spec trigger = report.round.bursts[node].trigger
  claim scraps.paper.calls.size == if trigger is none { 0 } else { 1 }
  claim before scraps.paper(scrap: drawn, spot: place) {
    trigger is some(it)
      and drawn == report.round.scraps[it.scrap]
      and identical(place, @spots[node])
  }

  spot = @spots[node]
  pen.global_alpha = if is_lit { 0.7 } else { 0.15 }
  glow(pen, spot, 420.0 * @size, color_of(report.round, report.round.bursts[node]))
  pen.global_alpha = 1
  if report.tree[node].scrap is some(number) {
    scraps.paper(pen, report.round.scraps[number], number, spot, @size)
  } else {
    dot(pen, spot, 190.0 * @size, straw)
    write(pen, "{report.knock_number(node)}", spot, 240.0 * @size, ink)
  }
}

// A name goes on a tag below its node, and is kept inside the canvas.
fn Diagram.label(self, pen: Pen, name: Str, spot: Spot, text_size: F64) {
  set_font(pen, text_size)
  width = pen.measure_text(name).width + text_size * 1.2
  (room_across, room_down) = (half_width - width / 2.0, half_width - text_size)
  below = spot.y + 290.0 * @size + text_size
  middle = Spot { x: min(max(spot.x, -room_across), room_across), y: min(below, room_down) }
  pen.fill_style = "#0c0a1ce6"
  pen.begin_path()
  pen.round_rect(
    middle.x - width / 2.0,
    middle.y - text_size * 0.85,
    width,
    text_size * 1.7,
    text_size,
  )
  pen.fill()
  write(pen, name, middle, text_size, "#ffffff")
}

fn set_font(pen: Pen, size: F64) { pen.font = "600 {size.round()}px system-ui, sans-serif" }

fn write(pen: Pen, text: Str, middle: Spot, size: F64, color: Str) {
  set_font(pen, size)
  pen.text_align = :center
  pen.text_baseline = :middle
  pen.fill_style = color
  pen.fill_text(text, middle.x, middle.y + size * 0.05)
}
