import test_tabs { BrowserTab, TestColor, css, wait }
import ../geometry { Point }
import ../hall { Hall }
import ../kin { Swing, grid_of, kin_of, large_sweeps, swept }
import ../link
import ../page_steps { click_at, color_at, open_page }
import ../round { Round }
import ../samples { exams_win, played }
import ../shape { Quirk }

test "any round's nodes stand apart in their own places, and a click on one finds it" (
  hall: Hall,
  swings: (Swing, Swing, Swing),
) {
  round = swept(hall, swings)
  (report, model) = (Report(round), kin_of(round))
  (in_rows, on_floor) = (Diagram(report, 1.0, 1.4), Diagram(report, 0.0, 1.4))

  // No corner of a scrap's paper is further than this across or down from its middle.
  corner = 165.0 * in_rows.size
  for kin in model {
    (spot, place) = (in_rows.spots[kin.node], spot_of(grid_of(model).place_of(kin)))
    expect (spot.x - place.x).hypot(spot.y - place.y) < 1.0
    expect max(spot.x.abs(), spot.y.abs()) + corner < half_width
    expect in_rows.spots.count(
      it => max((it.x - spot.x).abs(), (it.y - spot.y).abs()) < 2.0 * corner
    ) == 1
    expect in_rows.node_at(place) == kin.node
    if not is_crowded_knock(round, kin.node) {
      expect on_floor.spots[kin.node] == spot_of(round.bursts[kin.node].center)
    }

    expect report.descendants[kin.node] == kin.descendants
  }
}

// At the largest size, a knock takes up 524 units.
fn is_crowded_knock(round: Round, node: Int) -> Bool {
  burst = round.bursts[node]
  burst.is_knock()
    and round.bursts.count(it => it.is_knock() and it.center.is_within(524, burst.center)) > 1
}

fn distance(a: Spot, b: Spot) -> F64 { (a.x - b.x).hypot(a.y - b.y) }

fn expect_knocks_apart(round: Round, size: F64) {
  diagram = Diagram(Report(round), 0.0, size)
  radius = 190.0 * diagram.size
  knocks = kin_of(round).filter(kin => kin.depth == 0).map(kin => kin.node)
  for node in knocks {
    spot = diagram.spots[node]
    expect knocks.count(other => distance(diagram.spots[other], spot) < 2.0 * radius) == 1
    expect max(spot.x.abs(), spot.y.abs()) + radius < half_width
    expect distance(spot, spot_of(round.bursts[node].center)) < 6.0 * radius
    expect diagram.node_at(spot) == node
  }
}

test "on the floor, knocks at or near one place stand apart, and a click finds each" (
  hall: Hall,
  first: Swing,
  nudges: (i8, i8, i8, i8),
) {
  near = [(nudges.0, nudges.1), (nudges.2, nudges.3)].map(((x, y)) => {
    Swing { ..first, x: first.x / 2 + x / 8, y: first.y / 2 + y / 8 }
  })

  round = swept(hall, (Swing { ..first, x: first.x / 2, y: first.y / 2 }, near[0], near[1]))
  for size in [1.0, 1.4] { expect_knocks_apart(round, size) }
}

test "on the floor, three knocks at one place stand apart, at the wall or among the scraps" {
  (x, y) = each((4500, 0), (-4500, 0), (0, 4500), (0, -4500), (3181, 3181), (0, 0), (-1000, -2000))
  round = played(:exams, [(0, x, y), (2000, x, y), (4000, x, y)])
  for size in [1.0, 1.4] { expect_knocks_apart(round, size) }
}

// The broom has no quirk.
table paint_of(quirk: Quirk?) -> (Int, Int, Int) {
  none              => (255, 241, 208)
  some(:wider)      => (255, 200, 87)
  some(:slower)     => (111, 207, 255)
  some(:doubled)    => (255, 133, 189)
  some(:inside_out) => (143, 240, 164)
}

fn quirk_of(round: Round, node: Int) -> Quirk? {
  round.scraps[(try round.bursts[node].trigger).scrap].quirk
}

// A neighbor's glow tints a color a little, so this gives the quirk whose paint is nearest.
fn quirk_in(color: TestColor) -> Quirk? {
  choices: List<Quirk?> = [none, :wider, :slower, :doubled, :inside_out]
  nearest = choices.min_by(quirk => {
    (r, g, b) = paint_of(quirk)
    (color.r - r).abs() + (color.g - g).abs() + (color.b - b).abs()
  })

  nearest else panic("there are choices")
}

fn show(tab: BrowserTab, hall: Hall, round: Round, mode: Str) {
  tab.visit("/?sweep={link.write(hall, round)}")
  tab.click(mode)
  wait(1400ms)
}

test "in large rounds too, the family tree draws each scrap, joined to its parent" with test_tabs {
  set_time_limit(5m)
  (hall, round) = each(large_sweeps())
  tab = open_page()
  tab.resize(1280, 800, pixel_ratio: 2.0)
  show(tab, hall, round, "Family tree")
  model = kin_of(round)
  grid = grid_of(model)

  // This far up and to the left, a scrap's paper is clear of its glyph.
  inset = (min(grid.width, grid.height) * 0.225).to_int_clamped(1, 120)
  for kin in model {
    place = grid.place_of(kin)
    paper = color_at(tab, place.plus(Point { x: -inset, y: -inset }))
    expect paper.a == 255 and quirk_in(paper) == quirk_of(round, kin.node)
    if model.first_where(other => some(other.node) == kin.parent) is some(parent) {
      ends = place.plus(grid.place_of(parent))
      halfway = color_at(tab, Point { x: ends.x / 2, y: ends.y / 2 })
      expect halfway.a > 80 and quirk_in(halfway) == quirk_of(round, parent.node)
    }

    // Nothing hangs from a leaf. Below the last row there's the tag of the one that's selected.
    if kin.descendants == 0 and F64(kin.depth) < grid.last_row {
      for rows in [0.5, 1.0] {
        below = Point { y: (grid.height * rows).to_int_clamped(0, 1300) }
        expect color_at(tab, place.plus(below)).a < 40
      }
    }
  }
}

test "on the floor, a large loss shows each scrap that was cleared, and the last one faintly"
    with test_tabs {
  (hall, round) = large_sweeps().last() else panic("there are sweeps")
  tab = open_page()
  show(tab, hall, round, "On the floor")
  expect round.cleared_count() == 43
  for burst in round.bursts { expect color_at(tab, burst.center).a == 255 }
  left = round.burst_of.find(none) else panic("one scrap is left")
  expect 0 < color_at(tab, round.scraps[left].drift.at(round.now)).a < 200
}

test "each node of the largest tree can be picked on the canvas" with test_tabs {
  set_time_limit(120s)
  round = exams_win.round()
  tab = open_page()
  show(tab, :exams, round, "Family tree")
  model = kin_of(round)
  expect model.size == 48 + 3
  for kin in model {
    click_at(tab, grid_of(model).place_of(kin))
    expect tab.texts(css(".story h2, [role=treeitem][aria-selected=true]"))
      == [kin.name, kin.row_text()]
  }
}
