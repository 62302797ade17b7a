import ./hall { Hall }
import ./samples { knock_and_settle, played, still, winning_knocks }

// The first knock sets off scraps 2 and 0, and 0 sets off 3 and 4. The second knock misses, the
// third sets off scrap 5, and scrap 1 is left.
fn sample() -> List<Node> {
  var round = Round([
    still(:wider, 900),
    still(:wider, 0, y: 4000),
    still(:slower, -500),
    still(:doubled, 1500),
    still(:wider, 1400, y: 700),
    still(:wider, -4000),
  ])

  knock_and_settle(edit round, 0)
  knock_and_settle(edit round, 0)
  knock_and_settle(edit round, -4000)
  tree_of(round)
}

expect sample().map(node => node.scrap) == [none, 2, 0, 3, 4, none, none, 5]
expect sample().map(node => node.parent) == [none, 0, 0, 2, 2, none, none, 6]
expect lineage(sample(), 4) == [0, 2, 4] and lineage(sample(), 5) == [5]
expect descendant_counts(sample()) == [4, 0, 2, 0, 0, 0, 1, 0]

expect seats(sample()).map(seat => seat.row) == [0, 1, 1, 2, 2, 0, 0, 1]
expect seats(sample()).map(seat => seat.across) == [0.3, 0.1, 0.4, 0.3, 0.5, 0.7, 0.9, 0.9]
expect seats([]).is_empty()

test "no two nodes share a seat, and no branches cross" {
  for hall in Hall.all {
    tree = tree_of(played(hall, winning_knocks(hall)))
    seated = seats(tree)
    for a, first in seated {
      for b, second in seated {
        if a == b or first.row != second.row { continue }
        expect first.across != second.across
        if first.across < second.across
            and tree[a].parent is some(p)
            and tree[b].parent is some(q) {
          expect seated[p].across <= seated[q].across
        }
      }
    }
  }
}
