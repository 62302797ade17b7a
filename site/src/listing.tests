import ./hall { Hall }
import ./kin { Swing, kin_of, swept }

test "any round's outline has each cleared scrap once, under what set it off" (
  hall: Hall,
  swings: (Swing, Swing, Swing),
) {
  round = swept(hall, swings)
  (outline, model) = (outline_of(Report(round)), kin_of(round))
  expect outline.rows.size == round.cleared_count() + round.knocks_used()
  expect outline.nodes.map(row => (node_of(row.value.id), row.value.label))
    == model.map(kin => (kin.node, kin.name))
  expect outline.nodes.map(row => row.parent.map(above => node_of(outline.nodes[above].value.id)))
    == model.map(kin => kin.parent)
}
