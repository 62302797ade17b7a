// The panel that lists the tree, and tells the story of the node that's selected.
import icons { Icon }
import extra/tree_view
import extra/viewers/trees
import ./look { look_of }
import ./preview { Badge, Preview }
import ./report { Report }
import ./review
import ./words

pub view Explorer(report: Report) {
  live tree = tree_view.tree(
    outline_of(report),
    selected: "{review.selected}",
    selects_branches: true,
    on.select: review.select(node_of(value)),
  )

  <section class="panel explorer" style.--levels={max(report.longest_chain(), 1)}>
    <Story report={report} node={review.selected}/>
    <tree_view.Rows tree={@tree} label="What triggered what" class="outline">
      view row(it) {
        <tree_view.TreeRow tree={@tree} row={it}>
          <Emblem report={report} node={node_of(it.id)}/>
          <tree_view.Label row={it}/>
        </tree_view.TreeRow>
      }
    </tree_view.Rows>
  </section>
}

fn node_of(id: Str) -> Int { id.to_int() else panic("a row's id is its node's number") }

fn outline_of(report: Report) -> trees.Tree {
  trees.from_records(
    List.filled_by(report.tree.size, node => node),
    node => item_of(report, node),
    node => report.tree[node].parent.map(parent => "{parent}"),
  )
}

fn item_of(report: Report, node: Int) -> trees.Item {
  count = report.descendants[node]
  detail = if count > 0 { "+{count}" } else { "" }
  trees.Item { id: "{node}", label: report.name(node), detail, starts_open: true }
}

view Emblem(report: Report, node: Int) {
  if report.quirk(node) is some(quirk) {
    <Badge quirk={quirk}/>
  } else {
    <Icon name={icons.brush_cleaning}/>
  }
}

view Story(report: Report, node: Int) {
  live inherited = report.round.bursts[node].inherited

  <div class="story">
    <h2><Emblem report={report} node={node}/>{report.name(node)}</h2>
    <p>
      "{report.cause(node)} {report.effect(node)}"
      if report.quirk(node) is some(quirk) { " Its own quirk is “{look_of(quirk).name}”." }
    </p>
    <Preview quirks={@inherited}>
      if @inherited.is_empty() {
        <span>"It caught no quirks."</span>
      } else {
        <span>"It caught, in order:"</span>
        <span
          class="caught"
          role="img"
          aria-label={words.recipe(@inherited)}
          title={words.recipe(@inherited)}
        >
          for i, quirk in @inherited key i { <Badge quirk={quirk}/> }
        </span>
      }
    </Preview>
  </div>
}
