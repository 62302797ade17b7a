// The panel that lists the tree, and tells the story of the node that's selected.
import icons { Icon }
import extra/tree_view
import extra/viewers/trees
import ./listing { node_of, outline_of }
import ./look { look_of }
import ./preview { Badge, Preview }
import ./report { Report }
import ./review
import ./shape { idle_doublings }
import ./words

// This matches the three columns of layout.css, in which the page doesn't scroll.
fn fits_window() -> Bool {
  Window.matches_media("(width >= 72rem) and (height >= 32rem)")
}

pub view Explorer(report: Report) {
  var is_in_sight = fits_window()

  // The count of picks, as it was after the last one that was made in the list.
  var last_pick_here: Int? = none

  task watch_window {
    loop {
      await Window.wait_for(["resize"])
      @is_in_sight = fits_window()
    }
  }

  fn pick(node: Int) {
    review.select(node)
    @last_pick_here = review.picks
  }

  // The list scrolls the page to its selected row. On a small screen that would carry the player
  // away from the canvas, so there it shows only a selection that was made in the list itself.
  live shows_selection = @is_in_sight or @last_pick_here == review.picks
  live tree = tree_view.tree(
    outline_of(report),
    selected: if @shows_selection { "{review.selected}" } else { none },
    selects_branches: true,
    on.select: pick(node_of(value)),
  )

  // By itself, the list only goes to a selection that has changed.
  task reveal_pick {
    restart on review.picks

    if @shows_selection and trees.find(@tree.shown, "{review.selected}") is some(position) {
      @tree.go_to(position)
    }
  }

  <section class="panel explorer" style.--levels={max(report.longest_chain(), 1)}>
    <Story report={report} node={review.selected}/>
    <tree_view.Rows tree={@tree} label="What triggered what" class="outline">
      view row(it) {
        <tree_view.TreeRow tree={@tree} row={it}>
          <Emblem report={report} node={node_of(it.id)}/>
          <tree_view.Label row={it}/>
        </tree_view.TreeRow>
      }
    </tree_view.Rows>
  </section>
}

view Emblem(report: Report, node: Int) {
  if report.quirk(node) is some(quirk) {
    <Badge quirk={quirk}/>
  } else {
    <Icon name={icons.brush_cleaning}/>
  }
}

view Story(report: Report, node: Int) {
  live inherited = report.round.bursts[node].inherited
  live idle = idle_doublings(@inherited)

  <div class="story">
    <h2><Emblem report={report} node={node}/>{report.name(node)}</h2>
    <p>
      "{report.cause(node)} {report.effect(node)}"
      if report.quirk(node) is some(quirk) { " Its own quirk is “{look_of(quirk).name}”." }
    </p>
    <Preview quirks={@inherited}>
      if @inherited.is_empty() {
        <span>"It caught no quirks."</span>
      } else {
        <span>"It caught, in order:"</span>
        <span
          class="caught"
          role="img"
          aria-label={words.recipe(@inherited)}
          tabindex="0"
          data-tip={words.recipe(@inherited)}
        >
          for i, quirk in @inherited key i { <Badge quirk={quirk} is_spent={@idle.has(i)}/> }
        </span>
      }
    </Preview>
  </div>
}
