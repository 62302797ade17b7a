// The tree of what triggered what.
import ./round { Round }

// A tree has a node for each of its round's bursts, in the same order. The roots are the knocks,
// which have no scrap and no parent.
pub data Node { scrap: Int?, parent: Int? }

pub fn tree_of(round: Round) -> List<Node> {
  // It has every cleared scrap exactly once, and no other.
  claim every scrap, found in round.burst_of {
    result.count(node => node.scrap == some(scrap)) == if found is none { 0 } else { 1 }
  }

  claim every node in result {
    if node.scrap is some(scrap) { 0 <= scrap < round.scraps.size }
  }

  // Every scrap hangs from an earlier node, so following parents always leads to a knock.
  claim every index, node in result {
    if node.parent is some(parent) { 0 <= parent < index } else { node.scrap is none }
  }

  // That node is the burst that set it off.
  claim result.size == round.bursts.size
  claim every index, burst in round.bursts {
    if burst.trigger is some(trigger) {
      result[index].scrap == some(trigger.scrap) and result[index].parent == some(trigger.parent)
    }
  }

  round.bursts.map(burst => Node { scrap: burst.trigger?.scrap, parent: burst.trigger?.parent })
}

// The nodes from a knock down to `index`, including both.
pub fn lineage(tree: [Node], index: Int) -> List<Int> {
  claim result.size > 0 and tree[result[0]].parent is none and result.last() == some(index)
  claim every step in 1..result.size { tree[result[step]].parent == some(result[step - 1]) }

  var line: List<Int> = [index], current = index
  while tree[current].parent is some(parent) {
    invariant line.first() == some(index) and line.last() == some(current)
    invariant every step in 1..line.size {
      0 <= line[step - 1] < tree.size and tree[line[step - 1]].parent == some(line[step])
    }

    line.push(parent)
    current = parent
  }

  line.reversed()
}

// How many scraps each node set off, directly or through others.
pub fn descendant_counts(tree: [Node]) -> List<Int> {
  var counts = List.filled(tree.size, 0)
  for index, node in reverse tree {
    if node.parent is some(parent) { counts[parent] += counts[index] + 1 }
  }

  counts
}

// Where a node goes in a diagram. `across` runs from 0 to 1, and knocks are in row 0.
pub data Seat { across: F64, row: Int }

// Each leaf has a column to itself, and a parent is centered over its leaves' columns.
pub fn seats(tree: [Node]) -> List<Seat> {
  // Every node has a seat, in the row just below its parent's.
  claim result.size == tree.size
  claim every index, node in tree {
    result[index].row == if node.parent is some(parent) { result[parent].row + 1 } else { 0 }
  }

  var widths = List.filled(tree.size, 0), columns = 0
  for index, node in reverse tree {
    widths[index] = max(widths[index], 1)
    if node.parent is some(parent) {
      widths[parent] += widths[index]
    } else {
      columns += widths[index]
    }
  }

  // Each node hands out its columns to its children, from the left.
  var seated = List<Seat>(), next_free = List<Int>(), next_free_for_root = 0
  for index, node in tree {
    edit free = if node.parent is some(parent) { next_free[parent] } else { next_free_for_root }
    left = copy free
    free += widths[index]
    next_free.push(left)
    row = if node.parent is some(parent) { seated[parent].row + 1 } else { 0 }
    seated.push(Seat { across: (F64(left) + F64(widths[index]) / 2.0) / F64(columns), row })
  }

  seated
}
