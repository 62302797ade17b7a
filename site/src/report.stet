// What there is to say about a finished round. Nodes are named by their positions in its tree.
import ./family { Node, Seat }
import ./round { Round }
import ./shape { Quirk }
import ./words

pub type Report {
  pub readonly round: Round,
  pub readonly tree: List<Node>,
  pub readonly seats: List<Seat>,
  pub readonly descendants: List<Int>,
}
  // The list and the diagram are both made from this tree.
  claim @tree == family.tree_of(@round)
  claim @seats.size == @tree.size
  claim every index, node in @tree {
    @seats[index].row == if node.parent is some(parent) { @seats[parent].row + 1 } else { 0 }
  }

pub fn Report.new(take round: Round) -> Report {
  tree = family.tree_of(round)
  Report { seats: family.seats(tree), descendants: family.descendant_counts(tree), tree, round }
}

pub fn Report.name(self, node: Int) -> Text {
  if @tree[node].scrap is some(scrap) { return words.scrap_name(scrap) }
  "Knock {@knock_number(node)}"
}

// Which knock's chain a node is in, counting from 1.
pub fn Report.knock_number(self, node: Int) -> Int {
  @tree[..node + 1].count(other => other.scrap is none)
}

// A knock has no quirk.
pub fn Report.quirk(self, node: Int) -> Quirk? { @round.scraps[try @tree[node].scrap].quirk }

// The most scraps that there are in any one line of descent.
pub fn Report.longest_chain(self) -> Int { @seats.map(seat => seat.row).max() else 0 }

// The first node to end a line that long.
pub fn Report.deepest(self) -> Int {
  longest = @longest_chain()
  @seats.find_where(seat => seat.row == longest) else panic("a finished round has a knock")
}

pub fn Report.cause(self, node: Int) -> Text {
  parent = @tree[node].parent else return "The broom struck the floor."
  "Set off by {@name(parent)}."
}

pub fn Report.effect(self, node: Int) -> Text {
  children = @tree.count(other => other.parent == some(node))
  if children == 0 { return "It set off nothing." }
  direct = "It set off {children.with_noun("scrap", "scraps")}"
  further = @descendants[node] - children
  if further == 0 { "{direct}." } else { "{direct}, which led to {further} more." }
}
