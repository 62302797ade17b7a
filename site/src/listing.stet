// The tree of what triggered what, as the rows of a list.
import extra/viewers/trees
import ./report { Report }
import ./words

// `parent` is the id of another row's item.
data Row { item: trees.Item, parent: Text? }

pub fn outline_of(report: Report) -> trees.Tree {
  // Every row is handed over. The proof stops there, and what `from_records` keeps is only tested.
  claim before trees.from_records<Row>(records: given) { given == rows_of(report) }
  claim trees.from_records.calls.size == 1

  trees.from_records(rows_of(report), row => row.item, row => row.parent)
}

fn rows_of(report: Report) -> List<Row> {
  // Each burst has one row, which names its scrap, and the row of the burst that set it off.
  claim result.size == report.round.bursts.size
  claim every node, row in result { row.item.id == "{node}" and row.item.children.is_empty() }
  claim every node, burst in report.round.bursts {
    match burst.trigger {
      some(trigger) => result[node].item.label == words.scrap_name(trigger.scrap)
        and result[node].parent == some(result[trigger.parent].item.id)
      none => result[node].parent is none
    }
  }

  List.filled_by(report.tree.size, node => {
    Row { item: item_of(report, node), parent: report.tree[node].parent.map(parent => "{parent}") }
  })
}

fn item_of(report: Report, node: Int) -> trees.Item {
  count = report.descendants[node]
  detail = if count > 0 { "+{count}" } else { "" }
  trees.Item { id: "{node}", label: report.name(node), detail, starts_open: true }
}

pub fn node_of(id: Str) -> Int { id.to_int() else panic("a row's id is its node's number") }
