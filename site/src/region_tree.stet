// The team's regions, each under the one that holds it.
import extra/viewers/trees
import ../../src/lists { Entry }

pub fn of(regions: [Entry]) -> trees.Tree {
  trees.from_records(
    regions,
    it => trees.Item { id: it.id, label: it.details.name, starts_open: true },
    it => it.details.inside,
  )
}

// The names of all that's inside this region, at any depth.
pub fn names_inside(tree: trees.Tree, id: Str) -> List<Text> {
  at = trees.find(tree, id) else return []
  tree.nodes[at + 1..tree.nodes[at].end].map(node => node.value.label)
}

// The region's name, and then those of the regions that it lies inside, going outward.
pub fn outward_from(tree: trees.Tree, name: Str) -> List<Text> {
  at = tree.nodes.find_where(node => node.value.label == name) else return [name]
  tree.path_to(at).reversed().map(position => tree.nodes[position].value.label)
}
