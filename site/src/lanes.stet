// The rows of "Where and when". They're worked out from the team's lists and what an author has
// already been told, so they can't show anything more.
import extra/viewers/trees
import ../../share/months { Span }
import ../../src/lists { Entry }
import ../../src/named_scope { NamedScope, Region }
import ./region_tree

// `shared` has the months of each overlap that takes in the whole region.
pub data Lane { region: Region, depth: Int, shared: List<Span> }

// Each of the plan's `own` regions has a lane, and so does each `shared` one, under the nearest
// that holds it.
pub fn for_plan(listed: [Entry], own: NamedScope, shared: [NamedScope]) -> List<Lane> {
  team = region_tree.of(listed)
  regions = own.regions + shared.flat_map(it => it.regions).sorted_by(it => it.name)
  drawn = Map.of(regions, it => (it.name, it))
  tree = trees.from_records(
    drawn.keys(),
    name => trees.Item { id: name, label: name },
    name => region_tree.outward_from(team, name)[1..].first_where(holder => drawn.has(holder)),
  )

  tree.nodes.map(node => {
    around = region_tree.outward_from(team, node.value.id)
    here = shared.filter(scope => scope.regions.any(region => around.has(region.name)))
    Lane { region: drawn[node.value.id], depth: node.depth, shared: here.map(it => it.months) }
  })
}
