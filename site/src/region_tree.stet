// The team's regions, each under the one that holds it.
import extra/viewers/trees
import ../../src/lists { Entry }

pub fn of(regions: [Entry]) -> trees.Tree {
  trees.from_records(
    regions,
    it => trees.Item { id: it.id, label: it.details.name, starts_open: true },
    it => it.details.inside,
  )
}
