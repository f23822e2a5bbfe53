import tasks
import server/scenarios { TestClient }
import ../share/months { years }
import ./account { joined, signed_in }
import ./main { play_with_lists }
import ./plans { outline_for, registered, revise_plan, withdraw_plan }

with scenarios

pub data Pair { ann: TestClient, bo: TestClient, anns_plan: Text, bos_plan: Text, id: Text }

// Ann and Bo have plans that share Greenland from 2010 to 2015, and `id` is their overlap's.
pub fn overlapping_pair() -> Pair {
  (ann, bo) = (joined("ann"), joined("bo"))
  anns_plan = registered(ann, "Melt seasons", ["Alaska", "Greenland"], years(2005, 2015))
  bos_plan = registered(bo, "Firn and runoff", ["Patagonia", "Greenland"], years(2010, 2020))
  id = copy ann.send(Server.overlaps.mine())[0].id
  Pair { ann, bo, anns_plan, bos_plan, id }
}

fn shared_parts(author: TestClient) -> List<Text> {
  author.send(Server.overlaps.mine()).filter_map(it => it.shared).map(shared => {
    "{shared.regions.map(region => region.name).join(", ")}: {shared.months.label()}"
  })
}

test "an overlap follows each edit, for both authors" {
  play_with_lists(() => {
    Pair { ann, bo, anns_plan, bos_plan, .. } = overlapping_pair()
    author = if each(true, false) { copy ann } else { copy bo }
    expect shared_parts(author) == ["Greenland: Jan 2010 – Dec 2015"]
    revise_plan(ann, anns_plan, outline => outline.months = years(2005, 2012))
    expect shared_parts(author) == ["Greenland: Jan 2010 – Dec 2012"]
    revise_plan(bo, bos_plan, outline => outline.months = years(2013, 2020))
    expect author.send(Server.overlaps.mine()).is_empty()
    revise_plan(ann, anns_plan, outline => outline.months = years(2005, 2025))
    expect shared_parts(author) == ["Greenland: Jan 2013 – Dec 2020"]
    withdraw_plan(bo, bos_plan)
    expect author.send(Server.overlaps.mine()).is_empty()
  })
}

test "nobody else sees an overlap, not even the lead" {
  play_with_lists(() => {
    id = overlapping_pair().id
    for (other, subject) in [
      (joined("cy"), "Glacier mass loss"),
      (signed_in("lead"), "Droughts and floods"),
    ] {
      _ = registered(other, "Another subject", ["Greenland"], years(2005, 2020), subject)
      expect other.send(Server.overlaps.mine()).is_empty()
      expect other.send(Server.overlaps.one(id)) fails e and e.kind is :not_found
    }
  })
}

test "a researcher's own plans don't overlap each other" {
  play_with_lists(() => {
    ann = joined("ann")
    for _ in 0..2 {
      _ = registered(ann, "Melt seasons", ["Greenland"], years(2005, 2015))
    }

    expect ann.send(Server.overlaps.mine()).is_empty()
  })
}

test "three people register the same idea at once, and each gets two overlaps" {
  play_with_lists(() => {
    authors = ["ann", "bo", "cy"].map(name => joined(name))
    outline = outline_for(authors[0], "Melt seasons", ["Greenland"], years(2005, 2015))
    simulate(only: [], () => {
      _ = tasks.map_index(3, i => authors[i].post_call(Server.plans.register(outline)))
      expect authors.map(author => shared_parts(author).size) == [2, 2, 2]
    })
  })
}
