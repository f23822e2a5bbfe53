// The question before an edit that can end an overlap.
import calls { Edit }
import tasks
import server/scenarios { TestClient, checkpoint }
import ../share/months { years }
import ./account { joined }
import ./lists { id_named }
import ./main { play_with_lists }
import ./moves { mailed, places, plan_for, shared_with }
import ./plans { Outline, outline_for, revise_plan }

with scenarios

// An edit that leaves the plan with just this region.
fn only_in(author: TestClient, plan_id: Str, region: Str) -> Edit<Outline> {
  was = author.send(Server.plans.one(plan_id)).outline
  Edit.of(was, Outline { ..was, regions: [id_named(author.send(Server.lists.all()), region)] })
}

test "an edit that can end an overlap is held back, and one that can't is saved" {
  play_with_lists(() => {
    (ann, bo) = (joined("ann"), joined("bo"))
    id = plan_for(ann, ["Alaska", "Greenland"])
    _ = plan_for(bo, ["Greenland"])
    (was, since) = (ann.send(Server.plans.one(id)), checkpoint())

    ending = only_in(ann, id, "Alaska")
    expect ann.send(Server.plans.revise_if_safe(id, ending)) fails e and e.code == "at_risk"
    expect ann.send(Server.plans.at_risk(id, ending)).map(it => places(it.shared)) == ["Greenland"]
    expect ann.send(Server.plans.one(id)) == was and shared_with(bo) == ["Greenland"]
    expect mailed(since) == [[], [], []]

    harmless = only_in(ann, id, "Greenland")
    expect ann.send(Server.plans.at_risk(id, harmless)).is_empty()
    _ = ann.send(Server.plans.revise_if_safe(id, harmless))
    expect places(ann.send(Server.plans.one(id)).scope) == "Greenland"
  })
}

test "a stale or invalid edit is refused as that, even if it would end an overlap" {
  play_with_lists(() => {
    ann = joined("ann")
    id = plan_for(ann, ["Alaska", "Greenland"])
    _ = plan_for(joined("bo"), ["Greenland"])
    stale = only_in(ann, id, "Alaska")
    revise_plan(ann, id, outline => outline.title = "Melt seasons")
    was = ann.send(Server.plans.one(id)).outline
    too_late = Edit.of(was, Outline { ..was, months: years(2020, 2027) })
    made_up = Edit.of(was, Outline { ..was, regions: ["made-up"] })

    for change in [stale, too_late, made_up] {
      refusal = ann.post_call(Server.plans.revise(id, change))
      expect refusal.status() != 200
      expect ann.post_call(Server.plans.revise_if_safe(id, change)).body == refusal.body
      expect ann.post_call(Server.plans.at_risk(id, change)).body == refusal.body
    }
  })
}

test "an overlap that begins just as an edit is sent is never ended unasked" {
  play_with_lists(() => {
    (ann, bo) = (joined("ann"), joined("bo"))
    id = plan_for(ann, ["Alaska", "Greenland"])
    racing = [
      ann.new_call(Server.plans.revise_if_safe(id, only_in(ann, id, "Alaska"))),
      bo.new_call(Server.plans.register(outline_for(bo, "Firn", ["Greenland"], years(2010, 2015)))),
    ]

    simulate(only: [], () => {
      since = checkpoint()
      statuses = tasks.map_index(2, i => racing[i].send().status())

      // Ann is mailed of an overlap even if it has since ended.
      outcome = (statuses, shared_with(ann), mailed(since)[0].size)
      expect outcome == ([200, 200], [], 0) or outcome == ([400, 200], ["Greenland"], 1)
    })
  })
}
