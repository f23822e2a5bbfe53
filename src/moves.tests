// What a lead's move does to overlaps.
import tasks
import test_tabs
import server/scenarios { checkpoint }
import ../share/months { years }
import ./helpers {
  found, held_by, introduce, joined, list_region, mailed, move_region, moving, newest_overlap_id,
  outline_for, plan_for, shared_with, signed_in, thwaites, update_term, with_loose_glacier,
}
import ./main { play_with_lists }
import ./overlaps
import ./plans

with scenarios

test "a move starts an overlap and mails both authors, and retiring a region changes none" {
  play_with_lists(() => {
    (ann, bo, cy) = with_loose_glacier()
    expect shared_with(ann).is_empty() and shared_with(cy) == ["East Antarctica"]
    (cys, since) = (cy.send(Server.overlaps.mine()), checkpoint())
    move_region(thwaites, "West Antarctica")
    expect shared_with(ann) == [thwaites] and shared_with(bo) == [thwaites, "East Antarctica"]
    expect cy.send(Server.overlaps.mine()) == cys and mailed(since) == [[found], [found], []]

    shown = [ann, bo, cy].map(it => it.send(Server.overlaps.mine()))
    expect shown.all(listed => listed.all(it => it.other is none))
    update_term(signed_in("lead"), "West Antarctica", it => it.is_retired = true)
    expect [ann, bo, cy].map(it => it.send(Server.overlaps.mine())) == shown
    expect mailed(since) == [[found], [found], []]
  })
}

test "a lead is asked and told just what they would be with no plans" with test_tabs {
  play_with_lists(() => {
    var told = List<Text>()
    list_region(thwaites)
    for has_plans in [false, true] {
      if has_plans {
        move_region(thwaites, none)
        _ = plan_for(joined("ann"), [thwaites])
        _ = plan_for(joined("bo"), ["Antarctica"])
      }

      tab = signed_in("lead").open_tab("/lists")
      tab.click("Edit {thwaites}")
      tab.type("Lies inside", "West Antarctica")
      for button in ["Save", "Move region"] {
        tab.click(button)
        told.push(tab.screen())
      }

      expect held_by("West Antarctica") == [thwaites]
      tab.close()
    }

    expect told[..2] == told[2..] and shared_with(signed_in("ann")) == [thwaites]
  })
}

test "the page allows that a move may be why an overlap has ended" with test_tabs {
  play_with_lists(() => {
    (ann, bo, _) = with_loose_glacier()
    move_region(thwaites, "West Antarctica")
    id = newest_overlap_id(ann)
    if each(true, false) { introduce(ann, bo, id) }

    move_region(thwaites, none)
    expect ann.open_tab("/overlaps/{id}").screen().contains("moved on the team's lists")
  })
}

test "a move that races a new plan leaves just one overlap" {
  play_with_lists(() => {
    (ann, bo) = (joined("ann"), joined("bo"))
    _ = plan_for(bo, ["Greenland"])
    racing = [
      signed_in("lead").new_call(moving("Alaska", "Greenland")),
      ann.new_call(
        Server.plans.register(outline_for(ann, "Surges", ["Alaska"], years(2010, 2015)))
      ),
    ]

    simulate(only: [], () => {
      expect tasks.map_index(2, i => racing[i].send().status()) == [200, 200]
      expect shared_with(ann) == ["Alaska"] and shared_with(bo) == ["Alaska"]
    })
  })
}
