// What a closed record says. It can't tell whether its plans overlap again, since that would unmask
// the new overlap's author, so all its words have to be true either way.
import test_tabs { css }
import server/scenarios { TestClient }
import ./helpers {
  introduce, joined, move_region, newest_overlap_id, plan_for, set_regions, withdraw_plan,
}
import ./main { play_with_lists }
import ./overlaps

with scenarios

type Parting = by_edit | by_withdrawal | by_move

const explained = "Its overlap ended when a plan was changed or withdrawn, or a region was moved on the team's lists. A record stays closed for good, and any later overlap is a new one."

// The record's own screen, and its row in the table of overlaps.
fn read_by(author: TestClient, id: Str) -> (List<Text>, List<Text>) {
  tab = author.open_tab("/overlaps/{id}")
  expect tab.texts(css(".shared-part > *")) == ["This record is closed", explained]
  screen = tab.texts(css("main")) + [tab.title()]
  tab.visit("/overlaps")
  row = tab.texts(css("tbody tr:has([href$='{id}']) > *"))
  tab.close()
  (screen, row)
}

test "however a record closes, it reads the same for both once the plans overlap again"
    with test_tabs {
  set_time_limit(5m)
  play_with_lists(() => {
    (ann, bo, parting) = (joined("ann"), joined("bo"), each(Parting.all))
    anns_plan = plan_for(ann, ["Greenland"])
    _ = plan_for(bo, [if parting is :by_move { "Global" } else { "Greenland" }])
    id = newest_overlap_id(ann)
    introduce(ann, bo, id)

    match parting {
      :by_edit => set_regions(ann, anns_plan, ["Alaska"])
      :by_withdrawal => withdraw_plan(ann, anns_plan)
      :by_move => move_region("Greenland", none)
    }

    apart = [ann, bo].map(author => read_by(author, id))
    expect apart.map(((_, row)) => (row[0], row[3]))
      == [("Closed record", "bo"), ("Closed record", "ann")]

    match parting {
      :by_edit => set_regions(ann, anns_plan, ["Greenland"])
      :by_withdrawal => _ = plan_for(ann, ["Greenland"])
      :by_move => move_region("Greenland", "Global")
    }

    expect [ann, bo].map(author => read_by(author, id)) == apart
    for author in [ann, bo] {
      expect author.send(Server.overlaps.mine()).map(it => (it.other is none, it.shared is none))
        == [(true, false), (false, true)]
    }
  })
}
