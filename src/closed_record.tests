// The closed record of an introduction, which is what's left once its plans stop overlapping.
import calls { Edit }
import tasks
import test_tabs { css }
import server/scenarios { TestClient, becomes_true, checkpoint, kill, start, wait }
import ../share/months { Span, years }
import ./account
import ./decisions { ShownDecision }
import ./helpers {
  Pair, answering, confirm_as, decided_pair, found, ice, in_words, introduce, introduced_pair,
  joined, mail_about, mail_to, mailed, move_region, newest_overlap_id, outline_for,
  overlapping_pair, plan_edit, plan_for, propose_as, registered, revise_plan, say, set_regions,
  shared_with, signed_in, stage, thwaites, update_term, with_loose_glacier, withdraw_plan,
}
import ./lists
import ./main { play_with_lists }
import ./overlaps { ShownOverlap }
import ./plans

with scenarios

const earthquakes = "Earthquake deformation"

fn turn_to_earthquakes(author: TestClient, plan_id: Str, span: Span) {
  now = outline_for(author, "About earthquakes", ["Alaska"], span, earthquakes)
  revise_plan(author, plan_id, outline => outline = now)
}

// This closes their record, and starts a new overlap.
fn both_turn_to_earthquakes(pair: Pair) {
  turn_to_earthquakes(pair.bo, pair.bos_plan, years(2015, 2020))
  turn_to_earthquakes(pair.ann, pair.anns_plan, years(2010, 2018))
}

test "two who have met and changed their plans get a new, anonymous overlap if their plans meet again" {
  play_with_lists(() => {
    pair = decided_pair()
    since = checkpoint()
    both_turn_to_earthquakes(pair)

    for (author, other_name) in [(pair.ann, "bo"), (pair.bo, "ann")] {
      listed = author.send(Server.overlaps.mine())
      expect listed.map(it => (it.other?.name else "Anonymous", in_words(it.shared), it.stage)) == [
        ("Anonymous", "Earthquake deformation in Alaska, Jan 2015 – Dec 2018", :open),
        (other_name, "nothing", :separate),
      ]

      expect listed[1].id == pair.id and listed[1].other?.paper.scope.subject == ice
      expect listed.map(it => in_words(it.shared_so_far)) == ["nothing", "Greenland"]
    }

    new_id = newest_overlap_id(pair.bo)
    expect mail_to("bo", since) == [mail_about(new_id, found)]
    expect mail_to("ann", since).is_empty()
  })
}

// All that Ann is told of her overlaps, apart from ids and times.
fn told_to(ann: TestClient) -> List<ShownOverlap> {
  ann.send(Server.overlaps.mine()).map(it => ShownOverlap {
    ..it,
    id: "",
    plan_id: "",
    introduced_at: it.introduced_at.map(_ => Moment.epoch()),
    decision: it.decision.map(made => ShownDecision { ..made, at: Moment.epoch() }),
  })
}

test "a new overlap with an old partner looks just like a stranger's, after a withdrawal" {
  play_with_lists(() => {
    pair = decided_pair()
    both_turn_to_earthquakes(pair)
    with_bo = told_to(pair.ann)

    kill()
    start(["DATA=another"])
    signed_in("lead").send(Server.lists.add_suggestions())
    Pair { ann, bo, anns_plan, bos_plan, .. } = decided_pair()
    withdraw_plan(bo, bos_plan)
    _ = registered(joined("cy"), "Slip", ["Alaska"], years(2015, 2020), earthquakes)
    turn_to_earthquakes(ann, anns_plan, years(2010, 2018))
    expect with_bo.size == 2 and told_to(ann) == with_bo
  })
}

test "a record stays closed even if the plans go back to just what they were" {
  play_with_lists(() => {
    Pair { ann, bo, anns_plan, id, .. } = decided_pair()
    for span in [years(2021, 2022), years(2005, 2015)] {
      revise_plan(ann, anns_plan, outline => outline.months = span)
    }

    expect bo.send(Server.overlaps.mine()).map(it => (it.id == id, in_words(it.shared), it.stage))
      == [(false, "Greenland", :open), (true, "nothing", :separate)]
  })
}

test "an introduction stands through a move, and is closed for good by one that ends it" {
  play_with_lists(() => {
    (ann, bo, cy) = with_loose_glacier()
    move_region(thwaites, "West Antarctica")
    update_term(signed_in("lead"), "West Antarctica", it => it.is_retired = true)
    id = newest_overlap_id(ann)
    introduce(ann, bo, id)
    propose_as(ann, id, :join_forces)
    confirm_as(bo, id)
    wait(20s)

    (shown, since) = ([ann, bo].map(it => it.send(Server.overlaps.one(id))), checkpoint())
    move_region(thwaites, "East Antarctica")
    expect [ann, bo].map(it => it.send(Server.overlaps.one(id))) == shown
    expect shared_with(ann) == [thwaites, thwaites]
    expect shared_with(cy) == [thwaites, "East Antarctica"]
    expect mailed(since) == [[found], [], [found]]

    since_out = checkpoint()
    move_region(thwaites, none)
    expect shared_with(cy) == ["East Antarctica"] and mailed(since_out) == [[], [], []]
    expect ann.send(Server.overlaps.mine()).map(it => (in_words(it.shared), it.stage))
      == [("nothing", :joined)]

    move_region(thwaites, "Antarctica")
    expect mailed(since_out) == [[found], [found], []]
    for author in [ann, bo] {
      listed = author.send(Server.overlaps.mine())[..2]
      expect listed.map(it => (in_words(it.shared), it.stage, it.other is none))
        == [(thwaites, :open, true), ("nothing", :joined, false)]
    }
  })
}

test "a second introduction hands over the new plans, and each record has its own decision" {
  play_with_lists(() => {
    pair = decided_pair()
    Pair { ann, bo, id, .. } = pair
    both_turn_to_earthquakes(pair)
    new_id = newest_overlap_id(ann)
    introduce(ann, bo, new_id)
    propose_as(ann, id, :join_forces)
    confirm_as(bo, id)

    for author in [ann, bo] {
      [new, closed] = author.send(Server.overlaps.mine()) else panic("each should have two")
      expect new.other?.paper.scope.subject == earthquakes
        and new.stage is :introduced
        and new.decision is none
      expect closed.other?.paper.scope.subject == ice and closed.stage is :joined
      expect [new, closed].map(it => it.own.scope.subject) == [earthquakes, ice]
    }
  })
}

test "two who have met can still decide once a plan is withdrawn" {
  play_with_lists(() => {
    Pair { ann, bo, bos_plan, id, .. } = introduced_pair()
    withdraw_plan(bo, bos_plan)
    propose_as(bo, id, :join_forces)
    confirm_as(ann, id)
    expect stage(ann, id) is :joined and stage(bo, id) is :joined
  })
}

test "a closed record keeps the name that was handed over, and follows a renamed region" {
  play_with_lists(() => {
    (ann, bo) = (joined("ann"), joined("bo"))
    anns_plan = plan_for(ann, ["Greenland"])
    _ = plan_for(bo, ["Alaska", "Greenland"])
    id = newest_overlap_id(ann)
    introduce(ann, bo, id)
    withdraw_plan(ann, anns_plan)
    wait(20s)

    since = checkpoint()
    _ = bo.send(Server.account.rename(Edit.of("bo", "Bo Lindqvist")))
    update_term(signed_in("lead"), "Alaska", it => it.name = "Yukon")
    record = ann.send(Server.overlaps.one(id))
    expect record.shared is none and record.other?.name == "bo"
    expect in_words(record.other?.paper.scope) == "Greenland, Yukon"
    expect mailed(since) == [[], [], []]
  })
}

test "an agreement that races the edit that ends its overlap never names a later one" {
  play_with_lists(() => {
    Pair { ann, bo, anns_plan, id, .. } = overlapping_pair()
    say(ann, id, :yes)
    was = ann.send(Server.plans.one(anns_plan)).outline
    leaving = plan_edit(ann, anns_plan, outline => outline.months = years(2021, 2022))
    racing = [
      bo.new_call(answering(bo, id, :yes)),
      ann.new_call(Server.plans.revise(anns_plan, leaving)),
    ]

    simulate(only: [], () => {
      statuses = tasks.map_index(2, i => racing[i].send().status())
      revise_plan(ann, anns_plan, outline => outline = was)
      seen = bo.send(Server.overlaps.mine()).map(it => (in_words(it.shared), it.stage))
      expect (statuses == [200, 200] and seen == [("Greenland", :open), ("nothing", :introduced)])
        or (statuses == [404, 200] and seen == [("Greenland", :open)])
    })
  })
}

// ## Through the page

test "a closed record's screen has both plans as they were handed over" with test_tabs {
  play_with_lists(() => {
    pair = decided_pair()
    both_turn_to_earthquakes(pair)
    is_withdrawn = each(true, false)
    if is_withdrawn { withdraw_plan(pair.ann, pair.anns_plan) }

    tab = pair.ann.open_tab("/overlaps/{pair.id}")
    expect tab.texts(css("h1, .decided h2"))
      == ["This record is closed", "You and bo decided to continue separately"]
    expect tab.texts(css(".own-side :is(h3, dd)"))
      == ["Melt seasons", ice, "Alaska, Greenland", "Jan 2005 – Dec 2015 (132 months)"]
    expect tab.texts(css(".their-side :is(h3, dd)"))
      == ["Firn and runoff", ice, "Greenland, Patagonia", "Jan 2010 – Dec 2020 (132 months)"]
    expect tab.texts(css(".so-far dd")) == [ice, "Greenland", "Jan 2010 – Dec 2015 (72 months)"]
    expect not tab.screen().contains(earthquakes)
    expect tab.count(css(".own-side a")) == if is_withdrawn { 0 } else { 1 }

    expect pair.bo.send(Server.overlaps.one(pair.id)).own.title == "Firn and runoff"
  })
}

test "an introduction that has outlived its overlap is still shown, but isn't counted"
    with test_tabs {
  play_with_lists(() => {
    Pair { ann, bo, anns_plan, bos_plan, id } = introduced_pair()
    withdraw_plan(bo, bos_plan)
    tab = ann.open_tab("/")
    expect tab.texts(css(".plan-card .badge")) == ["No overlaps"]
    _ = registered(bo, "Surges", ["Alaska"], years(2005, 2006))
    expect becomes_true(2s, () => tab.texts(css(".plan-card .badge")) == ["1 overlap"])
    tab.visit("/plans/{anns_plan}")
    expect tab.texts(css(".overlap-list a")) == ["Alaska", "Closed record, with bo"]
    expect tab.count(css(".empty")) == 0

    bos_tab = bo.open_tab("/overlaps/{id}")
    expect bos_tab.texts(css("h1")) == ["This record is closed"]
    expect bos_tab.is_visible("You've withdrawn this plan.")
      and bos_tab.is_visible("Decide with ann")
  })
}

// ## Its words
// A record can't tell whether its plans overlap again, since that would unmask the new overlap's
// author, so all its words have to be true either way.

test "a closed record doesn't say that its plans no longer overlap, since they may again"
    with test_tabs {
  play_with_lists(() => {
    Pair { ann, bo, anns_plan, id, .. } = decided_pair()
    for span in [years(2021, 2022), years(2005, 2015)] {
      revise_plan(ann, anns_plan, outline => outline.months = span)
    }

    expect bo.open_tab("/overlaps/{id}").texts(css("h1")) == ["This record is closed"]
    expect ann.open_tab("/plans/{anns_plan}").texts(css(".overlap-list a"))
      == ["Greenland", "Closed record, with bo"]
  })
}

type Parting = by_edit | by_withdrawal | by_move

const explained = "Its overlap ended when a plan was changed or withdrawn, or a region was moved on the team's lists. A record stays closed for good, and any later overlap is a new one."

// The record's own screen, and its row in the table of overlaps.
fn read_by(author: TestClient, id: Str) -> (List<Text>, List<Text>) {
  tab = author.open_tab("/overlaps/{id}")
  expect tab.texts(css(".shared-part > *")) == ["This record is closed", explained]
  screen = tab.texts(css("main")) + [tab.title()]
  tab.visit("/overlaps")
  row = tab.texts(css("tbody tr:has([href$='{id}']) > *"))
  tab.close()
  (screen, row)
}

test "however a record closes, it reads the same for both once the plans overlap again"
    with test_tabs {
  set_time_limit(5m)
  play_with_lists(() => {
    (ann, bo, parting) = (joined("ann"), joined("bo"), each(Parting.all))
    anns_plan = plan_for(ann, ["Greenland"])
    _ = plan_for(bo, [if parting is :by_move { "Global" } else { "Greenland" }])
    id = newest_overlap_id(ann)
    introduce(ann, bo, id)

    match parting {
      :by_edit => set_regions(ann, anns_plan, ["Alaska"])
      :by_withdrawal => withdraw_plan(ann, anns_plan)
      :by_move => move_region("Greenland", none)
    }

    apart = [ann, bo].map(author => read_by(author, id))
    expect apart.map(((_, row)) => (row[0], row[3]))
      == [("Closed record", "bo"), ("Closed record", "ann")]

    match parting {
      :by_edit => set_regions(ann, anns_plan, ["Greenland"])
      :by_withdrawal => _ = plan_for(ann, ["Greenland"])
      :by_move => move_region("Greenland", "Global")
    }

    expect [ann, bo].map(author => read_by(author, id)) == apart
    for author in [ann, bo] {
      expect author.send(Server.overlaps.mine()).map(it => (it.other is none, it.shared is none))
        == [(true, false), (false, true)]
    }
  })
}
