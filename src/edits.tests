// What an edit shows the other author of an overlap, and what it mails them.
import tasks
import test_tabs { css }
import server/scenarios { TestClient, checkpoint, kill, set_peer, start, wait }
import ../share/months { Span, month, years }
import ./decisions { ShownDecision }
import ./helpers {
  Pair, answering, confirm_as, decided_pair, found, grown, ice, in_words, introduce, joined,
  mail_about, mail_to, newest_overlap_id, outline_for, overlapping_pair, plan_edit, propose_as,
  registered, revise_plan, say, set_regions, shown_to_both, signed_in, stage, withdraw_plan,
}
import ./lists
import ./main { play_with_lists }
import ./overlaps { ShownOverlap }
import ./plans { Outline }

with scenarios

const earthquakes = "Earthquake deformation"

// ## Closed records

fn turn_to_earthquakes(author: TestClient, plan_id: Str, span: Span) {
  now = outline_for(author, "About earthquakes", ["Alaska"], span, earthquakes)
  revise_plan(author, plan_id, outline => outline = now)
}

// This closes their record, and starts a new overlap.
fn both_turn_to_earthquakes(pair: Pair) {
  turn_to_earthquakes(pair.bo, pair.bos_plan, years(2015, 2020))
  turn_to_earthquakes(pair.ann, pair.anns_plan, years(2010, 2018))
}

test "two who have met and changed their plans get a new, anonymous overlap if their plans meet again" {
  play_with_lists(() => {
    pair = decided_pair()
    since = checkpoint()
    both_turn_to_earthquakes(pair)

    for (author, other_name) in [(pair.ann, "bo"), (pair.bo, "ann")] {
      listed = author.send(Server.overlaps.mine())
      expect listed.map(it => (it.other?.name else "Anonymous", in_words(it.shared), it.stage)) == [
        ("Anonymous", "Earthquake deformation in Alaska, Jan 2015 – Dec 2018", :open),
        (other_name, "nothing", :separate),
      ]

      expect listed[1].id == pair.id and listed[1].other?.paper.scope.subject == ice
      expect listed.map(it => in_words(it.shared_so_far)) == ["nothing", "Greenland"]
    }

    new_id = newest_overlap_id(pair.bo)
    expect mail_to("bo", since) == [mail_about(new_id, found)]
    expect mail_to("ann", since).is_empty()
  })
}

// All that Ann is told of her overlaps, apart from ids and times.
fn told_to(ann: TestClient) -> List<ShownOverlap> {
  ann.send(Server.overlaps.mine()).map(it => ShownOverlap {
    ..it,
    id: "",
    plan_id: "",
    introduced_at: it.introduced_at.map(_ => Moment.epoch()),
    decision: it.decision.map(made => ShownDecision { ..made, at: Moment.epoch() }),
  })
}

test "a new overlap with an old partner looks just like a stranger's, after a withdrawal" {
  play_with_lists(() => {
    pair = decided_pair()
    both_turn_to_earthquakes(pair)
    with_bo = told_to(pair.ann)

    kill()
    start(["DATA=another"])
    signed_in("lead").send(Server.lists.add_suggestions())
    Pair { ann, bo, anns_plan, bos_plan, .. } = decided_pair()
    withdraw_plan(bo, bos_plan)
    _ = registered(joined("cy"), "Slip", ["Alaska"], years(2015, 2020), earthquakes)
    turn_to_earthquakes(ann, anns_plan, years(2010, 2018))
    expect with_bo.size == 2 and told_to(ann) == with_bo
  })
}

test "a record stays closed even if the plans go back to just what they were" {
  play_with_lists(() => {
    Pair { ann, bo, anns_plan, id, .. } = decided_pair()
    for span in [years(2021, 2022), years(2005, 2015)] {
      revise_plan(ann, anns_plan, outline => outline.months = span)
    }

    expect bo.send(Server.overlaps.mine()).map(it => (it.id == id, in_words(it.shared), it.stage))
      == [(false, "Greenland", :open), (true, "nothing", :separate)]
  })
}

test "a second introduction hands over the new plans, and each record has its own decision" {
  play_with_lists(() => {
    pair = decided_pair()
    Pair { ann, bo, id, .. } = pair
    both_turn_to_earthquakes(pair)
    new_id = newest_overlap_id(ann)
    introduce(ann, bo, new_id)
    propose_as(ann, id, :join_forces)
    confirm_as(bo, id)

    for author in [ann, bo] {
      [new, closed] = author.send(Server.overlaps.mine()) else panic("each should have two")
      expect new.other?.paper.scope.subject == earthquakes
        and new.stage is :introduced
        and new.decision is none
      expect closed.other?.paper.scope.subject == ice and closed.stage is :joined
      expect [new, closed].map(it => it.own.scope.subject) == [earthquakes, ice]
    }
  })
}

test "a closed record's screen has both plans as they were handed over" with test_tabs {
  play_with_lists(() => {
    pair = decided_pair()
    both_turn_to_earthquakes(pair)
    is_withdrawn = each(true, false)
    if is_withdrawn { withdraw_plan(pair.ann, pair.anns_plan) }

    tab = pair.ann.open_tab("/overlaps/{pair.id}")
    expect tab.texts(css("h1, .decided h2"))
      == ["This record is closed", "You and bo decided to continue separately"]
    expect tab.texts(css(".own-side :is(h3, dd)"))
      == ["Melt seasons", ice, "Alaska, Greenland", "Jan 2005 – Dec 2015 (132 months)"]
    expect tab.texts(css(".their-side :is(h3, dd)"))
      == ["Firn and runoff", ice, "Greenland, Patagonia", "Jan 2010 – Dec 2020 (132 months)"]
    expect tab.texts(css(".so-far dd")) == [ice, "Greenland", "Jan 2010 – Dec 2015 (72 months)"]
    expect not tab.screen().contains(earthquakes)
    expect tab.count(css(".own-side a")) == if is_withdrawn { 0 } else { 1 }

    expect pair.bo.send(Server.overlaps.one(pair.id)).own.title == "Firn and runoff"
  })
}

test "a closed record doesn't say that its plans no longer overlap, since they may again"
    with test_tabs {
  play_with_lists(() => {
    Pair { ann, bo, anns_plan, id, .. } = decided_pair()
    for span in [years(2021, 2022), years(2005, 2015)] {
      revise_plan(ann, anns_plan, outline => outline.months = span)
    }

    expect bo.open_tab("/overlaps/{id}").texts(css("h1")) == ["This record is closed"]
    expect ann.open_tab("/plans/{anns_plan}").texts(css(".overlap-list a"))
      == ["Greenland", "Closed record, with bo"]
  })
}

test "an agreement that races the edit that ends its overlap never names a later one" {
  play_with_lists(() => {
    Pair { ann, bo, anns_plan, id, .. } = overlapping_pair()
    say(ann, id, :yes)
    was = ann.send(Server.plans.one(anns_plan)).outline
    leaving = plan_edit(ann, anns_plan, outline => outline.months = years(2021, 2022))
    racing = [
      bo.new_call(answering(bo, id, :yes)),
      ann.new_call(Server.plans.revise(anns_plan, leaving)),
    ]

    simulate(only: [], () => {
      statuses = tasks.map_index(2, i => racing[i].send().status())
      revise_plan(ann, anns_plan, outline => outline = was)
      seen = bo.send(Server.overlaps.mine()).map(it => (in_words(it.shared), it.stage))
      expect (statuses == [200, 200] and seen == [("Greenland", :open), ("nothing", :introduced)])
        or (statuses == [404, 200] and seen == [("Greenland", :open)])
    })
  })
}

// ## Shared so far

// Ann reads the whole of Bo's plan, and puts her own back as it was.
fn widen_and_narrow(pair: Pair) {
  everywhere = pair.ann.send(Server.lists.all()).regions.map(region => region.id)
  was = pair.ann.send(Server.plans.one(pair.anns_plan)).outline
  for now in [Outline { ..was, regions: everywhere, months: years(2003, 2025) }, was] {
    revise_plan(pair.ann, pair.anns_plan, outline => outline = now)
  }
}

test "an author whose plan is read by widening another is mailed, and can see what was read"
    with test_tabs {
  play_with_lists(() => {
    pair = overlapping_pair(anns_months: years(2012, 2014))
    since = checkpoint()
    widen_and_narrow(pair)
    expect mail_to("bo", since) == [mail_about(pair.id, grown)] and mail_to("ann", since).is_empty()

    if each(false, true) {
      kill()
      start([])
    }

    for author in [pair.ann, pair.bo] {
      tab = author.open_tab("/overlaps/{pair.id}")
      expect tab.texts(css(".shared-part > *"))
        == ["An overlap in Greenland", "{ice} · Jan 2012 – Dec 2014 · 36 months"]
      expect tab.texts(css(".so-far dd"))
        == [ice, "Greenland, Patagonia", "Jan 2010 – Dec 2020 (132 months)"]
      expect tab.has_text(css(".so-far"), "The other author could see")
    }
  })
}

test "only an edit that adds to what has been shared so far is mailed" {
  play_with_lists(() => {
    pair = overlapping_pair()
    Pair { ann, bo, anns_plan, bos_plan, id } = pair
    widen_and_narrow(pair)
    wait(20s)

    since = checkpoint()
    widen_and_narrow(pair)
    shown_before = ann.send(Server.overlaps.mine())
    revise_plan(bo, bos_plan, outline => outline.title = "Runoff")
    set_regions(bo, bos_plan, ["Arctic Ocean", "Patagonia", "Greenland"])
    expect ann.send(Server.overlaps.mine()) == shown_before
    expect mail_to("bo", since).is_empty()

    set_regions(ann, anns_plan, ["Arctic Ocean", "Alaska", "Greenland"])
    expect mail_to("bo", since) == [mail_about(id, grown)] and mail_to("ann", since).is_empty()
    expect shown_to_both(pair.ann, pair.bo)
      == ("Arctic Ocean, Greenland", "Arctic Ocean, Greenland, Patagonia, Jan 2010 – Dec 2020")
  })
}

test "an author who has declined is told of one more month, and isn't asked again" with test_tabs {
  play_with_lists(() => {
    pair = overlapping_pair()
    Pair { ann, bo, anns_plan, id, .. } = pair
    say(ann, id, :yes)
    say(bo, id, :no)
    wait(20s)

    since = checkpoint()
    revise_plan(ann, anns_plan, outline => outline.months.last = month(2016, 1))
    expect mail_to("bo", since) == [mail_about(id, grown)] and stage(bo, id) is :you_declined
    expect shown_to_both(pair.ann, pair.bo) == ("Greenland, Jan 2010 – Jan 2016", "nothing")

    tab = bo.open_tab("/overlaps/{id}")
    expect tab.is_visible("You declined to meet") and not tab.is_visible("Shared so far")
  })
}

test "an introduction and its decision stand while the overlap grows" {
  play_with_lists(() => {
    pair = decided_pair()
    since = checkpoint()
    set_regions(pair.ann, pair.anns_plan, ["Patagonia", "Alaska", "Greenland"])
    expect mail_to("bo", since) == [mail_about(pair.id, grown)]
    expect shown_to_both(pair.ann, pair.bo) == ("Greenland, Patagonia", "nothing")

    for (author, other_name) in [(pair.ann, "bo"), (pair.bo, "ann")] {
      shown = author.send(Server.overlaps.one(pair.id))
      expect shown.other?.name == other_name and shown.stage is :separate
    }
  })
}

test "an overlap that grows and then ends while the relay is down is still mailed" {
  play_with_lists(() => {
    pair = overlapping_pair()
    set_peer("smtp", :down)
    widen_and_narrow(pair)
    withdraw_plan(pair.ann, pair.anns_plan)
    wait(20s)

    since = checkpoint()
    set_peer("smtp", :ok)
    wait(15m)
    expect mail_to("bo", since) == [mail_about(pair.id, grown)]
    expect pair.bo.send(Server.overlaps.mine()).is_empty()
  })
}
