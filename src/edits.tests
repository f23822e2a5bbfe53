// What an edit shows the other author of an overlap, and what it mails them.
import calls { Edit }
import tasks
import test_tabs { css }
import server/scenarios { TestClient, checkpoint, kill, set_peer, start, wait }
import ../share/months { Span, month, years }
import ./decisions { ShownDecision }
import ./helpers {
  Pair, answering, confirm_as, found, grown, id_named, in_words, introduce, joined, mail_about,
  mail_to, newest_overlap_id, outline_for, propose_as, registered, revise_plan, say, shown_to_both,
  signed_in, stage, withdraw_plan,
}
import ./lists
import ./main { play_with_lists }
import ./overlaps { ShownOverlap }
import ./plans { Outline }

with scenarios

const glaciers = "Glacier mass loss"
const earthquakes = "Earthquake deformation"

// What the two plans below share.
const at_first = "Glacier mass loss in Greenland, Jan 2010 – Dec 2012"

// Ann's plan lies inside Bo's. The mail about that has been sent.
fn glacier_pair() -> Pair {
  (ann, bo) = (joined("ann"), joined("bo"))
  bos_plan = registered(bo, "Firn", ["Greenland", "Alaska"], years(2005, 2020), glaciers)
  anns_plan = registered(ann, "Melt seasons", ["Greenland"], years(2010, 2012), glaciers)
  id = newest_overlap_id(ann)
  wait(20s)
  Pair { ann, bo, anns_plan, bos_plan, id }
}

// The same, once they've met and decided to continue separately.
fn separate_pair() -> Pair {
  pair = glacier_pair()
  introduce(pair.ann, pair.bo, pair.id)
  propose_as(pair.ann, pair.id, :continue_separately)
  confirm_as(pair.bo, pair.id)
  wait(20s)
  pair
}

fn move_plan(author: TestClient, id: Str, regions: [Str], span: Span, subject: Str = glaciers) {
  moved = outline_for(author, "About {subject}", regions, span, subject)
  revise_plan(author, id, outline => outline = moved)
}

fn move_both_to_earthquakes(pair: Pair) {
  move_plan(pair.bo, pair.bos_plan, ["Alaska"], years(2015, 2020), earthquakes)
  move_plan(pair.ann, pair.anns_plan, ["Alaska"], years(2010, 2018), earthquakes)
}

// ## Closed records

test "two who have met and moved on get a new, anonymous overlap if their plans meet again" {
  play_with_lists(() => {
    pair = separate_pair()
    since = checkpoint()
    move_both_to_earthquakes(pair)

    for (author, other_name) in [(pair.ann, "bo"), (pair.bo, "ann")] {
      listed = author.send(Server.overlaps.mine())
      expect listed.map(it => (it.other?.name else "Anonymous", in_words(it.shared), it.stage)) == [
        ("Anonymous", "Earthquake deformation in Alaska, Jan 2015 – Dec 2018", :open),
        (other_name, "nothing", :separate),
      ]

      expect listed[1].id == pair.id and listed[1].other?.paper.scope.subject == glaciers
      expect listed.map(it => in_words(it.shared_so_far)) == ["nothing", at_first]
    }

    new_id = newest_overlap_id(pair.bo)
    expect mail_to("bo", since) == [mail_about(new_id, found)]
    expect mail_to("ann", since).is_empty()
  })
}

// All that Ann is told of her overlaps, apart from ids and times.
fn told_to(ann: TestClient) -> List<ShownOverlap> {
  ann.send(Server.overlaps.mine()).map(it => ShownOverlap {
    ..it,
    id: "",
    plan_id: "",
    introduced_at: it.introduced_at.map(_ => Moment.epoch()),
    decision: it.decision.map(made => ShownDecision { ..made, at: Moment.epoch() }),
  })
}

test "a new overlap with an old partner looks just like a stranger's, after a withdrawal" {
  play_with_lists(() => {
    pair = separate_pair()
    move_both_to_earthquakes(pair)
    with_bo = told_to(pair.ann)

    kill()
    start(["DATA=another"])
    signed_in("lead").send(Server.lists.add_suggestions())
    Pair { ann, bo, anns_plan, bos_plan, .. } = separate_pair()
    withdraw_plan(bo, bos_plan)
    _ = registered(joined("cy"), "Slip", ["Alaska"], years(2015, 2020), earthquakes)
    move_plan(ann, anns_plan, ["Alaska"], years(2010, 2018), earthquakes)
    expect with_bo.size == 2 and told_to(ann) == with_bo
  })
}

test "a record stays closed even if the plans go back to just what they were" {
  play_with_lists(() => {
    Pair { ann, bo, anns_plan, id, .. } = separate_pair()
    for span in [years(2021, 2022), years(2010, 2012)] {
      revise_plan(ann, anns_plan, outline => outline.months = span)
    }

    expect bo.send(Server.overlaps.mine()).map(it => (it.id == id, in_words(it.shared), it.stage))
      == [(false, at_first, :open), (true, "nothing", :separate)]
  })
}

test "a second introduction hands over the new plans, and each record has its own decision" {
  play_with_lists(() => {
    pair = separate_pair()
    Pair { ann, bo, id, .. } = pair
    move_both_to_earthquakes(pair)
    new_id = newest_overlap_id(ann)
    introduce(ann, bo, new_id)
    propose_as(ann, id, :join_forces)
    confirm_as(bo, id)

    for author in [ann, bo] {
      [new, closed] = author.send(Server.overlaps.mine()) else panic("each should have two")
      expect new.other?.paper.scope.subject == earthquakes
        and new.stage is :introduced
        and new.decision is none
      expect closed.other?.paper.scope.subject == glaciers and closed.stage is :joined
      expect [new, closed].map(it => it.own.scope.subject) == [earthquakes, glaciers]
    }
  })
}

test "a closed record's screen has both plans as they were handed over" with test_tabs {
  play_with_lists(() => {
    pair = separate_pair()
    move_both_to_earthquakes(pair)
    is_withdrawn = each(true, false)
    if is_withdrawn { withdraw_plan(pair.ann, pair.anns_plan) }

    tab = pair.ann.open_tab("/overlaps/{pair.id}")
    expect tab.texts(css("h1, .decided h2"))
      == ["This record is closed", "You and bo decided to continue separately"]
    expect tab.texts(css(".own-side :is(h3, dd)"))
      == ["Melt seasons", glaciers, "Greenland", "Jan 2010 – Dec 2012 (36 months)"]
    expect tab.texts(css(".their-side :is(h3, dd)"))
      == ["Firn", glaciers, "Alaska, Greenland", "Jan 2005 – Dec 2020 (192 months)"]
    expect tab.texts(css(".so-far dd"))
      == [glaciers, "Greenland", "Jan 2010 – Dec 2012 (36 months)"]
    expect not tab.screen().contains(earthquakes)
    expect tab.count(css(".own-side a")) == if is_withdrawn { 0 } else { 1 }

    expect pair.bo.send(Server.overlaps.one(pair.id)).own.title == "Firn"
  })
}

test "a closed record doesn't say that its plans no longer overlap, since they may again"
    with test_tabs {
  play_with_lists(() => {
    Pair { ann, bo, anns_plan, id, .. } = separate_pair()
    for span in [years(2021, 2022), years(2010, 2012)] {
      revise_plan(ann, anns_plan, outline => outline.months = span)
    }

    expect bo.open_tab("/overlaps/{id}").texts(css("h1")) == ["This record is closed"]
    expect ann.open_tab("/plans/{anns_plan}").texts(css(".overlap-list a"))
      == ["Greenland", "Closed record, with bo"]
  })
}

test "an agreement that races the edit that ends its overlap never names a later one" {
  play_with_lists(() => {
    Pair { ann, bo, anns_plan, id, .. } = glacier_pair()
    say(ann, id, :yes)
    was = ann.send(Server.plans.one(anns_plan)).outline
    leaving = Edit.of(was, Outline { ..was, months: years(2021, 2022) })
    racing = [
      bo.new_call(answering(bo, id, :yes)),
      ann.new_call(Server.plans.revise(anns_plan, leaving)),
    ]

    simulate(only: [], () => {
      statuses = tasks.map_index(2, i => racing[i].send().status())
      revise_plan(ann, anns_plan, outline => outline = was)
      seen = bo.send(Server.overlaps.mine()).map(it => (in_words(it.shared), it.stage))
      expect (statuses == [200, 200] and seen == [(at_first, :open), ("nothing", :introduced)])
        or (statuses == [404, 200] and seen == [(at_first, :open)])
    })
  })
}

// ## Shared so far

// Ann reads the whole of Bo's plan, and puts her own back as it was.
fn widen_and_narrow(pair: Pair) {
  everywhere = pair.ann.send(Server.lists.all()).regions.map(region => region.id)
  was = pair.ann.send(Server.plans.one(pair.anns_plan)).outline
  for now in [Outline { ..was, regions: everywhere, months: years(2003, 2025) }, was] {
    revise_plan(pair.ann, pair.anns_plan, outline => outline = now)
  }
}

test "an author whose plan is read by widening another is mailed, and can see what was read"
    with test_tabs {
  play_with_lists(() => {
    pair = glacier_pair()
    since = checkpoint()
    widen_and_narrow(pair)
    expect mail_to("bo", since) == [mail_about(pair.id, grown)] and mail_to("ann", since).is_empty()

    if each(false, true) {
      kill()
      start([])
    }

    for author in [pair.ann, pair.bo] {
      tab = author.open_tab("/overlaps/{pair.id}")
      expect tab.texts(css(".shared-part > *"))
        == ["An overlap in Greenland", "Glacier mass loss · Jan 2010 – Dec 2012 · 36 months"]
      expect tab.texts(css(".so-far dd"))
        == [glaciers, "Alaska, Greenland", "Jan 2005 – Dec 2020 (192 months)"]
      expect tab.has_text(css(".so-far"), "The other author could see")
    }
  })
}

fn add_region(author: TestClient, plan_id: Str, name: Str) {
  region = id_named(author.send(Server.lists.all()), name)
  revise_plan(author, plan_id, outline => outline.regions.insert(0, region))
}

test "only an edit that adds to what has been shared so far is mailed" {
  play_with_lists(() => {
    pair = glacier_pair()
    Pair { ann, bo, anns_plan, bos_plan, id } = pair
    widen_and_narrow(pair)
    wait(20s)

    since = checkpoint()
    widen_and_narrow(pair)
    shown_before = ann.send(Server.overlaps.mine())
    revise_plan(bo, bos_plan, outline => outline.title = "Firn and runoff")
    add_region(bo, bos_plan, "Patagonia")
    expect ann.send(Server.overlaps.mine()) == shown_before
    expect mail_to("bo", since).is_empty()

    add_region(ann, anns_plan, "Patagonia")
    expect mail_to("bo", since) == [mail_about(id, grown)] and mail_to("ann", since).is_empty()
    expect shown_to_both(pair.ann, pair.bo)
      == (
        "Glacier mass loss in Greenland, Patagonia, Jan 2010 – Dec 2012",
        "Glacier mass loss in Alaska, Greenland, Patagonia, Jan 2005 – Dec 2020",
      )
  })
}

test "an author who has declined is told of one more month, and isn't asked again" with test_tabs {
  play_with_lists(() => {
    pair = glacier_pair()
    Pair { ann, bo, anns_plan, id, .. } = pair
    say(ann, id, :yes)
    say(bo, id, :no)
    wait(20s)

    since = checkpoint()
    revise_plan(ann, anns_plan, outline => outline.months.last = month(2013, 1))
    expect mail_to("bo", since) == [mail_about(id, grown)] and stage(bo, id) is :you_declined
    expect shown_to_both(pair.ann, pair.bo)
      == ("Glacier mass loss in Greenland, Jan 2010 – Jan 2013", "nothing")

    tab = bo.open_tab("/overlaps/{id}")
    expect tab.is_visible("You declined to meet") and not tab.is_visible("Shared so far")
  })
}

test "an introduction and its decision stand while the overlap grows" {
  play_with_lists(() => {
    pair = separate_pair()
    since = checkpoint()
    add_region(pair.ann, pair.anns_plan, "Alaska")
    expect mail_to("bo", since) == [mail_about(pair.id, grown)]
    expect shown_to_both(pair.ann, pair.bo)
      == ("Glacier mass loss in Alaska, Greenland, Jan 2010 – Dec 2012", "nothing")

    for (author, other_name) in [(pair.ann, "bo"), (pair.bo, "ann")] {
      shown = author.send(Server.overlaps.one(pair.id))
      expect shown.other?.name == other_name and shown.stage is :separate
    }
  })
}

test "an overlap that grows and then ends while the relay is down is still mailed" {
  play_with_lists(() => {
    pair = glacier_pair()
    set_peer("smtp", :down)
    widen_and_narrow(pair)
    withdraw_plan(pair.ann, pair.anns_plan)
    wait(20s)

    since = checkpoint()
    set_peer("smtp", :ok)
    wait(15m)
    expect mail_to("bo", since) == [mail_about(pair.id, grown)]
    expect pair.bo.send(Server.overlaps.mine()).is_empty()
  })
}
