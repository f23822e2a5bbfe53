// What an overlap has shared so far, and when its authors are mailed that it has grown.
import test_tabs { css }
import server/scenarios { TestClient, checkpoint, kill, set_peer, start, wait }
import ../share/months { month, years }
import ./helpers {
  Pair, decided_pair, grown, ice, in_words, joined, list_region, mail_about, mail_to, mailed,
  move_region, newest_overlap_id, overlapping_pair, plan_for, revise_plan, say, set_regions, stage,
  thwaites, withdraw_plan,
}
import ./lists
import ./main { play_with_lists }
import ./overlaps
import ./plans { Outline }

with scenarios

// What their one overlap shares now and, if that's more, so far. Both have to be shown the same.
fn shown_to_both(ann: TestClient, bo: TestClient) -> (Text, Text) {
  [anns] = ann.send(Server.overlaps.mine()) else panic("Ann should have one")
  [bos] = bo.send(Server.overlaps.mine()) else panic("Bo should have one")
  expect anns.shared == bos.shared and anns.shared_so_far == bos.shared_so_far
  (in_words(anns.shared), in_words(anns.shared_so_far))
}

// ## Edits

// Ann reads the whole of Bo's plan, and puts her own back as it was.
fn widen_and_narrow(pair: Pair) {
  everywhere = pair.ann.send(Server.lists.all()).regions.map(region => region.id)
  was = pair.ann.send(Server.plans.one(pair.anns_plan)).outline
  for now in [Outline { ..was, regions: everywhere, months: years(2003, 2025) }, was] {
    revise_plan(pair.ann, pair.anns_plan, outline => outline = now)
  }
}

test "an author whose plan is read by widening another is mailed, and can see what was read"
    with test_tabs {
  play_with_lists(() => {
    pair = overlapping_pair(anns_months: years(2012, 2014))
    since = checkpoint()
    widen_and_narrow(pair)
    expect mail_to("bo", since) == [mail_about(pair.id, grown)] and mail_to("ann", since).is_empty()

    if each(false, true) {
      kill()
      start([])
    }

    for author in [pair.ann, pair.bo] {
      tab = author.open_tab("/overlaps/{pair.id}")
      expect tab.texts(css(".shared-part > *"))
        == ["An overlap in Greenland", "{ice} · Jan 2012 – Dec 2014 · 36 months"]
      expect tab.texts(css(".so-far dd"))
        == [ice, "Greenland, Patagonia", "Jan 2010 – Dec 2020 (132 months)"]
      expect tab.has_text(css(".so-far"), "The other author could see")
    }
  })
}

test "only an edit that adds to what has been shared so far is mailed" {
  play_with_lists(() => {
    pair = overlapping_pair()
    Pair { ann, bo, anns_plan, bos_plan, id } = pair
    widen_and_narrow(pair)
    wait(20s)

    since = checkpoint()
    widen_and_narrow(pair)
    shown_before = ann.send(Server.overlaps.mine())
    revise_plan(bo, bos_plan, outline => outline.title = "Runoff")
    set_regions(bo, bos_plan, ["Arctic Ocean", "Patagonia", "Greenland"])
    expect ann.send(Server.overlaps.mine()) == shown_before
    expect mail_to("bo", since).is_empty()

    set_regions(ann, anns_plan, ["Arctic Ocean", "Alaska", "Greenland"])
    expect mail_to("bo", since) == [mail_about(id, grown)] and mail_to("ann", since).is_empty()
    expect shown_to_both(pair.ann, pair.bo)
      == ("Arctic Ocean, Greenland", "Arctic Ocean, Greenland, Patagonia, Jan 2010 – Dec 2020")
  })
}

test "an author who has declined is told of one more month, and isn't asked again" with test_tabs {
  play_with_lists(() => {
    pair = overlapping_pair()
    Pair { ann, bo, anns_plan, id, .. } = pair
    say(ann, id, :yes)
    say(bo, id, :no)
    wait(20s)

    since = checkpoint()
    revise_plan(ann, anns_plan, outline => outline.months.last = month(2016, 1))
    expect mail_to("bo", since) == [mail_about(id, grown)] and stage(bo, id) is :you_declined
    expect shown_to_both(pair.ann, pair.bo) == ("Greenland, Jan 2010 – Jan 2016", "nothing")

    tab = bo.open_tab("/overlaps/{id}")
    expect tab.is_visible("You declined to meet") and not tab.is_visible("Shared so far")
  })
}

test "an introduction and its decision stand while the overlap grows" {
  play_with_lists(() => {
    pair = decided_pair()
    since = checkpoint()
    set_regions(pair.ann, pair.anns_plan, ["Patagonia", "Alaska", "Greenland"])
    expect mail_to("bo", since) == [mail_about(pair.id, grown)]
    expect shown_to_both(pair.ann, pair.bo) == ("Greenland, Patagonia", "nothing")

    for (author, other_name) in [(pair.ann, "bo"), (pair.bo, "ann")] {
      shown = author.send(Server.overlaps.one(pair.id))
      expect shown.other?.name == other_name and shown.stage is :separate
    }
  })
}

test "an overlap that grows and then ends while the relay is down is still mailed" {
  play_with_lists(() => {
    pair = overlapping_pair()
    set_peer("smtp", :down)
    widen_and_narrow(pair)
    withdraw_plan(pair.ann, pair.anns_plan)
    wait(20s)

    since = checkpoint()
    set_peer("smtp", :ok)
    wait(15m)
    expect mail_to("bo", since) == [mail_about(pair.id, grown)]
    expect pair.bo.send(Server.overlaps.mine()).is_empty()
  })
}

test "shared so far is shortened by the lists as they stand, and an edit inside it isn't mailed" {
  play_with_lists(() => {
    (ann, bo, restarts) = (joined("ann"), joined("bo"), each(false, true))
    _ = plan_for(bo, ["Antarctica"])
    anns_plan = plan_for(ann, ["West Antarctica"])
    since = checkpoint()
    for step, shown in [
      ("Antarctica", "nothing"),
      ("East Antarctica", "Antarctica"),
      ("East Antarctica", "Antarctica, West Antarctica"),
    ] {
      if step < 2 {
        set_regions(ann, anns_plan, [shown.0])
      } else {
        move_region("West Antarctica", none)
      }

      expect mailed(since) == [[], [grown], []]
      if restarts {
        kill()
        start([])
      }

      expect shown_to_both(ann, bo) == shown
    }
  })
}

// ## Moves

test "a move that adds to an overlap is mailed to both, only once, and a refusal stands" {
  play_with_lists(() => {
    (ann, bo, glacier) = (joined("ann"), joined("bo"), "Jakobshavn Glacier")
    list_region(glacier)
    _ = plan_for(ann, ["Alaska", glacier])
    _ = plan_for(bo, ["Alaska", "Greenland"])
    id = newest_overlap_id(ann)
    say(ann, id, :yes)
    say(bo, id, :no)
    wait(20s)

    (since, both) = (checkpoint(), "Alaska, Jakobshavn Glacier")
    for is_inside in [true, false, true] {
      move_region(glacier, if is_inside { "Greenland" } else { none })
      expect shown_to_both(ann, bo) == if is_inside { (both, "nothing") } else { ("Alaska", both) }
      expect mailed(since) == [[grown], [grown], []] and stage(bo, id) is :you_declined
    }
  })
}

test "a move is mailed for a region that's new to the shared part, even inside an old one" {
  play_with_lists(() => {
    (ann, bo) = (joined("ann"), joined("bo"))
    list_region(thwaites)
    _ = plan_for(bo, ["Antarctica"])
    anns_plan = plan_for(ann, ["Antarctica"])
    set_regions(ann, anns_plan, ["East Antarctica", thwaites])

    since = checkpoint()
    move_region(thwaites, "West Antarctica")
    expect shown_to_both(ann, bo) == ("East Antarctica, Thwaites Glacier", "Antarctica")
    expect mailed(since) == [[grown], [grown], []]
  })
}
