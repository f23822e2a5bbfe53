import tasks
import test_tabs { css }
import server/scenarios { kill, start, wait }
import ./helpers {
  Pair, confirm_as, introduced_pair, joined, overlapping_pair, propose_as, say, seen_by, signed_in,
  stage, take_back_as,
}
import ./main { play_with_lists }
import ./overlaps

with scenarios

test "a decision takes both authors, and lasts through a restart" {
  play_with_lists(() => {
    Pair { ann, bo, id, .. } = introduced_pair()
    expect confirm_as(bo, id) fails e and e.message == "There's no proposal to confirm."
    propose_as(ann, id, :join_forces, "Ann leads.")
    expect confirm_as(ann, id) fails e
      and e.message == "The other author has to confirm your proposal."
    expect take_back_as(bo, id) fails e and e.message == "You have no proposal to take back."
    expect stage(ann, id) is :you_proposed and stage(bo, id) is :they_proposed

    confirm_as(bo, id)
    kill()
    start([])
    expect stage(ann, id) is :joined and stage(bo, id) is :joined
    expect bo.send(Server.overlaps.one(id)).decision?.note == "Ann leads."
  })
}

test "a decision stands until both agree on another" {
  play_with_lists(() => {
    Pair { ann, bo, id, .. } = introduced_pair()
    propose_as(ann, id, :join_forces)
    confirm_as(bo, id)
    propose_as(bo, id, :continue_separately)
    expect ann.send(Server.overlaps.one(id)).decision?.outcome == :join_forces
    take_back_as(bo, id)
    expect stage(ann, id) is :joined
    propose_as(bo, id, :continue_separately)
    confirm_as(ann, id)
    expect stage(bo, id) is :separate
  })
}

test "nothing is proposed before an introduction" {
  play_with_lists(() => {
    Pair { ann, id, .. } = overlapping_pair()
    say(ann, id, :yes)
    expect propose_as(ann, id, :join_forces) fails e
      and e.message == "You can only decide once you have both agreed to meet."
  })
}

test "nobody else can propose or confirm, not even the lead" {
  play_with_lists(() => {
    Pair { ann, bo, id, .. } = introduced_pair()
    propose_as(ann, id, :join_forces)
    seen = seen_by(bo, id)
    for other in [joined("cy"), signed_in("lead")] {
      expect other.send(Server.decisions.confirm(id, seen)) fails e and e.kind is :not_found
      expect other.send(Server.decisions.propose(id, seen, :join_forces, "")) fails e
        and e.kind is :not_found
    }
  })
}

test "a proposal that has been replaced isn't confirmed from a screen that's behind" {
  play_with_lists(() => {
    Pair { ann, bo, id, .. } = introduced_pair()
    propose_as(ann, id, :join_forces, "Bo leads.")
    stale = seen_by(bo, id)
    propose_as(ann, id, :join_forces, "Ann leads.")
    expect bo.send(Server.decisions.confirm(id, stale)) fails e and e.code == "changed_elsewhere"
  })
}

test "of two proposals that are made at once, one stands and the other is refused" {
  play_with_lists(() => {
    Pair { ann, bo, id, .. } = introduced_pair()
    proposals = [
      ann.new_call(Server.decisions.propose(id, seen_by(ann, id), :join_forces, "")),
      bo.new_call(Server.decisions.propose(id, seen_by(bo, id), :continue_separately, "")),
    ]

    simulate(only: [], () => {
      were_saved = tasks.map_index(2, i => proposals[i].send().status() == 200)
      expect were_saved[0] != were_saved[1]
      expect (stage(ann, id) is :you_proposed) == were_saved[0]
    })
  })
}

// ## Through the page

test "one proposes, the other counters, and both see what's confirmed" with test_tabs {
  play_with_lists(() => {
    pair = introduced_pair()
    (ann, bo) = (pair.ann.open_tab("/overlaps/{pair.id}"), pair.bo.open_tab("/overlaps/{pair.id}"))
    ann.click("Continue separately")
    ann.click("Propose")
    wait(2s)
    expect ann.is_visible("You proposed to continue separately") and not ann.is_visible("Confirm")
    expect bo.is_visible("ann proposes to continue separately")

    bo.click("Propose something else")
    bo.click("Join forces")
    bo.type("What you agreed (optional)", "Ann leads.")
    bo.click("Propose")
    wait(2s)
    expect ann.is_visible("bo proposes to join forces")
    ann.click("Confirm")
    wait(2s)
    expect ann.texts(css(".decided h2, blockquote"))
      == ["You and bo decided to join forces", "Ann leads."]
    expect bo.texts(css(".decided h2, blockquote"))
      == ["You and ann decided to join forces", "Ann leads."]
  })
}

test "a half-written note stays when the other's proposal arrives" with test_tabs {
  play_with_lists(() => {
    Pair { ann, bo, id, .. } = introduced_pair()
    tab = ann.open_tab("/overlaps/{id}")
    tab.type("What you agreed (optional)", "I take Alaska")
    propose_as(bo, id, :join_forces)
    wait(2s)
    expect tab.is_visible("bo proposes to join forces")
    expect tab.value("What you agreed (optional)") == "I take Alaska"
  })
}

test "Confirm is stopped once if the proposal has changed on the open screen" with test_tabs {
  play_with_lists(() => {
    Pair { ann, bo, id, .. } = introduced_pair()
    propose_as(ann, id, :join_forces, "Bo leads.")
    tab = bo.open_tab("/overlaps/{id}")
    propose_as(ann, id, :join_forces, "Ann leads.")
    wait(2s)
    tab.click("Confirm")
    expect tab.has_text(css("body"), "has changed since") and stage(bo, id) is :they_proposed
    tab.click("Confirm")
    expect stage(bo, id) is :joined
  })
}

test "a decision stays on the screen while a change is proposed, taken back and confirmed"
    with test_tabs {
  play_with_lists(() => {
    pair = introduced_pair()
    propose_as(pair.ann, pair.id, :continue_separately)
    wait(24h)
    confirm_as(pair.bo, pair.id)
    wait(24h)
    (ann, bo) = (pair.ann.open_tab("/overlaps/{pair.id}"), pair.bo.open_tab("/overlaps/{pair.id}"))
    expect ann.has_text(css(".decided"), "Recorded Mar 2, 2027")
    ann.click("Propose a change")
    ann.click("Cancel")
    expect ann.count(css("main form")) == 0

    ann.click("Propose a change")
    ann.click("Join forces")
    ann.type("What you agreed (optional)", "Ann leads.")
    ann.click("Propose")
    wait(2s)
    expect ann.count(css("main form")) == 0
      and ann.texts(css(".next-step h2"))
        == ["You and bo decided to continue separately", "You proposed to join forces"]
    expect bo.texts(css(".proposal blockquote")) == ["Ann leads."]
    expect bo.texts(css(".tally")) == ["1"] and ann.count(css(".tally")) == 0
    ann.click("Take back proposal")
    expect stage(pair.bo, pair.id) is :separate

    propose_as(pair.ann, pair.id, :join_forces)
    bo.reload()
    bo.click("Propose something else")
    bo.click("Confirm")
    expect bo.count(css("main form")) == 0
    bo.visit("/overlaps")
    expect bo.texts(css("tbody .badge")) == ["Joining forces"]
  })
}
