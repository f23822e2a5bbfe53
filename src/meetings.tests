import calls { Edit }
import tasks
import test_tabs { css }
import server/scenarios { TestClient, becomes_true, checkpoint, wait }
import ../share/months { years }
import ./account
import ./helpers {
  Pair, answering, found, grown, introduced_pair, joined, mail_about, mail_to, overlapping_pair,
  registered, requested, revise_plan, say, signed_in, stage, withdraw_plan,
}
import ./main { play_with_lists }
import ./overlaps
import ./plans

with scenarios

// Who this author has been told that the other is, and what they're writing.
fn known_to(author: TestClient, id: Str) -> Text? {
  author.send(Server.overlaps.one(id)).other.map(it => "{it.name}, {it.email}: {it.paper.title}")
}

test "either can ask, and neither is named until the other agrees" {
  play_with_lists(() => {
    Pair { ann, bo, id, .. } = overlapping_pair()
    (asker, asked) = if each(true, false) { (ann, bo) } else { (bo, ann) }
    for _ in 0..2 { say(asker, id, :yes) }
    expect stage(asker, id) is :you_asked and stage(asked, id) is :they_asked
    say(asked, id, :no)
    expect stage(asker, id) is :they_declined and stage(asked, id) is :you_declined
    expect known_to(ann, id) is none and known_to(bo, id) is none

    say(asked, id, :yes)
    expect known_to(ann, id) == "bo, bo@example.com: Firn and runoff"
    expect known_to(bo, id) == "ann, ann@example.com: Melt seasons"
  })
}

test "someone who has declined isn't asked again" {
  play_with_lists(() => {
    since = checkpoint()
    Pair { ann, bo, id, .. } = overlapping_pair()
    for _ in 0..2 { say(ann, id, :yes) }
    say(bo, id, :no)
    say(ann, id, :unanswered)
    say(ann, id, :yes)
    expect mail_to("bo", since).size == 1
  })
}

test "a refusal stands through edits, for as long as the plans overlap" {
  play_with_lists(() => {
    Pair { ann, bo, anns_plan, bos_plan, id } = overlapping_pair()
    say(ann, id, :yes)
    say(bo, id, :no)
    wait(20s)

    since = checkpoint()
    say(ann, id, :unanswered)
    revise_plan(ann, anns_plan, outline => outline.months = years(2018, 2022))
    revise_plan(bo, bos_plan, outline => outline.regions = [outline.regions[1]])
    say(ann, id, :yes)
    expect stage(ann, id) is :they_declined and stage(bo, id) is :you_declined
    expect mail_to("bo", since) == [mail_about(id, grown)]
  })
}

// NOTES.md says why a refusal isn't carried over.
test "a refusal ends with its overlap, and one that comes back is new to both" {
  play_with_lists(() => {
    Pair { ann, bo, anns_plan, id, .. } = overlapping_pair()
    say(ann, id, :yes)
    say(bo, id, :no)
    wait(20s)

    since = checkpoint()
    revise_plan(ann, anns_plan, outline => outline.months = years(2005, 2009))
    revise_plan(ann, anns_plan, outline => outline.months = years(2005, 2015))
    [again] = bo.send(Server.overlaps.mine()) else panic("Bo should have one")
    expect again.id != id and again.stage is :open and stage(ann, again.id) is :open

    say(ann, again.id, :yes)
    expect mail_to("bo", since).sorted() == [requested, found].map(it => mail_about(again.id, it))
  })
}

test "nobody else can answer, not even the lead" {
  play_with_lists(() => {
    Pair { ann, bo, id, .. } = overlapping_pair()
    say(ann, id, :yes)
    for other in [joined("cy"), signed_in("lead")] {
      expect other.send(answering(bo, id, :yes)) fails e and e.kind is :not_found
    }
  })
}

test "two who ask at the same moment are introduced" {
  play_with_lists(() => {
    Pair { ann, bo, id, .. } = overlapping_pair()
    asks = [ann, bo].map(author => author.new_call(answering(author, id, :yes)))
    simulate(only: [], () => {
      expect tasks.map_index(2, i => asks[i].send().status()) == [200, 200]
      expect stage(ann, id) is :introduced
    })
  })
}

test "a yes that races a withdrawal either introduces both or tells neither" {
  play_with_lists(() => {
    Pair { ann, bo, anns_plan, id, .. } = overlapping_pair()
    say(ann, id, :yes)
    outline = Seen.of(ann.send(Server.plans.one(anns_plan)).outline)
    racing = [
      bo.new_call(answering(bo, id, :yes)),
      ann.new_call(Server.plans.withdraw(anns_plan, outline)),
    ]

    simulate(only: [], () => {
      statuses = tasks.map_index(2, i => racing[i].send().status())
      listed = ann.send(Server.overlaps.mine()) + bo.send(Server.overlaps.mine())
      titles = listed.map(it => it.other?.paper.title else "")
      expect (statuses == [200, 200] and titles == ["Firn and runoff", "Melt seasons"])
        or (statuses == [404, 200] and titles.is_empty())
    })
  })
}

test "a request that was taken back can't be accepted or declined from a screen that's behind" {
  play_with_lists(() => {
    Pair { ann, bo, id, .. } = overlapping_pair()
    say(ann, id, :yes)
    (accepting, declining) = (answering(bo, id, :yes), answering(bo, id, :no))
    say(ann, id, :unanswered)
    expect bo.send(declining) fails e and e.message.starts_with("There's no request to decline.")
    bo.send(accepting)
    expect known_to(bo, id) is none and stage(ann, id) is :they_asked
  })
}

test "a request can't be taken back once it's accepted" {
  play_with_lists(() => {
    Pair { ann, id, .. } = introduced_pair()
    expect say(ann, id, each(:unanswered, :no)) fails e
      and e.message.contains("already been introduced")
  })
}

test "a yes is refused if the overlap has changed or ended since it was shown" {
  play_with_lists(() => {
    Pair { ann, bo, anns_plan, id, .. } = overlapping_pair()
    say(ann, id, :yes)
    accepting = answering(bo, id, :yes)
    revise_plan(ann, anns_plan, outline => outline.months = years(2005, 2010))
    expect bo.send(accepting) fails e and e.code == "changed_elsewhere"
    expect stage(bo, id) is :they_asked

    revise_plan(ann, anns_plan, outline => outline.months = years(2005, 2009))
    expect bo.send(accepting) fails e and e.kind is :not_found
    revise_plan(ann, anns_plan, outline => outline.months = years(2005, 2015))
    expect bo.send(Server.overlaps.mine()).map(it => it.stage) == [:open]
  })
}

test "an introduction doesn't pass on later edits or other plans, and outlives a withdrawal" {
  play_with_lists(() => {
    Pair { ann, bo, bos_plan, id, .. } = introduced_pair()
    revise_plan(bo, bos_plan, outline => outline.title = "A better idea")
    expect known_to(ann, id) == "bo, bo@example.com: Firn and runoff"

    _ = registered(bo, "Surges", ["Alaska"], years(2005, 2006))
    withdraw_plan(bo, bos_plan)
    [newer, older] = ann.send(Server.overlaps.mine()) else panic("Ann should have two")
    expect newer.other is none and newer.stage is :open
    expect older.other?.paper.title == "Firn and runoff" and older.shared is none
  })
}

test "both are introduced or neither is, even if the server crashes or its disk fails" {
  play_with_lists(() => {
    Pair { ann, bo, id, .. } = overlapping_pair()
    say(ann, id, :yes)
    (retrying, accepting) = (bo.with_header("idempotency-key", "k1"), answering(bo, id, :yes))
    _ = simulate(() => retrying.post_call(accepting))
    expect (known_to(ann, id) is none) == (known_to(bo, id) is none)
    retrying.send(accepting)
    expect stage(ann, id) is :introduced
  })
}

// ## Through the page

test "one asks, the other declines and then agrees, and both see the other's plan" with test_tabs {
  play_with_lists(() => {
    pair = overlapping_pair()
    (ann, bo) = (pair.ann.open_tab("/overlaps/{pair.id}"), pair.bo.open_tab("/overlaps/{pair.id}"))
    ann.click("Ask to meet")
    ann.click("Cancel")
    expect stage(pair.ann, pair.id) is :open
    ann.click("Ask to meet")
    ann.click("Send request")
    wait(2s)
    expect ann.is_visible("You've asked to meet")
      and bo.is_visible("The other author would like to meet")

    bo.click("Decline")
    wait(2s)
    expect ann.is_visible("They'd rather not meet for now")
    bo.click("Meet after all")
    bo.click("Yes, meet")
    expect becomes_true(2s, () => ann.texts(css(".their-side h3")) == ["Firn and runoff"])
    expect ann.texts(css(".their-side dd"))[1..]
      == ["Greenland, Patagonia", "Jan 2010 – Dec 2020 (132 months)"]
    expect ann.texts(css(".own-side dd"))[1..]
      == ["Alaska, Greenland", "Jan 2005 – Dec 2015 (132 months)"]
    expect bo.texts(css(".their-side a")) == ["ann@example.com"]
  })
}

test "a request is sent though its reply is lost, and can be taken back" with test_tabs {
  play_with_lists(() => {
    Pair { ann, bo, id, .. } = overlapping_pair()
    tab = ann.open_tab("/overlaps/{id}")
    tab.click("Ask to meet")
    tab.set_network(:lost_reply(1))
    tab.click("Send request")
    wait(45s)
    expect stage(bo, id) is :they_asked
    tab.click("Take back request")
    expect stage(bo, id) is :open
  })
}

test "someone whose taking back is overtaken by the other's yes is told so" with test_tabs {
  play_with_lists(() => {
    Pair { ann, bo, id, .. } = overlapping_pair()
    say(ann, id, :yes)
    (slow, quick) = (ann.open_tab("/overlaps/{id}"), bo.open_tab("/overlaps/{id}"))
    slow.set_network(:late_request(3s))
    slow.click("Take back request")
    quick.click("Agree to meet")
    quick.click("Introduce us")
    expect becomes_true(10s, () => slow.has_text(css("body"), "have already been introduced."))
    wait(10s)
    expect stage(ann, id) is :introduced
  })
}

test "each author is told where a request stands, and whose turn it is" with test_tabs {
  play_with_lists(() => {
    pair = overlapping_pair()
    (ann, bo) = (pair.ann.open_tab("/overlaps/{pair.id}"), pair.bo.open_tab("/overlaps/{pair.id}"))
    expect ann.is_visible("Someone on the team is planning this too")
      and bo.count(css(".tally")) == 0
    say(pair.ann, pair.id, :yes)
    wait(2s)
    expect bo.count(css(".your-turn")) == 1 and bo.texts(css(".tally")) == ["1"]
    expect ann.count(css(".your-turn, .tally")) == 0

    bo.click("Decline")
    wait(2s)
    expect bo.texts(css(".next-step h2")) == ["You declined to meet"]
    ann.click("Take back request")
    expect stage(pair.ann, pair.id) is :open and stage(pair.bo, pair.id) is :you_declined
  })
}

test "a yes says what it hands over, and is stopped once if the overlap has changed on screen"
    with test_tabs {
  play_with_lists(() => {
    Pair { ann, bo, anns_plan, id, .. } = overlapping_pair()
    say(ann, id, :yes)
    tab = bo.open_tab("/overlaps/{id}")
    is_asked_first = each(true, false)
    if is_asked_first { tab.click("Agree to meet") }
    revise_plan(ann, anns_plan, outline => outline.months = years(2005, 2010))
    wait(2s)
    if not is_asked_first { tab.click("Agree to meet") }
    expect tab.has_text(css("dialog"), "name, email address and whole plan. That can't be undone.")
    expect tab.has_text(css("dialog"), "handed over as it stands when the second author agrees.")
    tab.click("Introduce us")
    expect tab.has_text(css("body"), "has changed since") and known_to(ann, id) is none

    tab.click("Agree to meet")
    tab.click("Introduce us")
    expect stage(bo, id) is :introduced
  })
}

test "an introduction shows who the other is, what they had planned, and when" with test_tabs {
  play_with_lists(() => {
    Pair { ann, bo, anns_plan, bos_plan, id } = overlapping_pair()
    _ = bo.send(Server.account.rename(Edit.of("bo", "Bo Lindqvist")))
    revise_plan(bo, bos_plan, outline => outline.summary = "Where the meltwater goes.")
    say(bo, id, :yes)
    wait(24h)
    say(ann, id, :yes)
    wait(24h)

    tab = ann.open_tab("/overlaps/{id}")
    expect tab.texts(css(".their-side strong, .prose"))
      == ["Where the meltwater goes.", "Bo Lindqvist"]
    expect tab.attribute("bo@example.com", "href") == "mailto:bo@example.com"
    expect tab.has_text(css(".their-side small"), "introduced, Mar 2, 2027")
    tab.click("Melt seasons")
    expect tab.address() == "/plans/{anns_plan}"
  })
}
