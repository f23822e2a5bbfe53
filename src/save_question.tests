// The question before an edit that can end an overlap.
import tasks
import test_tabs { BrowserTab, css }
import server/scenarios { checkpoint, wait }
import ../share/months { Span, month, years }
import ./helpers {
  Pair, add_region, confirm_as, grown, in_words, introduce, joined, mail_to, mailed,
  newest_overlap_id, open_edit_form, outline_for, overlapping_pair, plan_edit, plan_for, propose_as,
  regions_edit, registered, remove_region, revise_plan, say, shared_with, withdraw_plan,
}
import ./main { play_with_lists }
import ./overlaps
import ./plans

with scenarios

test "an edit that can end an overlap is held back, and one that can't is saved" {
  play_with_lists(() => {
    (ann, bo) = (joined("ann"), joined("bo"))
    id = plan_for(ann, ["Alaska", "Greenland"])
    _ = plan_for(bo, ["Greenland"])
    (was, since) = (ann.send(Server.plans.one(id)), checkpoint())

    ending = regions_edit(ann, id, ["Alaska"])
    expect ann.send(Server.plans.revise_if_safe(id, ending)) fails e and e.code == "at_risk"
    expect ann.send(Server.plans.at_risk(id, ending)).map(it => in_words(it.shared))
      == ["Greenland"]
    expect ann.send(Server.plans.one(id)) == was and shared_with(bo) == ["Greenland"]
    expect mailed(since) == [[], [], []]

    harmless = regions_edit(ann, id, ["Greenland"])
    expect ann.send(Server.plans.at_risk(id, harmless)).is_empty()
    _ = ann.send(Server.plans.revise_if_safe(id, harmless))
    expect in_words(ann.send(Server.plans.one(id)).scope) == "Greenland"
  })
}

test "a stale or invalid edit is refused as that, even if it would end an overlap" {
  play_with_lists(() => {
    ann = joined("ann")
    id = plan_for(ann, ["Alaska", "Greenland"])
    _ = plan_for(joined("bo"), ["Greenland"])
    stale = regions_edit(ann, id, ["Alaska"])
    revise_plan(ann, id, outline => outline.title = "Melt seasons")
    too_late = plan_edit(ann, id, outline => outline.months = years(2020, 2027))
    made_up = plan_edit(ann, id, outline => outline.regions = ["made-up"])

    for change in [stale, too_late, made_up] {
      refusal = ann.post_call(Server.plans.revise(id, change))
      expect refusal.status() != 200
      expect ann.post_call(Server.plans.revise_if_safe(id, change)).body == refusal.body
      expect ann.post_call(Server.plans.at_risk(id, change)).body == refusal.body
    }
  })
}

test "an overlap that begins just as an edit is sent is never ended unasked" {
  play_with_lists(() => {
    (ann, bo) = (joined("ann"), joined("bo"))
    id = plan_for(ann, ["Alaska", "Greenland"])
    racing = [
      ann.new_call(Server.plans.revise_if_safe(id, regions_edit(ann, id, ["Alaska"]))),
      bo.new_call(Server.plans.register(outline_for(bo, "Firn", ["Greenland"], years(2010, 2015)))),
    ]

    simulate(only: [], () => {
      since = checkpoint()
      statuses = tasks.map_index(2, i => racing[i].send().status())

      // Ann is mailed of an overlap even if it has since ended.
      outcome = (statuses, shared_with(ann), mailed(since)[0].size)
      expect outcome == ([200, 200], [], 0) or outcome == ([400, 200], ["Greenland"], 1)
    })
  })
}

// ## Through the page

const closes = "The record of an introduction closes for good when its overlap ends."
const usual = "Jan 2010 – Dec 2015"

// Presses "Save plan", and returns the question's entries. There are none if it isn't asked.
fn press_save(tab: BrowserTab) -> List<Text> {
  tab.click("Save plan")
  listed = tab.texts(css("dialog li"))
  expect tab.is_visible("Save this change?") == not listed.is_empty()
  expect tab.is_visible("It can end these overlaps:") == not listed.is_empty()
  listed
}

// The regions and months on the plan's screen, which is where a save leads.
fn saved_as(tab: BrowserTab) -> List<Text> { tab.texts(css(".facts dd"))[1..] }

const in_greenland = "Greenland {usual} Nobody has asked"

test "an author is asked before an edit ends an overlap, and can keep editing or save anyway"
    with test_tabs {
  play_with_lists(() => {
    Pair { ann, bo, anns_plan, .. } = overlapping_pair()
    (tab, since) = (open_edit_form(ann, anns_plan), checkpoint())
    (anns, bos) = (ann.send(Server.plans.one(anns_plan)), bo.send(Server.overlaps.mine()))
    remove_region(tab, "Greenland")
    tab.type("Working title", "Surges")
    expect press_save(tab) == [in_greenland] and not tab.is_visible(closes)

    match each("button", "escape", "enter", "reload") {
      "button" => tab.click("Keep editing")
      "reload" => tab.reload()
      key => tab.press(key)
    }

    expect not tab.is_visible("Save this change?") and tab.value("Working title") == "Surges"
    expect tab.is_visible("Remove: Alaska") and not tab.is_visible("Remove: Greenland")
    expect ann.send(Server.plans.one(anns_plan)) == anns and bo.send(Server.overlaps.mine()) == bos
    expect mailed(since) == [[], [], []]

    expect press_save(tab) == [in_greenland]
    tab.click("Save anyway")
    expect tab.texts(css("h1")) == ["Surges"] and saved_as(tab)[0] == "Alaska"
    expect shared_with(ann).is_empty() and shared_with(bo).is_empty()
    expect mailed(since) == [[], [], []]
  })
}

test "an edit that leaves an overlap alone, shrinks it or grows it is saved at once"
    with test_tabs {
  play_with_lists(() => {
    Pair { ann, anns_plan, .. } = overlapping_pair()
    (tab, since) = (open_edit_form(ann, anns_plan), checkpoint())
    tab.type("Working title", "Surges")
    expect press_save(tab).is_empty() and tab.texts(css("h1")) == ["Surges"]

    tab.click("Edit")
    remove_region(tab, "Alaska")
    expect press_save(tab).is_empty() and saved_as(tab)[0] == "Greenland"

    end_in(tab, "Jan", "2010")
    expect press_save(tab).is_empty() and saved_as(tab)[1] == "Jan 2005 – Jan 2010 (61 months)"
    expect mailed(since) == [[], [], []]

    end_in(tab, "Dec", "2018")
    expect press_save(tab).is_empty() and mailed(since) == [[], [grown], []]

    end_in(tab, "Dec", "2009")
    expect press_save(tab) == ["Greenland Jan 2010 – Dec 2018 Nobody has asked"]
  })
}

fn end_in(tab: BrowserTab, month: Str, year: Str) {
  tab.click("Edit")
  tab.type("Last month", month)
  tab.type("Last year", year)
}

test "an overlap of just one month is asked about when an edit leaves that month out"
    with test_tabs {
  play_with_lists(() => {
    (ann, bo) = (joined("ann"), joined("bo"))
    _ = plan_for(ann, ["Greenland"])
    span = Span { first: month(2015, 12), last: month(2020, 12) }
    bos_plan = registered(bo, "Firn", ["Greenland"], span)
    expect ann.open_tab("/overlaps/{newest_overlap_id(ann)}").texts(css(".shared-part > *"))
      == ["An overlap in Greenland", "Ice sheet mass balance · Dec 2015 · 1 month"]

    tab = open_edit_form(bo, bos_plan)
    tab.type("First month", "Jan")
    tab.type("First year", "2016")
    expect press_save(tab) == ["Greenland Dec 2015 Nobody has asked"]
    tab.click("Save anyway")
    expect shared_with(ann).is_empty()
  })
}

test "the question has each overlap's status, names only those who have met, and skips closed records"
    with test_tabs {
  play_with_lists(() => {
    (ann, bo, cy, di) = (joined("ann"), joined("bo"), joined("cy"), joined("di"))
    id = plan_for(ann, ["Alaska", "Greenland", "Patagonia"])
    for (author, region) in [(bo, "Greenland"), (cy, "Alaska"), (di, "Patagonia")] {
      _ = plan_for(author, [region])
    }

    [with_di, with_cy, with_bo] =
      ann.send(Server.overlaps.mine()) else panic("Ann should have three")
    introduce(ann, bo, with_bo.id)
    propose_as(ann, with_bo.id, :join_forces)
    confirm_as(bo, with_bo.id)
    say(cy, with_cy.id, :yes)
    (tab, dis) = (open_edit_form(ann, id), di.send(Server.overlaps.mine()))
    for region in ["Alaska", "Greenland"] { remove_region(tab, region) }
    expect press_save(tab)
      == ["Alaska {usual} They asked to meet", "Greenland, with bo {usual} Joining forces"]
    expect tab.is_visible(closes)

    tab.click("Save anyway")
    expect ann.send(Server.overlaps.mine()).map(it => (it.id, in_words(it.shared), it.stage))
      == [(with_di.id, "Patagonia", :open), (with_bo.id, "nothing", :joined)]
    expect shared_with(cy).is_empty() and di.send(Server.overlaps.mine()) == dis

    tab.click("Edit")
    tab.type("Subject", "Glacier mass loss")
    expect press_save(tab) == ["Patagonia {usual} Nobody has asked"] and not tab.is_visible(closes)
  })
}

test "narrowing a plan to a region's part lists only the overlaps outside that part"
    with test_tabs {
  play_with_lists(() => {
    ann = joined("ann")
    id = plan_for(ann, ["Antarctica"])
    for (name, region) in [("bo", "West Antarctica"), ("cy", "Global"), ("di", "East Antarctica")] {
      _ = plan_for(joined(name), [region])
    }

    (tab, since) = (open_edit_form(ann, id), checkpoint())
    remove_region(tab, "Antarctica")
    add_region(tab, "west ant")
    expect press_save(tab) == ["East Antarctica {usual} Nobody has asked"]
    tab.click("Save anyway")
    expect shared_with(ann) == ["West Antarctica", "West Antarctica"]
    expect mailed(since) == [[], [], []] and mail_to("di", since).is_empty()
  })
}

test "the question goes by this plan's overlaps at the press, and saves even if they then change"
    with test_tabs {
  play_with_lists(() => {
    (ann, bo) = (joined("ann"), joined("bo"))
    id = plan_for(ann, ["Alaska", "Greenland"])
    _ = registered(ann, "Surges", ["Greenland"], years(2010, 2015))
    tab = open_edit_form(ann, id)
    remove_region(tab, "Greenland")
    bos_plan = plan_for(bo, ["Greenland"])
    listed = press_save(tab)
    expect listed == [in_greenland]
    first_plans = ann.send(Server.overlaps.mine()).filter(it => it.plan_id == id).map(it => it.id)
    expect ann.send(Server.plans.at_risk(id, regions_edit(ann, id, ["Alaska"]))).map(it => it.id)
      == first_plans

    if each(true, false) { withdraw_plan(bo, bos_plan) } else { _ = plan_for(bo, ["Global"]) }
    wait(2s)
    expect tab.texts(css("dialog li")) == listed
    tab.click("Save anyway")
    expect saved_as(tab)[0] == "Alaska"
  })
}

test "a long list scrolls, and the buttons stay in view on a phone" with test_tabs {
  play_with_lists(() => {
    (ann, bo) = (joined("ann"), joined("bo"))
    id = plan_for(ann, ["Alaska", "Greenland"])
    for _ in 0..30 { _ = registered(bo, "Firn", ["Greenland"], years(2010, 2015)) }
    (tab, (width, height)) = (open_edit_form(ann, id), each((320, 568), (667, 375)))
    tab.resize(width, height)
    remove_region(tab, "Greenland")
    expect press_save(tab).size == 30

    tab.scroll_by(css("dialog ul"), 0.0, 10_000.0)
    for target in ["Keep editing", "Save anyway", css("dialog h2"), css("dialog li:last-child")] {
      box = tab.bounding_box(target)
      expect 0.0 <= box.x and box.x + box.width <= F64(width)
      expect 0.0 <= box.y and box.y + box.height <= F64(height)
    }
  })
}

test "an edit that swaps the shared part for more of the other's plan is listed, and goes on if saved"
    with test_tabs {
  play_with_lists(() => {
    Pair { ann, anns_plan, id, .. } = overlapping_pair()
    (tab, since) = (open_edit_form(ann, anns_plan), checkpoint())
    remove_region(tab, "Greenland")
    add_region(tab, "patag")
    expect press_save(tab) == [in_greenland]
    tab.click("Save anyway")
    expect in_words(ann.send(Server.overlaps.one(id)).shared) == "Patagonia"
    expect mailed(since) == [[], [grown], []]
  })
}

test "an invalid edit gets its usual words in place of the question" with test_tabs {
  play_with_lists(() => {
    Pair { ann, anns_plan, .. } = overlapping_pair()
    tab = open_edit_form(ann, anns_plan)
    for region in ["Alaska", "Greenland"] { remove_region(tab, region) }
    expect press_save(tab).is_empty() and tab.is_visible("Choose at least one region.")
    add_region(tab, "alas")
    tab.type("First year", "2002")
    expect press_save(tab).is_empty()
    expect tab.is_visible("Choose from the team's data months, Apr 2002 – Dec 2026.")
  })
}

test "an edit that goes stale isn't saved, even anyway, and the next press asks afresh"
    with test_tabs {
  play_with_lists(() => {
    Pair { ann, bo, anns_plan, .. } = overlapping_pair()
    tab = open_edit_form(ann, anns_plan)
    remove_region(tab, "Greenland")
    is_asked_first = each(true, false)
    if is_asked_first { tab.click("Save plan") }
    revise_plan(ann, anns_plan, outline => outline.title = "Extreme melt seasons")
    if each(true, false) { wait(2s) }
    tab.click(if is_asked_first { "Save anyway" } else { "Save plan" })
    expect tab.has_text(css("main form"), "because this has changed since")
    expect not tab.is_visible("Save this change?") and shared_with(bo) == ["Greenland"]
    expect press_save(tab) == [in_greenland]
  })
}

test "a double press doesn't answer the question" with test_tabs {
  play_with_lists(() => {
    Pair { ann, bo, anns_plan, .. } = overlapping_pair()
    tab = open_edit_form(ann, anns_plan)
    remove_region(tab, "Greenland")
    tab.double_click("Save plan")
    expect tab.is_visible("Save this change?") and shared_with(bo) == ["Greenland"]
  })
}

test "a press of “Save plan” while “Save anyway” is on its way does nothing" with test_tabs {
  play_with_lists(() => {
    Pair { ann, anns_plan, .. } = overlapping_pair()
    tab = open_edit_form(ann, anns_plan)
    remove_region(tab, "Greenland")
    tab.click("Save plan")
    tab.set_network(:late_request(5s))
    tab.click("Save anyway")
    wait(1s)
    expect press_save(tab).is_empty()
    wait(10s)
    expect saved_as(tab)[0] == "Alaska" and tab.texts(css("#notices, .form-error")).is_empty()
  })
}

// Once Bo has withdrawn, the same request would have nothing to hold it back.
test "a late copy of the request doesn't save an edit after “Keep editing”" with test_tabs {
  play_with_lists(() => {
    Pair { ann, bo, anns_plan, bos_plan, .. } = overlapping_pair()
    (tab, was) = (open_edit_form(ann, anns_plan), ann.send(Server.plans.one(anns_plan)))
    remove_region(tab, "Greenland")
    tab.set_network(each(:late_request(10s), :repeat(10s), :lost_reply(1)))
    tab.click("Save plan")
    wait(5s)
    tab.click("Keep editing")
    withdraw_plan(bo, bos_plan)
    wait(45s)
    expect ann.send(Server.plans.one(anns_plan)) == was
  })
}

test "an edit is saved with no question if its overlap goes before it can be listed"
    with test_tabs {
  play_with_lists(() => {
    Pair { ann, bo, anns_plan, bos_plan, .. } = overlapping_pair()
    tab = open_edit_form(ann, anns_plan)
    remove_region(tab, "Greenland")
    tab.set_network(:late_reply(1s), only: "revise_if_safe")
    tab.click("Save plan")
    expect shared_with(bo) == ["Greenland"]
    withdraw_plan(bo, bos_plan)
    wait(5s)
    expect saved_as(tab)[0] == "Alaska"
  })
}
