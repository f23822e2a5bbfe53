// `two_worlds` plays a scene twice, changing only a secret, and fails if any query or mutation then
// sends an outsider something different.
import server/scenarios { Reply, TestClient, anonymous, move_clock, wait }
import server/two_worlds
import ../share/months { Span, years }
import ./helpers {
  Pair, confirm_as, ice, id_of, introduced_pair, joined, list_region, move_region, moving,
  newest_overlap_id, outline_for, plan_edit, propose_as, registered, revise_plan, say, set_disabled,
  set_regions, signed_in, take_back_as, update_term, withdraw_plan,
}
import ./main { play }
import ./people
import ./plan { Title }

with scenarios

// An author is meant to find more by saving a plan, so some scenes leave these out.
const plan_saves: [Str] = [
  "POST /_calls/plans/register",
  "POST /_calls/plans/revise",
  "POST /_calls/plans/revise_if_safe",
]

// The outsiders try every id and word that they've seen, so long lists would make these slow.
fn play_with_short_lists(scene: fn()) {
  play(() => {
    lead = signed_in("lead")
    lead.send(Server.lists.add(:subject, Details { name: ice }))
    for name in ["Alaska", "Greenland", "Patagonia"] {
      lead.send(Server.lists.add(:region, Details { name }))
    }

    scene()
  })
}

fn post_plan(author: TestClient, title: Title, regions: [Str], span: Span) -> Reply {
  var outline = outline_for(author, title, regions, span)
  outline.summary = "About {title}"
  author.post_call(Server.plans.register(outline))
}

fn post_edit(author: TestClient, id: Str, now: Outline) -> Reply {
  author.post_call(Server.plans.revise(id, plan_edit(author, id, outline => outline = now)))
}

// two_worlds can't make up these calls, since none works before an introduction.
fn try_to_decide(author: TestClient) {
  for id in author.send(Server.overlaps.mine()).map(it => it.id) {
    expect author.send(Server.decisions.propose(id, Seen.of(none), :join_forces, "")) fails _
    expect author.send(Server.decisions.confirm(id, Seen.of(none))) fails _
    expect author.send(Server.decisions.take_back(id, Seen.of(none))) fails _
  }
}

test "an author can't tell the other's title or remaining plan, even after asking to meet" {
  set_time_limit(5m)
  two_worlds.run(play_with_short_lists, worlds => {
    (ann, bo) = (joined("ann"), joined("bo"))
    melt = registered(ann, "Melt seasons", ["Alaska", "Greenland"], years(2005, 2015))
    _ = worlds.secretly_either(
      owner: bo,
      outsiders: [ann],
      () => post_plan(bo, "Firn", ["Alaska", "Greenland"], years(2010, 2015)),
      () => post_plan(bo, "Runoff", ["Patagonia", "Greenland", "Alaska"], years(2010, 2024)),
    )

    revise_plan(ann, melt, outline => outline.title = "Extreme melt seasons")
    say(ann, newest_overlap_id(ann), :yes)
    say(bo, newest_overlap_id(bo), :no)
    try_to_decide(ann)
  })
}

// Ann is meant to find more of a larger plan by widening her own, so she makes up no plans here.
test "an author can't tell whether the other chose just the shared region or a larger one" {
  set_time_limit(5m)
  two_worlds.run(play_with_short_lists, except: plan_saves, worlds => {
    (ann, bo, span) = (joined("ann"), joined("bo"), years(2010, 2015))
    list_region("Global")
    for name in ["Alaska", "Greenland"] { move_region(name, "Global") }
    _ = registered(ann, "Melt seasons", ["Greenland", "Alaska"], span)
    _ = worlds.secretly_either(
      owner: bo,
      outsiders: [ann],
      () => post_plan(bo, "Firn", ["Alaska", "Greenland"], span),
      () => post_plan(bo, "Firn", ["Global"], span),
    )

    _ = registered(ann, "Surges", ["Alaska"], span)
    say(ann, newest_overlap_id(ann), :yes)
    say(bo, newest_overlap_id(bo), :no)
  })
}

// Each edit would end the overlap in one world, and in the other meet the rest of Bo's plan.
test "an author can't find the other's remaining plan by trying edits that they don't save" {
  set_time_limit(5m)
  two_worlds.run(play_with_short_lists, except: plan_saves, worlds => {
    (ann, bo, span) = (joined("ann"), joined("bo"), years(2010, 2015))
    melt = registered(ann, "Melt seasons", ["Greenland"], span)
    _ = worlds.secretly_either(
      owner: bo,
      outsiders: [ann],
      () => post_plan(bo, "Firn", ["Greenland"], span),
      () => post_plan(bo, "Firn", ["Greenland", "Patagonia"], years(2010, 2020)),
    )

    was = ann.send(Server.plans.one(melt)).outline
    for (region, tried) in [("Patagonia", span), ("Greenland", years(2016, 2020))] {
      change = Edit.of(was, outline_for(ann, "Melt seasons", [region], tried))
      expect ann.send(Server.plans.revise_if_safe(melt, change)) fails e and e.code == "at_risk"
      expect ann.send(Server.plans.at_risk(melt, change)).size == 1
    }
  })
}

// The lead is meant to find a plan by registering one that overlaps it.
test "a lead can't tell whether a move starts or ends other people's overlaps" {
  set_time_limit(5m)
  two_worlds.run(play_with_short_lists, except: ["POST /_calls/plans/register"], worlds => {
    (lead, bo, span) = (signed_in("lead"), joined("bo"), years(2010, 2015))
    _ = registered(joined("ann"), "Melt seasons", ["Greenland"], span)
    _ = worlds.secretly(owner: bo, outsiders: [lead], () => post_plan(bo, "Firn", ["Alaska"], span))
    _ = lead.send(moving("Alaska", "Greenland"))
    _ = lead.send(moving("Alaska", none))
  })
}

test "a lead can't tell whether an account that they've disabled has missed any mail" {
  set_time_limit(5m)
  two_worlds.run(play_with_short_lists, except: ["POST /_calls/plans/register"], worlds => {
    (lead, bo, span) = (signed_in("lead"), joined("bo"), years(2010, 2015))
    for (name, region) in [("ann", "Greenland"), ("cy", "Alaska")] {
      _ = registered(joined(name), "Melt seasons", [region], span)
      set_disabled(name, true)
    }

    both: [Str] = ["Alaska", "Greenland"]
    _ = worlds.secretly(owner: bo, outsiders: [lead], () => post_plan(bo, "Firn", both, span))
    wait(20s)
    lead.send(Server.people.set_disabled(id_of(lead, "ann"), false))

    // two_worlds can't make up this call, which only works for someone who is invited.
    lead.send(Server.people.invite("Di", "di@example.com", :researcher))
    lead.send(Server.people.withdraw(id_of(lead, "di")))
  })
}

test "an author can't tell who is asking to meet, even if they're the lead" {
  set_time_limit(5m)
  two_worlds.run(play_with_short_lists, worlds => {
    (lead, bo, cy) = (signed_in("lead"), joined("bo"), joined("cy"))
    _ = worlds.secretly_either(
      owner: bo,
      outsiders: [lead],
      () => post_plan(bo, "Firn", ["Greenland"], years(2010, 2020)),
      () => post_plan(cy, "Firn", ["Greenland"], years(2010, 2020)),
    )

    _ = registered(lead, "Melt seasons", ["Greenland"], years(2005, 2015))
    asker = if bo.send(Server.plans.mine()).is_empty() { copy cy } else { copy bo }
    say(asker, newest_overlap_id(asker), :yes)
    try_to_decide(lead)
    say(lead, newest_overlap_id(lead), :no)
    say(asker, newest_overlap_id(asker), :unanswered)
  })
}

test "an author who has been introduced can't tell a later title or summary, even as they decide" {
  set_time_limit(5m)
  two_worlds.run(play_with_short_lists, worlds => {
    Pair { ann, bo, bos_plan, id, .. } = introduced_pair()
    was = bo.send(Server.plans.one(bos_plan)).outline
    now = Outline { ..was, title: "Aquifers", summary: "A better idea" }
    _ = worlds.secretly(owner: bo, outsiders: [ann], () => post_edit(bo, bos_plan, now))

    propose_as(ann, id, :join_forces)
    take_back_as(ann, id)
    propose_as(bo, id, :continue_separately)
    confirm_as(ann, id)
  })
}

// The two worlds have different plans, which Ann is meant to find by editing her own.
test "an author can't tell that a new overlap is with the plan in their closed record" {
  set_time_limit(5m)
  two_worlds.run(play_with_short_lists, except: plan_saves, worlds => {
    Pair { ann, bo, anns_plan, bos_plan, id } = introduced_pair()
    cy = joined("cy")
    cys_plan = registered(cy, "Ice fields", ["Patagonia"], years(2003, 2004))
    revise_plan(ann, anns_plan, outline => outline.months = years(2021, 2024))
    edited = outline_for(bo, "Surges", ["Alaska"], years(2016, 2022))
    _ = worlds.secretly_either(
      owner: bo,
      outsiders: [ann],
      () => post_edit(bo, bos_plan, edited),
      () => post_edit(cy, cys_plan, edited),
    )

    expect ann.send(Server.overlaps.mine()).map(it => it.stage) == [:open, :introduced]
    propose_as(ann, id, :join_forces)
    take_back_as(ann, id)
    propose_as(bo, id, :continue_separately)
    confirm_as(ann, id)
  })
}

// Bo's plan meets Cy's five only in one world, and those overlaps are made between Ann's two.
test "an author with several overlaps can't tell how many other plans the other's meets" {
  set_time_limit(5m)
  two_worlds.run(play_with_short_lists, worlds => {
    (ann, bo, cy, span) = (joined("ann"), joined("bo"), joined("cy"), years(2005, 2015))
    _ = registered(ann, "Melt seasons", ["Alaska"], span)
    for _ in 0..5 { _ = registered(cy, "Ice fields", ["Patagonia"], span) }
    _ = registered(ann, "Surges", ["Alaska"], span)
    _ = worlds.secretly_either(
      owner: bo,
      outsiders: [ann],
      () => post_plan(bo, "Firn", ["Alaska"], span),
      () => post_plan(bo, "Firn", ["Alaska", "Patagonia"], span),
    )

    listed = ann.send(Server.overlaps.mine())
    expect listed.size == 2
    for shown in listed { say(ann, shown.id, :yes) }
    try_to_decide(ann)
  })
}

test "overlaps that are found together aren't in the order that the others registered" {
  play_with_short_lists(() => {
    (ann, bo) = (joined("ann"), joined("bo"))
    for year in 2005..2015 { _ = registered(bo, "Firn", ["Alaska"], years(year, year)) }
    _ = registered(ann, "Surges", ["Alaska"], years(2005, 2015))
    starts = ann.send(Server.overlaps.mine()).filter_map(it => it.shared?.months.first)
    expect starts.size == 10 and starts != starts.sorted() and starts != starts.sorted().reversed()
  })
}

// While a clock that was set back is catching up, the store's own ids go up by one at a time.
test "the ids of an author's plans don't count other people's, even if the clock is set back" {
  play_with_short_lists(() => {
    (ann, bo, span) = (joined("ann"), joined("bo"), years(2005, 2015))
    move_clock(-30s)
    first = registered(ann, "Melt seasons", ["Alaska"], span)
    for _ in 0..3 { _ = registered(bo, "Firn", ["Greenland"], span) }
    second = registered(ann, "Surges", ["Alaska"], span)
    expect first[..14] == second[..14] and first != second
  })
}

test "a plan that overlaps none of theirs can't be noticed by anyone, nor can its own overlap" {
  set_time_limit(5m)
  two_worlds.run(play_with_short_lists, worlds => {
    (ann, bo, lead) = (joined("ann"), joined("bo"), signed_in("lead"))
    lead.send(Server.lists.add(:subject, Details { name: "Uplift" }))
    _ = registered(joined("cy"), "Runoff", ["Greenland"], years(2010, 2020))
    _ = worlds.secretly(
      owner: bo,
      outsiders: [ann, lead, anonymous()],
      () => post_plan(bo, "Firn", ["Greenland"], years(2010, 2020)),
    )

    // These miss it by a month, a region or a subject, even with the same title.
    melt = registered(ann, "Melt seasons", ["Greenland"], years(2005, 2009))
    surges = registered(lead, "Surges", ["Alaska"], years(2010, 2020))
    withdraw_plan(ann, registered(ann, "Firn", ["Greenland"], years(2010, 2020), "Uplift"))
    revise_plan(ann, melt, outline => outline.months = years(2021, 2022))
    revise_plan(lead, surges, outline => outline.title = "Firn")

    // A plan that did overlap it is meant to tell. With Greenland retired and out of their plans,
    // the outsiders can't make one, whatever they go on to register or revise.
    set_regions(ann, melt, ["Alaska"])
    update_term(lead, "Greenland", it => it.is_retired = true)
  })
}
