// Which plans overlap, what they share, and how the page shows it.
import calls { Edit }
import tasks
import test_tabs { BrowserTab, css }
import server/scenarios { TestClient, becomes_true, checkpoint, wait }
import ../share/months { years }
import ./account
import ./helpers {
  Pair, confirm_as, found, in_words, introduce, introduced_pair, joined, list_region, mailed,
  newest_overlap_id, outline_for, overlapping_pair, plan_for, propose_as, registered, revise_plan,
  say, set_regions, shared_with, signed_in, thwaites, withdraw_plan,
}
import ./lists
import ./main { play_with_lists }
import ./plans

with scenarios

test "an overlap follows each edit, for both authors" {
  play_with_lists(() => {
    Pair { ann, bo, anns_plan, bos_plan, .. } = overlapping_pair()
    author = if each(true, false) { copy ann } else { copy bo }
    expect shared_with(author) == ["Greenland"]
    revise_plan(ann, anns_plan, outline => outline.months = years(2005, 2012))
    expect shared_with(author) == ["Greenland, Jan 2010 – Dec 2012"]
    revise_plan(bo, bos_plan, outline => outline.months = years(2013, 2020))
    expect author.send(Server.overlaps.mine()).is_empty()
    revise_plan(ann, anns_plan, outline => outline.months = years(2005, 2025))
    expect shared_with(author) == ["Greenland, Jan 2013 – Dec 2020"]
    withdraw_plan(bo, bos_plan)
    expect author.send(Server.overlaps.mine()).is_empty()
  })
}

test "a plan overlaps one inside it, whose author can't tell how large the other's region is" {
  play_with_lists(() => {
    (ann, bo, at_start) = (joined("ann"), joined("bo"), checkpoint())
    bos_plan = plan_for(bo, ["Antarctica"])
    _ = plan_for(ann, ["West Antarctica"])
    expect shared_with(ann) == ["West Antarctica"] and shared_with(bo) == ["West Antarctica"]
    expect mailed(at_start) == [[], [found], []]

    (shown, since) = (ann.send(Server.overlaps.mine()), checkpoint())
    for region in ["Global", "West Antarctica"] {
      set_regions(bo, bos_plan, [region])
      expect ann.send(Server.overlaps.mine()) == shown and mailed(since) == [[], [], []]
    }
  })
}

test "the shared part has just the outermost regions, and all of a region's parts aren't it" {
  play_with_lists(() => {
    (ann, bo, cy, di) = (joined("ann"), joined("bo"), joined("cy"), joined("di"))
    _ = plan_for(ann, ["Global"])
    _ = plan_for(bo, ["Antarctica", "West Antarctica"])
    _ = plan_for(cy, ["Antarctic Peninsula", "East Antarctica", "West Antarctica"])
    _ = plan_for(di, ["Greenland"])
    parts = "Antarctic Peninsula, East Antarctica, West Antarctica"
    expect [ann, bo, cy, di].map(it => shared_with(it))
      == [["Greenland", parts, "Antarctica"], [parts, "Antarctica"], [parts, parts], ["Greenland"]]

    id = copy bo.send(Server.overlaps.mine())[1].id
    introduce(ann, bo, id)
    expect in_words(ann.send(Server.overlaps.one(id)).other?.paper.scope)
      == "Antarctica, West Antarctica"
  })
}

test "a plan covers a region that's added inside its own later" {
  play_with_lists(() => {
    (ann, bo) = (joined("ann"), joined("bo"))
    _ = plan_for(bo, ["Global"])
    list_region(thwaites, holder: "West Antarctica")
    _ = plan_for(ann, [thwaites])
    expect shared_with(bo) == [thwaites]
  })
}

test "nobody else sees an overlap, not even the lead" {
  play_with_lists(() => {
    id = overlapping_pair().id
    for (other, subject) in [
      (joined("cy"), "Glacier mass loss"),
      (signed_in("lead"), "Droughts and floods"),
    ] {
      _ = registered(other, "Another subject", ["Greenland"], years(2005, 2020), subject)
      expect other.send(Server.overlaps.mine()).is_empty()
      expect other.send(Server.overlaps.one(id)) fails e and e.kind is :not_found
    }
  })
}

test "a researcher's own plans don't overlap each other" {
  play_with_lists(() => {
    ann = joined("ann")
    for _ in 0..2 {
      _ = registered(ann, "Melt seasons", ["Greenland"], years(2005, 2015))
    }

    expect ann.send(Server.overlaps.mine()).is_empty()
  })
}

test "three people register the same idea at once, and each gets two overlaps" {
  play_with_lists(() => {
    authors = ["ann", "bo", "cy"].map(name => joined(name))
    outline = outline_for(authors[0], "Melt seasons", ["Greenland"], years(2005, 2015))
    simulate(only: [], () => {
      _ = tasks.map_index(3, i => authors[i].post_call(Server.plans.register(outline)))
      expect authors.map(author => shared_with(author).size) == [2, 2, 2]
    })
  })
}

// ## Through the page

test "a new overlap appears on the open page, on the plan that has it" with test_tabs {
  play_with_lists(() => {
    (ann, bo) = (joined("ann"), joined("bo"))
    _ = registered(ann, "Melt seasons", ["Greenland"], years(2005, 2016))
    _ = registered(ann, "Surges", ["Alaska"], years(2005, 2016))
    tab = ann.open_tab("/")
    expect tab.texts(css(".plan-card h2")) == ["Surges", "Melt seasons"]
    _ = registered(bo, "Firn and runoff", ["Greenland"], years(2012, 2020))
    expect becomes_true(
      2s,
      () => tab.texts(css(".plan-card .badge")) == ["No overlaps", "1 overlap"],
    )

    // That's 5 of the scale's 25 years, after the first 10.
    expect tab.attribute(css(".bar.shared"), "style") == "left: 40%; width: 20%;"
  })
}

test "a plan's screen draws each overlap in its own region and months" with test_tabs {
  play_with_lists(() => {
    ann = joined("ann")
    id = registered(ann, "Melt seasons", ["Greenland", "Alaska", "Patagonia"], years(2005, 2014))
    _ = registered(ann, "Thwaites", ["West Antarctica"], years(2005, 2014))
    _ = registered(joined("bo"), "Firn", ["Greenland", "West Antarctica"], years(2012, 2020))
    _ = registered(joined("cy"), "Surges", ["Alaska"], years(2003, 2005))
    tab = ann.open_tab("/plans/{id}")
    expect tab.texts(css(".overlap-list a")) == ["Alaska", "Greenland"]
    expect tab.texts(css(".overlap-list small"))
      == ["Jan 2005 – Dec 2005 · 12 months", "Jan 2012 – Dec 2014 · 36 months"]

    expect tab.texts(css(".lane:has(.track)")) == ["Alaska", "Greenland", "Patagonia"]
    expect tab.attribute(css(".lane:nth-child(1) .shared"), "style") == "left: 0%; width: 10%;"
    expect tab.attribute(css(".lane:nth-child(2) .shared"), "style") == "left: 70%; width: 30%;"
    expect tab.count(css(".lane:nth-child(3) .shared")) == 0
    expect tab.count(css(".pin.shared")) == 2
      and tab.attribute(css(".pin:not(.shared)"), "data-tip") == "Patagonia"
  })
}

// Each lane's region, with a dot for each step that it's indented, and a star for each overlap.
fn lanes(tab: BrowserTab) -> List<Text> {
  names = tab.texts(css(".lane:has(.track)"))
  List.filled_by(names.size, i => {
    indent = tab.attribute(css(".lane:nth-child({i + 1}) > span"), "style")
    depth =
      [0, 1, 2].first_where(it => indent == "padding-inline-start: {it}em;") else panic("deep")
    "{".".repeat(depth)}{names[i]}{"*".repeat(tab.count(css(".lane:nth-child({i + 1}) .shared")))}"
  })
}

test "a shared region has its own lane and pin, and the larger one isn't marked" with test_tabs {
  play_with_lists(() => {
    (ann, bo) = (joined("ann"), joined("bo"))
    bos_plan = plan_for(bo, ["Antarctica"])
    _ = plan_for(ann, ["West Antarctica"])
    id = newest_overlap_id(ann)
    tab = bo.open_tab(if each(true, false) { "/plans/{bos_plan}" } else { "/overlaps/{id}" })
    expect lanes(tab) == ["Antarctica", ".West Antarctica*"]
    expect tab.attribute(css(".pin.shared"), "data-tip") == "West Antarctica"
    expect tab.attribute(css(".pin:not(.shared)"), "data-tip") == "Antarctica"
    expect lanes(ann.open_tab("/overlaps/{id}")) == ["West Antarctica*"]
  })
}

test "a lane has every overlap that takes in its region, and none that has only a part"
    with test_tabs {
  play_with_lists(() => {
    ann = joined("ann")
    id = plan_for(ann, ["Global", "East Antarctica"])
    _ = plan_for(joined("bo"), ["Antarctica"])
    _ = plan_for(joined("cy"), ["West Antarctica", "Alaska"])
    expect lanes(ann.open_tab("/plans/{id}"))
      == ["Global", ".Alaska*", ".Antarctica*", "..East Antarctica*", "..West Antarctica**"]
  })
}

test "an overlap's screen has the shared part, and the browser gets no name or title"
    with test_tabs {
  play_with_lists(() => {
    Pair { ann, bo, bos_plan, id, .. } = overlapping_pair()
    _ = bo.send(Server.account.rename(Edit.of("bo", "Bo Lindqvist")))
    tab = ann.open_tab("/overlaps/{id}")
    expect tab.texts(css(".shared-part > *"))
      == ["An overlap in Greenland", "Ice sheet mass balance · Jan 2010 – Dec 2015 · 72 months"]
    expect tab.is_visible("Sealed until you both agree to meet")
    expect tab.attribute(css(".pin.shared"), "data-tip") == "Greenland"
    expect tab.attribute(css(".bar.shared"), "data-tip") == "Jan 2010 – Dec 2015"

    // The team's lists have every region, whoever has chosen it.
    received = tab.received_text().replace(ann.post_call(Server.lists.all()).body, "")
    expect received.contains("Melt seasons") and not received.contains(bos_plan)
    for secret in ["Lindqvist", "bo@", "Firn", "Patagonia"] { expect not received.contains(secret) }
  })
}

// Gives Ann nine overlaps with Bo, each at a different stage. The first shares one year, the second
// two, and so on.
fn with_nine_overlaps() -> TestClient {
  (ann, bo) = (joined("ann"), joined("bo"))
  _ = registered(ann, "Melt seasons", ["Greenland"], years(2005, 2020))
  for year in 2005..=2013 { _ = registered(bo, "Firn", ["Greenland"], years(2003, year)) }

  ids = ann.send(Server.overlaps.mine()).reversed().map(it => it.id)
  for i in [1, 3, 5, 6, 7, 8] { say(ann, ids[i], :yes) }
  for i in [2, 4, 5, 6, 7, 8] { say(bo, ids[i], :yes) }
  say(bo, ids[3], :no)
  say(ann, ids[4], :no)
  propose_as(ann, ids[6], :join_forces)
  for i in [7, 8] { propose_as(bo, ids[i], :continue_separately) }
  confirm_as(ann, ids[8])
  ann
}

test "the table has every overlap, and the first screen has those that are waiting" with test_tabs {
  play_with_lists(() => {
    tab = with_nine_overlaps().open_tab("/")
    expect tab.texts(css(".tally")) == ["3"] and tab.is_visible("9 overlaps")
    expect tab.texts(css(".waiting a")) == ["Greenland, with bo", "Greenland, with bo", "Greenland"]
    expect tab.texts(css(".waiting .badge"))
      == ["Confirm their proposal", "Ready to decide", "They asked to meet"]

    tab.visit("/overlaps")
    column = [2, 4, 5].map(n => tab.texts(css("tbody tr > :nth-child({n})")))
    expect List.filled_by(9, i => "{column[0][i]} {column[1][i]}: {column[2][i]}") == [
      "108 bo: Continuing separately",
      "96 bo: Confirm their proposal",
      "84 bo: You proposed",
      "72 bo: Ready to decide",
      "60 Anonymous: You declined",
      "48 Anonymous: They declined",
      "36 Anonymous: They asked to meet",
      "24 Anonymous: You asked to meet",
      "12 Anonymous: Nobody has asked",
    ]
  })
}

test "each list names the author's own plan, and leads to the overlap" with test_tabs {
  play_with_lists(() => {
    Pair { ann, id, .. } = introduced_pair()
    tab = ann.open_tab("/")
    expect tab.texts(css(".waiting small")) == ["Melt seasons"]
    tab.click("Greenland, with bo")
    expect tab.address() == "/overlaps/{id}"

    tab.visit("/overlaps")
    expect tab.texts(css("tbody a, tbody small, tbody tr > :nth-child(3)"))
      == ["Greenland", "Jan 2010 – Dec 2015", "Melt seasons"]
    tab.click("Greenland")
    expect tab.address() == "/overlaps/{id}"
  })
}

test "the table is searched by an overlap's status" with test_tabs {
  play_with_lists(() => {
    tab = with_nine_overlaps().open_tab("/overlaps")
    tab.type(css("input[type=search]"), "declined")
    wait(2s)
    expect tab.texts(css("tbody .badge")) == ["You declined", "They declined"]
  })
}
