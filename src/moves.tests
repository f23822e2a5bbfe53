// The overlaps of plans whose regions nest, and what a move does to them.
import tasks
import test_tabs { BrowserTab, css }
import server/scenarios { checkpoint, wait }
import ../share/months { years }
import ./helpers {
  found, held_by, in_words, introduce, joined, list_region, mail_about, mail_to, mailed,
  move_region, moving, newest_overlap_id, outline_for, plan_for, registered, set_regions,
  shared_with, signed_in, thwaites, update_term, with_loose_glacier,
}
import ./main { play_with_lists }
import ./overlaps
import ./plans

with scenarios

test "a plan overlaps one inside it, whose author can't tell how large the other's region is" {
  play_with_lists(() => {
    (ann, bo, at_start) = (joined("ann"), joined("bo"), checkpoint())
    bos_plan = plan_for(bo, ["Antarctica"])
    _ = plan_for(ann, ["West Antarctica"])
    expect shared_with(ann) == ["West Antarctica"] and shared_with(bo) == ["West Antarctica"]
    expect mailed(at_start) == [[], [found], []]

    (shown, since) = (ann.send(Server.overlaps.mine()), checkpoint())
    for region in ["Global", "West Antarctica"] {
      set_regions(bo, bos_plan, [region])
      expect ann.send(Server.overlaps.mine()) == shown and mailed(since) == [[], [], []]
    }
  })
}

test "the shared part has just the outermost regions, and all of a region's parts aren't it" {
  play_with_lists(() => {
    (ann, bo, cy, di) = (joined("ann"), joined("bo"), joined("cy"), joined("di"))
    _ = plan_for(ann, ["Global"])
    _ = plan_for(bo, ["Antarctica", "West Antarctica"])
    _ = plan_for(cy, ["Antarctic Peninsula", "East Antarctica", "West Antarctica"])
    _ = plan_for(di, ["Greenland"])
    parts = "Antarctic Peninsula, East Antarctica, West Antarctica"
    expect [ann, bo, cy, di].map(it => shared_with(it))
      == [["Greenland", parts, "Antarctica"], [parts, "Antarctica"], [parts, parts], ["Greenland"]]

    id = copy bo.send(Server.overlaps.mine())[1].id
    introduce(ann, bo, id)
    expect in_words(ann.send(Server.overlaps.one(id)).other?.paper.scope)
      == "Antarctica, West Antarctica"
  })
}

test "a plan covers a region that's added inside its own later" {
  play_with_lists(() => {
    (ann, bo) = (joined("ann"), joined("bo"))
    _ = plan_for(bo, ["Global"])
    list_region(thwaites, holder: "West Antarctica")
    _ = plan_for(ann, [thwaites])
    expect shared_with(bo) == [thwaites]
  })
}

test "a move starts an overlap and mails both authors, and retiring a region changes none" {
  play_with_lists(() => {
    (ann, bo, cy) = with_loose_glacier()
    expect shared_with(ann).is_empty() and shared_with(cy) == ["East Antarctica"]
    (cys, since) = (cy.send(Server.overlaps.mine()), checkpoint())
    move_region(thwaites, "West Antarctica")
    expect shared_with(ann) == [thwaites] and shared_with(bo) == [thwaites, "East Antarctica"]
    expect cy.send(Server.overlaps.mine()) == cys and mailed(since) == [[found], [found], []]

    shown = [ann, bo, cy].map(it => it.send(Server.overlaps.mine()))
    expect shown.all(listed => listed.all(it => it.other is none))
    update_term(signed_in("lead"), "West Antarctica", it => it.is_retired = true)
    expect [ann, bo, cy].map(it => it.send(Server.overlaps.mine())) == shown
    expect mailed(since) == [[found], [found], []]
  })
}

test "a lead is asked and told just what they would be with no plans" with test_tabs {
  play_with_lists(() => {
    var told = List<Text>()
    list_region(thwaites)
    for has_plans in [false, true] {
      if has_plans {
        move_region(thwaites, none)
        _ = plan_for(joined("ann"), [thwaites])
        _ = plan_for(joined("bo"), ["Antarctica"])
      }

      tab = signed_in("lead").open_tab("/lists")
      tab.click("Edit {thwaites}")
      tab.type("Lies inside", "West Antarctica")
      for button in ["Save", "Move region"] {
        tab.click(button)
        told.push(tab.screen())
      }

      expect held_by("West Antarctica") == [thwaites]
      tab.close()
    }

    expect told[..2] == told[2..] and shared_with(signed_in("ann")) == [thwaites]
  })
}

test "the page allows that a move may be why an overlap has ended" with test_tabs {
  play_with_lists(() => {
    (ann, bo, _) = with_loose_glacier()
    move_region(thwaites, "West Antarctica")
    id = newest_overlap_id(ann)
    if each(true, false) { introduce(ann, bo, id) }

    move_region(thwaites, none)
    expect ann.open_tab("/overlaps/{id}").screen().contains("moved on the team's lists")
  })
}

test "a move that races a new plan leaves just one overlap" {
  play_with_lists(() => {
    (ann, bo) = (joined("ann"), joined("bo"))
    _ = plan_for(bo, ["Greenland"])
    racing = [
      signed_in("lead").new_call(moving("Alaska", "Greenland")),
      ann.new_call(
        Server.plans.register(outline_for(ann, "Surges", ["Alaska"], years(2010, 2015)))
      ),
    ]

    simulate(only: [], () => {
      expect tasks.map_index(2, i => racing[i].send().status()) == [200, 200]
      expect shared_with(ann) == ["Alaska"] and shared_with(bo) == ["Alaska"]
    })
  })
}

test "a lead whose own move starts an overlap is mailed too" {
  play_with_lists(() => {
    (lead, ann) = (signed_in("lead"), joined("ann"))
    (first, second) = if each(true, false) { (lead, ann) } else { (ann, lead) }
    _ = plan_for(first, ["Alaska"])
    _ = plan_for(second, ["Greenland"])
    since = checkpoint()
    move_region("Alaska", "Greenland")
    mail = mail_about(newest_overlap_id(ann), found)
    expect mail_to("lead", since) == [mail] and mail_to("ann", since) == [mail]
  })
}

test "a move's mail keeps to the pace, and isn't in the order that the others registered" {
  play_with_lists(() => {
    (ann, bo) = (joined("ann"), joined("bo"))
    for year in 2003..=2025 { _ = registered(bo, "Firn", ["Alaska"], years(year, year)) }
    _ = registered(ann, "Surges", ["Greenland"], years(2003, 2025))
    since = checkpoint()
    move_region("Alaska", "Greenland")
    listed = ann.send(Server.overlaps.mine())
    starts = listed.filter_map(it => it.shared?.months.first)
    expect starts.size == 23 and starts != starts.sorted() and starts != starts.sorted().reversed()
    expect mail_to("ann", since).size == 20

    wait(2h)
    first_twenty = listed[3..].map(it => mail_about(it.id, found))
    expect mail_to("ann", since).sorted()
      == first_twenty.sorted()
        + ["There's more news about your overlaps. https://app.example/overlaps"]
  })
}

// ## Where and when

// Each lane's region, with a dot for each step that it's indented, and a star for each overlap.
fn lanes(tab: BrowserTab) -> List<Text> {
  names = tab.texts(css(".lane:has(.track)"))
  List.filled_by(names.size, i => {
    indent = tab.attribute(css(".lane:nth-child({i + 1}) > span"), "style")
    depth =
      [0, 1, 2].first_where(it => indent == "padding-inline-start: {it}em;") else panic("deep")
    "{".".repeat(depth)}{names[i]}{"*".repeat(tab.count(css(".lane:nth-child({i + 1}) .shared")))}"
  })
}

test "a shared region has its own lane and pin, and the larger one isn't marked" with test_tabs {
  play_with_lists(() => {
    (ann, bo) = (joined("ann"), joined("bo"))
    bos_plan = plan_for(bo, ["Antarctica"])
    _ = plan_for(ann, ["West Antarctica"])
    id = newest_overlap_id(ann)
    tab = bo.open_tab(if each(true, false) { "/plans/{bos_plan}" } else { "/overlaps/{id}" })
    expect lanes(tab) == ["Antarctica", ".West Antarctica*"]
    expect tab.attribute(css(".pin.shared"), "data-tip") == "West Antarctica"
    expect tab.attribute(css(".pin:not(.shared)"), "data-tip") == "Antarctica"
    expect lanes(ann.open_tab("/overlaps/{id}")) == ["West Antarctica*"]
  })
}

test "a lane has every overlap that takes in its region, and none that has only a part"
    with test_tabs {
  play_with_lists(() => {
    ann = joined("ann")
    id = plan_for(ann, ["Global", "East Antarctica"])
    _ = plan_for(joined("bo"), ["Antarctica"])
    _ = plan_for(joined("cy"), ["West Antarctica", "Alaska"])
    expect lanes(ann.open_tab("/plans/{id}"))
      == ["Global", ".Alaska*", ".Antarctica*", "..East Antarctica*", "..West Antarctica**"]
  })
}
