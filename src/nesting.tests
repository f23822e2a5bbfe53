// How regions nest on the lists. moves.tests has what that does to overlaps.
import tasks
import test_tabs { BrowserTab, css }
import server/scenarios { becomes_true, wait }
import ./helpers {
  held_by, invited, joined, list_region, move_region, moving, signed_in, update_term,
}
import ./lists { Details }
import ./main { play, play_with_lists }

with scenarios

test "the suggested set has Antarctica around its parts, and Global around everything" {
  play_with_lists(() => {
    expect held_by(none) == ["Global"]
    expect held_by("Antarctica") == ["Antarctic Peninsula", "East Antarctica", "West Antarctica"]
    expect held_by("Global").size == 15 and held_by("Global").has("Antarctica")
  })
}

test "adding the suggested set moves nothing that's already listed" {
  play(() => {
    list_region("Ice sheets")
    list_region("antarctica", holder: "Ice sheets")
    list_region("West Antarctica")
    signed_in("lead").send(Server.lists.add_suggestions())
    expect held_by(none) == ["Global", "Ice sheets", "West Antarctica"]
    expect held_by("Ice sheets") == ["antarctica"]
    expect held_by("antarctica") == ["Antarctic Peninsula", "East Antarctica"]
  })
}

test "a region takes what's inside it along, and retiring one changes no nesting" {
  play_with_lists(() => {
    list_region("Thwaites Glacier", holder: "West Antarctica")
    update_term(signed_in("lead"), "West Antarctica", it => it.is_retired = true)
    expect held_by("Antarctica").has("West Antarctica")
    move_region("West Antarctica", none)
    expect held_by(none) == ["Global", "West Antarctica"]
    expect held_by("West Antarctica") == ["Thwaites Glacier"]
  })
}

test "a move into the region itself, anything inside it or a subject is refused" {
  play_with_lists(() => {
    lead = signed_in("lead")
    team = lead.send(Server.lists.all())
    ring = "A region can't lie inside itself, or inside one that it holds."
    for (name, holder, refusal) in [
      ("Antarctica", "Antarctica", ring),
      ("Global", "West Antarctica", ring),
      ("Alaska", "Glacier mass loss", "Choose a region from the team's list."),
      ("Glacier mass loss", "Alaska", "Only a region can lie inside another."),
    ] {
      expect move_region(name, holder) fails e and e.message == refusal
    }

    expect lead.send(Server.lists.add(:region, Details { name: "Mars", inside: "made-up" })) fails e
      and e.message == "Choose a region from the team's list."
    expect joined("ann").send(moving("Alaska", "Patagonia")) fails e and e.kind is :forbidden
    expect lead.send(Server.lists.all()) == team
  })
}

test "when two leads at once move two regions into each other, just one move is saved" {
  play_with_lists(() => {
    racing = [
      signed_in("lead").new_call(moving("Alaska", "Patagonia")),
      invited("lee", :lead).0.new_call(moving("Patagonia", "Alaska")),
    ]

    simulate(only: [], () => {
      statuses = tasks.map_index(2, i => racing[i].send().status())
      held = (held_by("Patagonia").join(""), held_by("Alaska").join(""))
      expect (statuses == [200, 400] and held == ("Alaska", ""))
        or (statuses == [400, 200] and held == ("", "Patagonia"))
    })
  })
}

// ## Through the page

fn at_level(tab: BrowserTab, level: Int) -> List<Text> {
  tab.texts(css(".regions [aria-level='{level}'] .entry"))
}

test "a lead adds a region inside another with no question, and it's shown under that one"
    with test_tabs {
  play_with_lists(() => {
    (lead, ann) = (signed_in("lead").open_tab("/lists"), joined("ann").open_tab("/lists"))
    lead.click("Add a region")
    lead.type("Name", "Amery Ice Shelf")
    lead.type("Lies inside", "East Antarctica")
    lead.click("Add")
    expect becomes_true(2s, () => at_level(ann, 4) == ["Amery Ice Shelf"])
    expect at_level(ann, 1) == ["Global"] and at_level(ann, 2) == held_by("Global")
    expect ann.texts(css(".regions .entry"))[3..9] == [
      "Antarctica",
      "Antarctic Peninsula",
      "East Antarctica",
      "Amery Ice Shelf",
      "West Antarctica",
      "Arctic Ocean",
    ]

    lead.click("Add a subject")
    expect not lead.is_visible("Lies inside")
  })
}

test "the page asks before a move, and not before any other edit" with test_tabs {
  play_with_lists(() => {
    tab = signed_in("lead").open_tab("/lists")
    tab.click("Edit Antarctica")
    tab.type("Name", "Antarctic")
    tab.click("Save")
    expect held_by("Global").has("Antarctic")

    tab.click("Edit Antarctic")
    tab.type("Lies inside", "No other region")
    tab.click("Save")
    expect tab.is_visible("Move Antarctic?")
    expect tab.screen().contains("A move can start or end other people's overlaps")
    tab.press("escape")
    expect held_by(none) == ["Global"]

    tab.click("Save")
    tab.click("Move region")
    expect at_level(tab, 1) == ["Antarctic", "Global"] and at_level(tab, 3).is_empty()
  })
}

test "the form says why a move is refused" with test_tabs {
  play_with_lists(() => {
    tab = signed_in("lead").open_tab("/lists")
    tab.click("Edit Global")
    tab.type("Lies inside", "West Antarctica")
    tab.click("Save")
    tab.click("Move region")
    expect tab.is_visible("A region can't lie inside itself, or inside one that it holds.")
    expect held_by(none) == ["Global"]
  })
}

test "a rename from a form that was opened before another lead's move doesn't undo it"
    with test_tabs {
  play_with_lists(() => {
    tab = invited("lee", :lead).0.open_tab("/lists")
    tab.click("Edit Alaska")
    tab.type("Name", "Gulf of Alaska")
    move_region("Alaska", "Arctic Ocean")
    wait(2s)
    tab.click("Save")  // This press is stopped, to show the other lead's change.
    tab.click("Save")
    expect held_by("Arctic Ocean") == ["Gulf of Alaska"]
  })
}
