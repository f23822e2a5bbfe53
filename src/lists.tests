// How a lead keeps the lists. nesting.tests and term_names.tests have more.
import test_tabs { css }
import server/scenarios { anonymous, becomes_true }
import ./helpers { joined, list_region, plan_for, shared_with, signed_in, update_term }
import ./main { play, play_with_lists }

with scenarios

test "a new team's lists are empty, and a visitor can't read them" with test_tabs {
  play(() => {
    tab = joined("ann").open_tab("/lists")
    expect tab.texts(css(".empty")) == ["There are no subjects yet.", "There are no regions yet."]
    expect anonymous().send(Server.lists.all()) fails e and e.kind is :signed_out
  })
}

test "a lead adds, renames and retires a region, and a researcher sees each change" with test_tabs {
  play(() => {
    (lead, ann) = (signed_in("lead").open_tab("/lists"), joined("ann").open_tab("/lists"))
    lead.click("Add a region")
    lead.type("Name", " Amazon ")
    lead.click("Pin it on the map")
    lead.type("Latitude (°N)", "-95")
    lead.type("Longitude (°E)", "-62")
    lead.click("Add")
    expect lead.is_visible("Enter whole degrees from -90 to 90.")
    lead.type("Latitude (°N)", "-5")
    lead.click("Add")
    expect becomes_true(2s, () => ann.texts(css(".regions .entry")) == ["Amazon"])
    expect ann.is_visible("5°S 62°W") and ann.count(css(".subjects .entry")) == 0

    lead.click("Edit Amazon")
    lead.type("Name", "Amazon Basin")
    lead.click("Retire it from new plans")
    lead.click("Save")
    expect becomes_true(2s, () => ann.is_visible("Amazon Basin") and ann.is_visible("Retired"))
  })
}

test "a retired region keeps its name, can be given a part, and comes back with no question"
    with test_tabs {
  play_with_lists(() => {
    (lead, ann, bo) = (signed_in("lead"), joined("ann"), joined("bo"))
    update_term(lead, "Greenland", it => it.is_retired = true)
    expect list_region("greenland") fails e and e.message == "“Greenland” is already on the list."
    glacier = "Jakobshavn Glacier"
    list_region(glacier, holder: "Greenland")
    _ = plan_for(ann, [glacier])

    tab = lead.open_tab("/lists")
    tab.click("Edit Greenland")
    expect tab.is_checked("Retire it from new plans")
    tab.click("Retire it from new plans")
    tab.click("Save")
    expect tab.count(css("dialog")) == 0

    _ = plan_for(bo, ["Greenland"])
    expect shared_with(ann) == [glacier] and shared_with(bo) == [glacier]
  })
}

test "the suggested lists leave alone what's already there" with test_tabs {
  play(() => {
    lead = signed_in("lead")
    lead.send(Server.lists.add(:region, Details { name: "alaska" }))
    tab = lead.open_tab("/lists")
    tab.click("Start from suggested lists")
    expect tab.texts(css(".regions .entry"))[..3] == ["alaska", "Global", "Amazon Basin"]
    expect tab.count(css(".subjects .entry")) == 9 and tab.count(css(".regions .entry")) == 19
    expect tab.is_visible("72°N 41°W") and not tab.is_visible("Start from suggested lists")
  })
}

test "a researcher has no buttons to change the lists, and the server refuses them too"
    with test_tabs {
  play(() => {
    signed_in("lead").send(Server.lists.add(:region, Details { name: "Alaska" }))
    ann = joined("ann")
    expect ann.open_tab("/lists").count(css("main button")) == 0

    (alaska, mars) = (copy ann.send(Server.lists.all()).regions[0], Details { name: "Mars" })
    expect ann.send(Server.lists.add(:region, mars)) fails e and e.kind is :forbidden
    longer = Edit.of(ann.send(Server.lists.all()).data_months, months.calendar)
    expect ann.send(Server.lists.set_data_months(longer)) fails e and e.kind is :forbidden
    expect ann.send(Server.lists.add_suggestions()) fails e and e.kind is :forbidden
    expect ann.send(Server.lists.update(alaska.id, Edit.of(alaska.details, mars))) fails e
      and e.kind is :forbidden
  })
}

test "a lead extends the data months, but can't end them before they begin" with test_tabs {
  play(() => {
    tab = signed_in("lead").open_tab("/lists")
    expect tab.is_visible("Apr 2002 – Dec 2026 · 297 months")
    tab.click("Change months")
    tab.type("Last year", "2001")
    tab.click("Save")
    expect tab.is_visible("The last month can't be before the first.")
    tab.type("Last year", "2027")
    tab.type("Last month", "Feb")
    tab.click("Save")
    expect tab.is_visible("Apr 2002 – Feb 2027 · 299 months")
  })
}
