// The form that registers a plan or edits one. regions_field.tests has its region picker, and
// save_question.tests the question before an edit.
import calls { Edit }
import test_tabs { BrowserTab, css }
import server/scenarios { TestClient, becomes_true, wait }
import ../share/months { years }
import ./helpers {
  Pair, add_region, ice, introduce, joined, newest_overlap_id, open_edit_form, overlapping_pair,
  plan_for, registered, remove_region, shared_with, sign_in_by_form, signed_in, update_term,
  withdraw_plan,
}
import ./lists { Details }
import ./main { play, play_with_lists }
import ./plans

with scenarios

test "the form warns of what a wide plan can see, for a new plan and for an edit" with test_tabs {
  play_with_lists(() => {
    ann = joined("ann")
    id = registered(ann, "Melt seasons", ["Greenland"], years(2005, 2015))
    tab = ann.open_tab(if each(true, false) { "/plans/new" } else { "/plans/{id}/edit" })
    warning = "a wide enough plan on the same subject sees all of your regions and months."
    expect tab.has_text(css("main form"), warning)
  })
}

test "each mistake in a plan is explained, and what was typed stays" with test_tabs {
  play_with_lists(() => {
    tab = joined("ann").open_tab("/plans/new")
    tab.type("Working title", "Melt seasons")
    tab.click("Register plan")
    expect tab.is_visible("Choose a subject.") and tab.is_visible("Choose at least one region.")
    tab.type("Subject", ice)
    add_region(tab, "green")
    tab.type("First month", "Mar")
    tab.click("Register plan")
    expect tab.is_visible("Choose from the team's data months, Apr 2002 – Dec 2026.")
    expect tab.value("Working title") == "Melt seasons"
  })
}

test "a title can have 200 characters and a summary 2,000, however many bytes those take"
    with test_tabs {
  play_with_lists(() => {
    ann = joined("ann")
    tab = ann.open_tab("/plans/new")
    tab.type("Subject", ice)
    add_region(tab, "Greenland")
    tab.type("Working title", "é".repeat(201))
    tab.type("Summary (optional)", "é".repeat(2_001))
    tab.click("Register plan")
    expect ann.send(Server.plans.mine()).is_empty()
    expect tab.is_visible("Enter a title of up to 200 characters.")
    expect tab.is_visible("Keep the summary to 2,000 characters.")

    (title, summary) = ("é".repeat(200), "é".repeat(2_000))
    tab.type("Working title", title)
    tab.type("Summary (optional)", summary)
    tab.click("Register plan")
    [saved] = ann.send(Server.plans.mine()) else panic("Ann should have one")
    expect saved.outline.title == title and saved.outline.summary == summary
  })
}

test "a plan is registered once, whatever the network does" with test_tabs {
  play_with_lists(() => {
    ann = joined("ann")
    tab = ann.open_tab("/plans/new")
    tab.type("Working title", "Melt seasons")
    tab.type("Subject", ice)
    add_region(tab, "green")
    tab.set_network(each(:lost_request(1), :lost_reply(1), :repeat(5s)))
    tab.click("Register plan")
    wait(45s)
    expect ann.send(Server.plans.mine()).size == 1 and tab.texts(css("h1")) == ["Melt seasons"]
  })
}

test "before there are lists, a researcher is told why they can't register" with test_tabs {
  play(() => {
    if each(false, true) {
      signed_in("lead").send(Server.lists.add(:subject, Details { name: ice }))
    }

    tab = joined("ann").open_tab("/plans/new")
    expect tab.has_text(css(".empty"), "The team lead hasn't listed the subjects and regions yet.")
  })
}

// ## What has left the lists

// Ann's plan is for ice in Greenland from 2005 to 2015, and the lead then takes those off the
// lists.
fn plan_that_left_the_lists() -> (TestClient, Text) {
  (ann, lead) = (joined("ann"), signed_in("lead"))
  id = registered(ann, "Melt seasons", ["Greenland"], years(2005, 2015))
  for name in [ice, "Greenland"] { update_term(lead, name, it => it.is_retired = true) }
  was = lead.send(Server.lists.all()).data_months
  _ = lead.send(Server.lists.set_data_months(Edit.of(was, years(2010, 2014))))
  (ann, id)
}

test "the form for a new plan offers only what's on the lists" with test_tabs {
  play_with_lists(() => {
    tab = plan_that_left_the_lists().0.open_tab("/plans/new")
    expect not tab.texts(css("option")).has(ice)
    expect tab.texts(css("[aria-label='Last year'] option"))
      == ["2010", "2011", "2012", "2013", "2014"]
    add_region(tab, "gr")  // Greenland would come first.
    expect tab.attribute(css(".pin"), "data-tip") == "Tigris–Euphrates Basin"
  })
}

test "a plan is still drawn and edited with what has left the lists" with test_tabs {
  play_with_lists(() => {
    (ann, id) = plan_that_left_the_lists()
    tab = ann.open_tab("/")
    expect tab.attribute(css(".bar"), "style") == "left: 0%; width: 100%;"

    tab.visit("/plans/{id}/edit")
    expect tab.texts(css("option")).has(ice)
    tab.press_in("Regions", "backspace")
    add_region(tab, "green")
    add_region(tab, "alas")
    tab.type("First year", "2012")
    tab.type("First year", "2006")
    tab.click("Save plan")
    expect tab.texts(css(".facts dd"))
      == [ice, "Alaska, Greenland", "Jan 2006 – Dec 2015 (120 months)"]
  })
}

// ## Half-written plans

test "a half-written plan is all still there after a reload, or a look at another screen"
    with test_tabs {
  play_with_lists(() => {
    ann = joined("ann")
    id = registered(ann, "Surges", ["Patagonia"], years(2005, 2015))
    is_new = each(true, false)
    tab = ann.open_tab(if is_new { "/plans/new" } else { "/plans/{id}/edit" })
    tab.type("Working title", "Melt seasons")
    tab.type("Summary (optional)", "The summer of 2010.")
    tab.type("Subject", "Glacier mass loss")
    tab.press_in("Regions", "backspace")
    add_region(tab, "green")
    for (field, choice) in [("First month", "Jun"), ("First year", "2010"), ("Last year", "2012")] {
      tab.type(field, choice)
    }

    if each(true, false) {
      tab.reload()
    } else {
      tab.click("Team lists")
      tab.back()
    }

    expect tab.value("Working title") == "Melt seasons"
    tab.click(if is_new { "Register plan" } else { "Save plan" })
    expect tab.texts(css("h1, .facts dd, .prose")) == [
      "Melt seasons",
      "Glacier mass loss",
      "Greenland",
      "Jun 2010 – Dec 2012 (31 months)",
      "The summer of 2010.",
    ]
  })
}

test "a half-written plan is gone after Cancel, saving or signing out" with test_tabs {
  play_with_lists(() => {
    tab = joined("ann").open_tab("/plans/new")
    tab.type("Working title", "Melt seasons")
    tab.type("Subject", ice)
    add_region(tab, "green")
    wait(2s)
    button = each("Cancel", "Register plan", "Sign out")
    tab.click(button)
    if button == "Sign out" { sign_in_by_form(tab, "ann", "a-password") }
    tab.visit("/plans/new")
    expect tab.value("Working title") == "" and not tab.screen().contains("Melt seasons")
  })
}

test "a canceled edit doesn't come back, and one whose plan is withdrawn can still be read"
    with test_tabs {
  play_with_lists(() => {
    ann = joined("ann")
    id = registered(ann, "Melt seasons", ["Greenland"], years(2005, 2015))
    tab = open_edit_form(ann, id)
    tab.type("Working title", "A slip")
    tab.click("Cancel")
    tab.click("Edit")
    expect tab.value("Working title") == "Melt seasons"

    tab.type("Summary (optional)", "The summer of 2010.")
    withdraw_plan(ann, id)
    wait(2s)
    tab.reload()
    expect tab.screen().contains("The summer of 2010.")
  })
}

// ## While the form waits

type Meddling = removes_greenland | changes_subject | ends_in_2009

// Does nothing if the form won't take it.
fn meddle(tab: BrowserTab, meddling: Meddling) {
  match meddling {
    :removes_greenland => if tab.is_enabled("Remove: Greenland") { remove_region(tab, "Greenland") }
    :changes_subject => if tab.is_enabled("Subject") { tab.type("Subject", "Glacier mass loss") }
    :ends_in_2009 => if tab.is_enabled("Last year") { tab.type("Last year", "2009") }
  }
}

test "“Save anyway” doesn't save a change that was tried while the question was on its way"
    with test_tabs {
  set_time_limit(5m)
  play_with_lists(() => {
    (ann, bo) = (joined("ann"), joined("bo"))
    id = registered(ann, "Melt seasons", ["Alaska", "Greenland", "Patagonia"], years(2005, 2015))
    _ = plan_for(bo, ["Greenland"])
    introduce(ann, bo, newest_overlap_id(ann))
    _ = plan_for(joined("cy"), ["Alaska"])

    tab = open_edit_form(ann, id)
    remove_region(tab, "Alaska")
    tab.set_network(each(:late_reply(1500ms), :offline))
    tab.click("Save plan")
    meddle(tab, each(Meddling.all))
    wait(1s)
    tab.set_network(:ok)
    expect becomes_true(20s, () => tab.is_visible("Save this change?"))
    expect tab.texts(css("dialog li")) == ["Alaska Jan 2010 – Dec 2015 Nobody has asked"]

    tab.click("Save anyway")
    expect tab.texts(css(".facts dd"))
      == [ice, "Greenland, Patagonia", "Jan 2005 – Dec 2015 (132 months)"]
    expect shared_with(bo) == ["Greenland"]
  })
}

// This finds each control by itself, so it also covers those that are added later.
fn usable_controls(tab: BrowserTab) -> Int {
  tab.count(css("main form :is(input, select, textarea, button):enabled:not(footer *)"))
}

type Ending = goes_through | is_refused | is_out_of_reach

// A change that was taken meanwhile would either be saved unasked, or be shown and not saved.
test "no control changes a plan while it's being sent, and each works again if it isn't saved"
    with test_tabs {
  set_time_limit(5m)
  play_with_lists(() => {
    Pair { ann, anns_plan, .. } = overlapping_pair()
    (button, ending) = (each("Register plan", "Save plan", "Save anyway"), each(Ending.all))
    tab = if button == "Register plan" {
      ann.open_tab("/plans/new")
    } else {
      open_edit_form(ann, anns_plan)
    }

    tab.type("Working title", "Surges")
    tab.type("Subject", "Glacier mass loss")
    add_region(tab, "patag")
    at_rest = usable_controls(tab)
    if button == "Save anyway" { tab.click("Save plan") }

    tab.set_network(:offline)
    tab.click(button)
    wait(1s)
    expect at_rest > 0 and usable_controls(tab) == 0
    remove_region(tab, "Patagonia")  // The × isn't a control that can be disabled.
    expect tab.is_visible("Remove: Patagonia")

    if ending is :is_refused {
      update_term(signed_in("lead"), "Patagonia", it => it.is_retired = true)
    }

    if ending is :is_out_of_reach { wait(1m) }
    tab.set_network(:ok)
    wait(20s)
    if ending is :goes_through and button != "Save plan" {
      expect tab.texts(css("h1")) == ["Surges"]
      return
    }

    if ending is :goes_through { tab.click("Keep editing") }
    expect tab.is_visible("The team lead has retired “Patagonia”.") == (ending is :is_refused)
    expect usable_controls(tab) == at_rest
    remove_region(tab, "Patagonia")
    expect not tab.is_visible("Remove: Patagonia")
  })
}
