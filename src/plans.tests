import test_tabs { css }
import server/scenarios { TestClient, anonymous, kill, start, wait }
import ../share/months { years }
import ./helpers { add_region, ice, joined, list_region, outline_for, registered, revise_plan, set_regions, sign_in_by_form, signed_in, update_term, withdraw_plan }
import ./lists { Details }
import ./main { play, play_with_lists }

with scenarios

test "nobody else can open, change or withdraw a plan, not even the lead" {
  play_with_lists(() => {
    ann = joined("ann")
    id = registered(ann, "Melt seasons", ["Greenland"], years(2005, 2015))
    outline = ann.send(Server.plans.one(id)).outline
    for other in [joined("bo"), signed_in("lead")] {
      expect other.send(Server.plans.mine()).is_empty()
      expect other.send(Server.plans.one(id)) fails e and e.kind is :not_found
      change = Edit.of(outline, outline)
      expect other.send(Server.plans.revise(id, change)) fails e and e.kind is :not_found
      expect other.send(Server.plans.revise_if_safe(id, change)) fails e and e.kind is :not_found
      expect other.send(Server.plans.at_risk(id, change)) fails e and e.kind is :not_found
      expect other.send(Server.plans.withdraw(id, Seen.of(outline))) fails e
        and e.kind is :not_found
    }

    expect anonymous().send(Server.plans.one(id)) fails e and e.kind is :signed_out
  })
}

test "a plan is made only from the team's lists" {
  play_with_lists(() => {
    ann = joined("ann")
    good = outline_for(ann, "Melt seasons", ["Greenland"], ann.send(Server.lists.all()).data_months)
    out_of_range = "Choose from the team's data months, Apr 2002 – Dec 2026."
    mistakes: List<(Outline, Text)> = [
      (Outline { ..good, subject: "made-up" }, "Choose a subject from the team's list."),
      (Outline { ..good, subject: good.regions[0] }, "Choose a subject from the team's list."),
      (Outline { ..good, regions: [good.subject] }, "Choose a region from the team's list."),
      (Outline { ..good, regions: good.regions + good.regions }, "Choose each region only once."),
      (Outline { ..good, months: years(2002, 2010) }, out_of_range),
      (Outline { ..good, months: years(2020, 2027) }, out_of_range),
    ]

    for (bad, message) in mistakes {
      expect ann.send(Server.plans.register(bad)) fails e and e.message == message
    }

    _ = ann.send(Server.plans.register(good))
  })
}

test "a plan keeps what the lead takes off the lists, but can't add it" {
  play_with_lists(() => {
    (ann, lead) = (joined("ann"), signed_in("lead"))
    melt = registered(ann, "Melt seasons", ["Greenland"], years(2005, 2015))
    surges = registered(ann, "Surges", ["Alaska"], years(2012, 2015))
    team = lead.send(Server.lists.all())
    update_term(lead, "Greenland", it => it.is_retired = true)
    _ = lead.send(Server.lists.set_data_months(Edit.of(team.data_months, years(2010, 2020))))

    revise_plan(ann, melt, outline => outline.months = years(2005, 2020))
    expect revise_plan(ann, melt, outline => outline.months = years(2004, 2020)) fails e
      and e.message == "Choose from the team's data months, Jan 2010 – Dec 2020."
    expect set_regions(ann, surges, ["Greenland"]) fails e
      and e.message == "The team lead has retired “Greenland”."

    // The months between the plan's own and the list's are on neither.
    _ = lead.send(Server.lists.set_data_months(Edit.of(years(2010, 2020), years(2018, 2020))))
    expect revise_plan(ann, surges, outline => outline.months = years(2012, 2020)) fails e
      and e.message == "Choose from the team's data months, Jan 2018 – Dec 2020."
  })
}

test "a plan that has changed isn't overwritten or withdrawn from a screen that's behind" {
  play_with_lists(() => {
    ann = joined("ann")
    id = registered(ann, "Melt seasons", ["Greenland"], years(2005, 2015))
    stale = ann.send(Server.plans.one(id)).outline
    revise_plan(ann, id, outline => outline.title = "Extreme melt seasons")
    late_edit = Edit.of(stale, Outline { ..stale, title: "Melt" })
    expect ann.send(Server.plans.revise(id, late_edit)) fails e and e.code == "changed_elsewhere"
    expect ann.send(Server.plans.withdraw(id, Seen.of(stale))) fails e
      and e.code == "changed_elsewhere"
    withdraw_plan(ann, id)
    expect ann.send(Server.plans.mine()).is_empty()
  })
}

test "an author has up to 50 plans, and can still edit them or make room" {
  play_with_lists(() => {
    ann = joined("ann")
    outline = outline_for(ann, "Melt seasons", ["Greenland"], years(2005, 2015))
    var last = ""
    for _ in 0..50 { last = ann.send(Server.plans.register(outline)) }
    expect ann.send(Server.plans.register(outline)) fails e
      and e.message.starts_with("You can have up to 50 plans at once.")

    revise_plan(ann, last, edited => edited.title = "Extreme melt seasons")
    withdraw_plan(ann, last)
    _ = ann.send(Server.plans.register(outline))
    _ = registered(joined("bo"), "Firn", ["Alaska"], years(2005, 2015))
  })
}

test "a plan is registered once, even if it's sent again after the server is killed" {
  play_with_lists(() => {
    ann = joined("ann")
    call = Server.plans.register(outline_for(ann, "Melt seasons", ["Greenland"], years(2005, 2015)))
    retrying = ann.with_header("idempotency-key", "k1")
    id = retrying.send(call)
    kill()
    start([])
    expect retrying.send(call) == id and ann.send(Server.plans.mine()).size == 1
  })
}

// ## Through the page

test "a researcher registers a plan, edits it and withdraws it" with test_tabs {
  play_with_lists(() => {
    tab = joined("ann").open_tab("/")
    tab.click("Register a plan")
    tab.type("Working title", "Melt seasons")
    tab.type("Subject", ice)
    add_region(tab, "green")
    add_region(tab, "alas")
    tab.type("First year", "2010")
    tab.type("Last month", "Feb")
    tab.type("Last year", "2012")
    tab.click("Register plan")
    expect tab.texts(css(".facts dd"))
      == [ice, "Alaska, Greenland", "Apr 2010 – Feb 2012 (23 months)"]

    tab.click("Edit")
    tab.type("Summary (optional)", "The summer of 2010.")
    tab.press_in("Regions", "backspace")
    tab.click("Save plan")
    expect tab.is_visible("The summer of 2010.") and tab.texts(css(".facts dd"))[1] == "Greenland"

    tab.click("Withdraw")
    tab.click("Withdraw plan")
    expect tab.is_visible("You haven't registered a plan yet.")
  })
}

test "the form warns of what a wide plan can see, for a new plan and for an edit" with test_tabs {
  play_with_lists(() => {
    ann = joined("ann")
    id = registered(ann, "Melt seasons", ["Greenland"], years(2005, 2015))
    tab = ann.open_tab(if each(true, false) { "/plans/new" } else { "/plans/{id}/edit" })
    warning = "a wide enough plan on the same subject sees all of your regions and months."
    expect tab.has_text(css("main form"), warning)
  })
}

test "the form says what each chosen region includes, at any depth" with test_tabs {
  play_with_lists(() => {
    list_region("Thwaites Glacier", holder: "West Antarctica")
    tab = joined("ann").open_tab("/plans/new")
    add_region(tab, "green")
    expect tab.count(css(".includes")) == 0
    for search in ["antarctica", "west ant"] { add_region(tab, search) }
    expect tab.texts(css(".includes")) == [
      "Antarctica includes Antarctic Peninsula, East Antarctica, West Antarctica, Thwaites Glacier.",
      "West Antarctica includes Thwaites Glacier.",
    ]
  })
}

test "each mistake in a plan is explained, and what was typed stays" with test_tabs {
  play_with_lists(() => {
    tab = joined("ann").open_tab("/plans/new")
    tab.type("Working title", "Melt seasons")
    tab.click("Register plan")
    expect tab.is_visible("Choose a subject.") and tab.is_visible("Choose at least one region.")
    tab.type("Subject", ice)
    add_region(tab, "green")
    tab.type("First month", "Mar")
    tab.click("Register plan")
    expect tab.is_visible("Choose from the team's data months, Apr 2002 – Dec 2026.")
    expect tab.value("Working title") == "Melt seasons"
  })
}

test "a plan is registered once, whatever the network does" with test_tabs {
  play_with_lists(() => {
    ann = joined("ann")
    tab = ann.open_tab("/plans/new")
    tab.type("Working title", "Melt seasons")
    tab.type("Subject", ice)
    add_region(tab, "green")
    tab.set_network(each(:lost_request(1), :lost_reply(1), :repeat(5s)))
    tab.click("Register plan")
    wait(45s)
    expect ann.send(Server.plans.mine()).size == 1 and tab.texts(css("h1")) == ["Melt seasons"]
  })
}

test "before there are lists, a researcher is told why they can't register" with test_tabs {
  play(() => {
    if each(false, true) {
      signed_in("lead").send(Server.lists.add(:subject, Details { name: ice }))
    }

    tab = joined("ann").open_tab("/plans/new")
    expect tab.has_text(css(".empty"), "The team lead hasn't listed the subjects and regions yet.")
  })
}

test "the map and the timeline put a plan where it is" with test_tabs {
  play_with_lists(() => {
    ann = joined("ann")
    _ = registered(ann, "Melt seasons", ["Greenland"], years(2007, 2016))
    tab = ann.open_tab("/")

    // The scale is the 25 years from 2002, and the plan has 10 of them after the first 5.
    expect tab.attribute(css(".bar"), "style") == "left: 20%; width: 40%;"
    expect tab.attribute(css(".axis span", text: "2010"), "style") == "left: 32%;"

    tab.click("Melt seasons")
    expect tab.attribute(css(".pin"), "cx") == "-41" and tab.attribute(css(".pin"), "cy") == "72"
    expect tab.attribute(css(".map g"), "transform") == "scale(1 -1)"  // North is up.
  })
}

// Ann's plan is for ice in Greenland from 2005 to 2015, and the lead then takes those off the
// lists.
fn plan_that_left_the_lists() -> (TestClient, Text) {
  (ann, lead) = (joined("ann"), signed_in("lead"))
  id = registered(ann, "Melt seasons", ["Greenland"], years(2005, 2015))
  for name in [ice, "Greenland"] { update_term(lead, name, it => it.is_retired = true) }
  was = lead.send(Server.lists.all()).data_months
  _ = lead.send(Server.lists.set_data_months(Edit.of(was, years(2010, 2014))))
  (ann, id)
}

test "the form for a new plan offers only what's on the lists" with test_tabs {
  play_with_lists(() => {
    tab = plan_that_left_the_lists().0.open_tab("/plans/new")
    expect not tab.texts(css("option")).has(ice)
    expect tab.texts(css("[aria-label='Last year'] option"))
      == ["2010", "2011", "2012", "2013", "2014"]
    add_region(tab, "gr")  // Greenland would come first.
    expect tab.attribute(css(".pin"), "data-tip") == "Tigris–Euphrates Basin"
  })
}

test "a plan is still drawn and edited with what has left the lists" with test_tabs {
  play_with_lists(() => {
    (ann, id) = plan_that_left_the_lists()
    tab = ann.open_tab("/")
    expect tab.attribute(css(".bar"), "style") == "left: 0%; width: 100%;"

    tab.visit("/plans/{id}/edit")
    expect tab.texts(css("option")).has(ice)
    tab.press_in("Regions", "backspace")
    add_region(tab, "green")
    add_region(tab, "alas")
    tab.type("First year", "2012")
    tab.type("First year", "2006")
    tab.click("Save plan")
    expect tab.texts(css(".facts dd"))
      == [ice, "Alaska, Greenland", "Jan 2006 – Dec 2015 (120 months)"]
  })
}

test "Cancel saves no edit and withdraws nothing, and Withdraw stops once if the plan has changed"
    with test_tabs {
  play_with_lists(() => {
    ann = joined("ann")
    id = registered(ann, "Melt seasons", ["Greenland"], years(2005, 2015))
    tab = ann.open_tab("/plans/{id}/edit")
    tab.type("Working title", "A slip")
    tab.click("Cancel")
    tab.click("Withdraw")
    tab.click("Cancel")
    expect ann.send(Server.plans.one(id)).outline.title == "Melt seasons"

    is_asked_first = each(true, false)
    if is_asked_first { tab.click("Withdraw") }
    revise_plan(ann, id, outline => outline.title = "Extreme melt seasons")
    wait(2s)
    if not is_asked_first { tab.click("Withdraw") }
    tab.click("Withdraw plan")
    expect tab.has_text(css("body"), "has changed since")
      and ann.send(Server.plans.mine()).size == 1
  })
}

test "a half-written plan is all still there after a reload, or a look at another screen"
    with test_tabs {
  play_with_lists(() => {
    ann = joined("ann")
    id = registered(ann, "Surges", ["Patagonia"], years(2005, 2015))
    is_new = each(true, false)
    tab = ann.open_tab(if is_new { "/plans/new" } else { "/plans/{id}/edit" })
    tab.type("Working title", "Melt seasons")
    tab.type("Summary (optional)", "The summer of 2010.")
    tab.type("Subject", "Glacier mass loss")
    tab.press_in("Regions", "backspace")
    add_region(tab, "green")
    for (field, choice) in [("First month", "Jun"), ("First year", "2010"), ("Last year", "2012")] {
      tab.type(field, choice)
    }

    if each(true, false) {
      tab.reload()
    } else {
      tab.click("Team lists")
      tab.back()
    }

    expect tab.value("Working title") == "Melt seasons"
    tab.click(if is_new { "Register plan" } else { "Save plan" })
    expect tab.texts(css("h1, .facts dd, .prose")) == [
      "Melt seasons",
      "Glacier mass loss",
      "Greenland",
      "Jun 2010 – Dec 2012 (31 months)",
      "The summer of 2010.",
    ]
  })
}

test "a half-written plan is gone after Cancel, saving or signing out" with test_tabs {
  play_with_lists(() => {
    tab = joined("ann").open_tab("/plans/new")
    tab.type("Working title", "Melt seasons")
    tab.type("Subject", ice)
    add_region(tab, "green")
    wait(2s)
    button = each("Cancel", "Register plan", "Sign out")
    tab.click(button)
    if button == "Sign out" { sign_in_by_form(tab, "ann", "a-password") }
    tab.visit("/plans/new")
    expect tab.value("Working title") == "" and not tab.screen().contains("Melt seasons")
  })
}

test "a canceled edit doesn't come back, and one whose plan is withdrawn can still be read"
    with test_tabs {
  play_with_lists(() => {
    ann = joined("ann")
    id = registered(ann, "Melt seasons", ["Greenland"], years(2005, 2015))
    tab = ann.open_tab("/plans/{id}/edit")
    tab.type("Working title", "A slip")
    tab.click("Cancel")
    tab.click("Edit")
    expect tab.value("Working title") == "Melt seasons"

    tab.type("Summary (optional)", "The summer of 2010.")
    withdraw_plan(ann, id)
    wait(2s)
    tab.reload()
    expect tab.screen().contains("The summer of 2010.")
  })
}
