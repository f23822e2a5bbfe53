// Registering, editing and withdrawing a plan. plan_form.tests has the form.
import test_tabs { css }
import server/scenarios { anonymous, kill, start, wait }
import ../share/months { years }
import ./helpers {
  add_region, ice, joined, open_edit_form, outline_for, registered, revise_plan, set_regions,
  signed_in, update_term, withdraw_plan,
}
import ./lists
import ./main { play_with_lists }

with scenarios

test "nobody else can open, change or withdraw a plan, not even the lead" {
  play_with_lists(() => {
    ann = joined("ann")
    id = registered(ann, "Melt seasons", ["Greenland"], years(2005, 2015))
    outline = ann.send(Server.plans.one(id)).outline
    for other in [joined("bo"), signed_in("lead")] {
      expect other.send(Server.plans.mine()).is_empty()
      expect other.send(Server.plans.one(id)) fails e and e.kind is :not_found
      change = Edit.of(outline, outline)
      expect other.send(Server.plans.revise(id, change)) fails e and e.kind is :not_found
      expect other.send(Server.plans.revise_if_safe(id, change)) fails e and e.kind is :not_found
      expect other.send(Server.plans.at_risk(id, change)) fails e and e.kind is :not_found
      expect other.send(Server.plans.withdraw(id, Seen.of(outline))) fails e
        and e.kind is :not_found
    }

    expect anonymous().send(Server.plans.one(id)) fails e and e.kind is :signed_out
  })
}

test "a plan is made only from the team's lists" {
  play_with_lists(() => {
    ann = joined("ann")
    good = outline_for(ann, "Melt seasons", ["Greenland"], ann.send(Server.lists.all()).data_months)
    out_of_range = "Choose from the team's data months, Apr 2002 – Dec 2026."
    mistakes: List<(Outline, Text)> = [
      (Outline { ..good, subject: "made-up" }, "Choose a subject from the team's list."),
      (Outline { ..good, subject: good.regions[0] }, "Choose a subject from the team's list."),
      (Outline { ..good, regions: [good.subject] }, "Choose a region from the team's list."),
      (Outline { ..good, regions: good.regions + good.regions }, "Choose each region only once."),
      (Outline { ..good, months: years(2002, 2010) }, out_of_range),
      (Outline { ..good, months: years(2020, 2027) }, out_of_range),
    ]

    for (bad, message) in mistakes {
      expect ann.send(Server.plans.register(bad)) fails e and e.message == message
    }

    _ = ann.send(Server.plans.register(good))
  })
}

test "a plan keeps what the lead takes off the lists, but can't add it" {
  play_with_lists(() => {
    (ann, lead) = (joined("ann"), signed_in("lead"))
    melt = registered(ann, "Melt seasons", ["Greenland"], years(2005, 2015))
    surges = registered(ann, "Surges", ["Alaska"], years(2012, 2015))
    team = lead.send(Server.lists.all())
    update_term(lead, "Greenland", it => it.is_retired = true)
    _ = lead.send(Server.lists.set_data_months(Edit.of(team.data_months, years(2010, 2020))))

    revise_plan(ann, melt, outline => outline.months = years(2005, 2020))
    expect revise_plan(ann, melt, outline => outline.months = years(2004, 2020)) fails e
      and e.message == "Choose from the team's data months, Jan 2010 – Dec 2020."
    expect set_regions(ann, surges, ["Greenland"]) fails e
      and e.message == "The team lead has retired “Greenland”."

    // The months between the plan's own and the list's are on neither.
    _ = lead.send(Server.lists.set_data_months(Edit.of(years(2010, 2020), years(2018, 2020))))
    expect revise_plan(ann, surges, outline => outline.months = years(2012, 2020)) fails e
      and e.message == "Choose from the team's data months, Jan 2018 – Dec 2020."
  })
}

test "a plan that has changed isn't overwritten or withdrawn from a screen that's behind" {
  play_with_lists(() => {
    ann = joined("ann")
    id = registered(ann, "Melt seasons", ["Greenland"], years(2005, 2015))
    stale = ann.send(Server.plans.one(id)).outline
    revise_plan(ann, id, outline => outline.title = "Extreme melt seasons")
    late_edit = Edit.of(stale, Outline { ..stale, title: "Melt" })
    expect ann.send(Server.plans.revise(id, late_edit)) fails e and e.code == "changed_elsewhere"
    expect ann.send(Server.plans.withdraw(id, Seen.of(stale))) fails e
      and e.code == "changed_elsewhere"
    withdraw_plan(ann, id)
    expect ann.send(Server.plans.mine()).is_empty()
  })
}

test "an author has up to 50 plans, and can still edit them or make room" {
  play_with_lists(() => {
    ann = joined("ann")
    outline = outline_for(ann, "Melt seasons", ["Greenland"], years(2005, 2015))
    var last = ""
    for _ in 0..50 { last = ann.send(Server.plans.register(outline)) }
    expect ann.send(Server.plans.register(outline)) fails e
      and e.message.starts_with("You can have up to 50 plans at once.")

    revise_plan(ann, last, edited => edited.title = "Extreme melt seasons")
    withdraw_plan(ann, last)
    _ = ann.send(Server.plans.register(outline))
    _ = registered(joined("bo"), "Firn", ["Alaska"], years(2005, 2015))
  })
}

test "a plan is registered once, even if it's sent again after the server is killed" {
  play_with_lists(() => {
    ann = joined("ann")
    call = Server.plans.register(outline_for(ann, "Melt seasons", ["Greenland"], years(2005, 2015)))
    retrying = ann.with_header("idempotency-key", "k1")
    id = retrying.send(call)
    kill()
    start([])
    expect retrying.send(call) == id and ann.send(Server.plans.mine()).size == 1
  })
}

// ## Through the page

test "a researcher registers a plan, edits it and withdraws it" with test_tabs {
  play_with_lists(() => {
    tab = joined("ann").open_tab("/")
    tab.click("Register a plan")
    tab.type("Working title", "Melt seasons")
    tab.type("Subject", ice)
    add_region(tab, "green")
    add_region(tab, "alas")
    tab.type("First year", "2010")
    tab.type("Last month", "Feb")
    tab.type("Last year", "2012")
    tab.click("Register plan")
    expect tab.texts(css(".facts dd"))
      == [ice, "Alaska, Greenland", "Apr 2010 – Feb 2012 (23 months)"]

    tab.click("Edit")
    tab.type("Summary (optional)", "The summer of 2010.")
    tab.press_in("Regions", "backspace")
    tab.click("Save plan")
    expect tab.is_visible("The summer of 2010.") and tab.texts(css(".facts dd"))[1] == "Greenland"

    tab.click("Withdraw")
    tab.click("Withdraw plan")
    expect tab.is_visible("You haven't registered a plan yet.")
  })
}

test "the map and the timeline put a plan where it is" with test_tabs {
  play_with_lists(() => {
    ann = joined("ann")
    _ = registered(ann, "Melt seasons", ["Greenland"], years(2007, 2016))
    tab = ann.open_tab("/")

    // The scale is the 25 years from 2002, and the plan has 10 of them after the first 5.
    expect tab.attribute(css(".bar"), "style") == "left: 20%; width: 40%;"
    expect tab.attribute(css(".axis span", text: "2010"), "style") == "left: 32%;"

    tab.click("Melt seasons")
    expect tab.attribute(css(".pin"), "cx") == "-41" and tab.attribute(css(".pin"), "cy") == "72"
    expect tab.attribute(css(".map g"), "transform") == "scale(1 -1)"  // North is up.
  })
}

test "Cancel saves no edit and withdraws nothing, and Withdraw stops once if the plan has changed"
    with test_tabs {
  play_with_lists(() => {
    ann = joined("ann")
    id = registered(ann, "Melt seasons", ["Greenland"], years(2005, 2015))
    tab = open_edit_form(ann, id)
    tab.type("Working title", "A slip")
    tab.click("Cancel")
    tab.click("Withdraw")
    tab.click("Cancel")
    expect ann.send(Server.plans.one(id)).outline.title == "Melt seasons"

    is_asked_first = each(true, false)
    if is_asked_first { tab.click("Withdraw") }
    revise_plan(ann, id, outline => outline.title = "Extreme melt seasons")
    wait(2s)
    if not is_asked_first { tab.click("Withdraw") }
    tab.click("Withdraw plan")
    expect tab.has_text(css("body"), "has changed since")
      and ann.send(Server.plans.mine()).size == 1
  })
}
