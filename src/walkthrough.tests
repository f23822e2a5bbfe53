// The example in README.md, step by step.
import test_tabs { BrowserTab, css, open_tab }
import server/scenarios { Checkpoint, checkpoint }
import ./helpers { add_region, ice, mailed_code, sign_in_by_form }
import ./main { play }

with scenarios

fn register_by_form(tab: BrowserTab, title: Str, regions: [Str], first_year: Str, last_year: Str) {
  tab.click("Register a plan")
  tab.type("Working title", title)
  tab.type("Subject", ice)
  for region in regions { add_region(tab, region) }
  tab.type("First year", first_year)
  tab.type("First month", "Jan")
  tab.type("Last year", last_year)
  tab.click("Register plan")
}

fn accept_invitation(tab: BrowserTab, name: Str, since: Checkpoint) {
  tab.visit("/reset#{mailed_code(name, since)}")
  tab.type("Password", "a-password")
  tab.click("Set password")
  tab.click("Sign in with it")
  sign_in_by_form(tab, name, "a-password")
}

fn switch_to(tab: BrowserTab, name: Str) {
  tab.click("Sign out")
  sign_in_by_form(tab, name, "a-password")
}

test "a new team gets from its invitations to a decision, in one browser" with test_tabs {
  set_time_limit(5m)
  play(() => {
    (tab, since) = (open_tab("/"), checkpoint())
    sign_in_by_form(tab, "lead", "a-password")
    for target in ["Team lists", "Start from suggested lists", "People"] { tab.click(target) }
    for name in ["Ann", "Bo"] {
      tab.type("Their name", name)
      tab.type("Their email", "{name.lower_ascii()}@example.com")
      tab.click("Invite")
    }

    accept_invitation(tab, "ann", since)
    register_by_form(tab, "Melt seasons", ["Alaska", "Greenland"], "2005", "2015")
    accept_invitation(tab, "bo", since)
    register_by_form(tab, "Firn and runoff", ["Greenland", "Patagonia"], "2010", "2020")

    tab.click(css(".overlap-list a"))
    expect tab.texts(css(".shared-part > *"))
      == ["An overlap in Greenland", "Ice sheet mass balance · Jan 2010 – Dec 2015 · 72 months"]
    expect ["Ann", "Melt seasons", "Alaska"].all(secret => not tab.screen().contains(secret))
    for target in ["Ask to meet", "Send request"] { tab.click(target) }

    switch_to(tab, "ann")
    tab.click(css(".waiting a"))
    for target in ["Agree to meet", "Introduce us"] { tab.click(target) }
    expect tab.texts(css(".their-side :is(h3, strong, a)"))
      == ["Firn and runoff", "Bo", "bo@example.com"]
    for target in ["Join forces", "Propose"] { tab.click(target) }

    switch_to(tab, "bo")
    tab.click(css(".waiting a"))
    tab.click("Confirm")
    expect tab.is_visible("You and Ann decided to join forces")
  })
}
