// The region picker, on the form for a new plan and the one for an edit.
import test_tabs { BrowserTab, css }
import server/scenarios { TestClient, checkpoint }
import ../share/months { years }
import ./helpers {
  add_region, found, ice, in_words, joined, list_region, mailed, open_edit_form, plan_for,
  registered, remove_region, shared_with, usual_months,
}
import ./main { play_with_lists }
import ./overlaps
import ./plans

with scenarios

fn chosen_regions(tab: BrowserTab) -> List<Text> {
  tab.texts(css(".regions-field .chip")).map(chip => chip.replace(" ×", ""))
}

test "the form says what each chosen region includes, at any depth" with test_tabs {
  play_with_lists(() => {
    list_region("Thwaites Glacier", holder: "West Antarctica")
    tab = joined("ann").open_tab("/plans/new")
    add_region(tab, "green")
    expect tab.count(css(".includes")) == 0
    for search in ["antarctica", "west ant"] { add_region(tab, search) }
    expect tab.texts(css(".includes")) == [
      "Antarctica includes Antarctic Peninsula, East Antarctica, West Antarctica, Thwaites Glacier.",
      "West Antarctica includes Thwaites Glacier.",
    ]
  })
}

test "Enter on a mistyped region neither registers nor saves an unfinished plan" with test_tabs {
  play_with_lists(() => {
    (ann, bo) = (joined("ann"), joined("bo"))
    _ = registered(bo, "Firn", ["Greenland"], years(2010, 2024))
    (tab, since) = (ann.open_tab("/plans/new"), checkpoint())
    tab.type("Working title", "Melt seasons")
    tab.type("Subject", ice)
    add_region(tab, "Greenland")
    for typed in ["Patagonai", "Svalbard", "Greenland"] {
      add_region(tab, typed)
      expect tab.address() == "/plans/new" and tab.value("Regions") == typed
      expect tab.is_visible("No matches")
    }

    // Emptying the field offers every region, so Escape leaves none highlighted.
    tab.type("Regions", "")
    for key in ["escape", "enter"] { tab.press(key) }
    expect tab.address() == "/plans/new"
    expect ann.send(Server.plans.mine()).is_empty() and shared_with(bo).is_empty()
    expect mailed(since) == [[], [], []]

    add_region(tab, "Patagonia ")
    expect chosen_regions(tab) == ["Greenland", "Patagonia"]
    for (field, choice) in [("First year", "2005"), ("First month", "Jan"), ("Last year", "2012")] {
      tab.type(field, choice)
    }

    tab.click("Register plan")
    for author in [ann, bo] {
      listed = author.send(Server.overlaps.mine())
      expect listed.map(it => (in_words(it.shared), in_words(it.shared_so_far)))
        == [("Greenland, Jan 2010 – Dec 2012", "nothing")]
    }

    expect mailed(since) == [[], [found], []]

    saved = ann.send(Server.plans.mine())
    tab.click("Edit")
    tab.type("Working title", "Surges")
    add_region(tab, "Patagonai")
    expect ann.send(Server.plans.mine()) == saved and tab.value("Working title") == "Surges"
  })
}

// Ann's form has Greenland and all else that a plan needs, so any slip would save it.
fn ready_to_save(is_new: Bool) -> (TestClient, BrowserTab) {
  ann = joined("ann")
  id = registered(ann, "Surges", ["Greenland"], years(2010, 2015))
  tab = ann.open_tab(if is_new { "/plans/new" } else { "/plans/{id}/edit" })
  tab.type("Working title", "Melt seasons")
  if is_new {
    tab.type("Subject", ice)
    add_region(tab, "Greenland")
  }

  (ann, tab)
}

table Typing | text: Str      | offers: Str? {
  nothing    | ""             | none
  spaces     | " \u{a0}"      | none
  listed     | "Patagonia"    | "Patagonia"
  padded     | " alas\u{a0} " | "Alaska"
  mistyped   | "Patagonai"    | none
  chosen     | "Greenland"    | none
}

type Aside = carries_on | presses_down | presses_escape | leaves_and_returns

fn do_aside(tab: BrowserTab, aside: Aside) {
  match aside {
    :carries_on => {}
    :presses_down => tab.press_in("Regions", "down")
    :presses_escape => tab.press_in("Regions", "escape")
    :leaves_and_returns => for field in ["Working title", "Regions"] { tab.focus(field) }
  }
}

test "Enter under Regions never saves, and either adds what's highlighted or shows what matches"
    with test_tabs {
  set_time_limit(5m)
  play_with_lists(() => {
    (ann, tab) = ready_to_save(each(true, false))
    (saved, key) = (ann.send(Server.plans.mine()), each("enter", "shift+enter"))
    for typing in Typing.all {
      for aside in Aside.all {
        tab.type("Regions", typing.text)
        do_aside(tab, aside)
        highlighted = tab.texts(css("[role=option][aria-selected=true]"))
        tab.press_in("Regions", key)
        expect ann.send(Server.plans.mine()) == saved

        if key == "enter" and highlighted is [name] {
          expect chosen_regions(tab) == ["Greenland", name] and tab.value("Regions") == ""
          tab.press_in("Remove: {name}", "enter")
        } else {
          expect tab.value("Regions") == typing.text
          match typing.offers {
            some(name) => expect tab.texts(css("[role=option]")) == [name]
            none => expect tab.is_visible("No matches") == (typing is :mistyped | :chosen)
          }
        }

        expect chosen_regions(tab) == ["Greenland"]
      }
    }
  })
}

const unpicked = "Pick this region from the list, or clear it."

test "a region that's typed but not picked stops the save, until it's picked or cleared"
    with test_tabs {
  play_with_lists(() => {
    (ann, cy) = (joined("ann"), joined("cy"))
    _ = plan_for(cy, ["Patagonia"])
    id = plan_for(ann, ["Greenland"])
    (tab, saved) = (open_edit_form(ann, id), ann.send(Server.plans.mine()))
    since = checkpoint()
    tab.type("Regions", "Patagonia")
    tab.click("Save plan")
    expect ann.send(Server.plans.mine()) == saved and tab.address() == "/plans/{id}/edit"
    expect tab.has_text(css(".regions-field"), unpicked) and tab.value("Regions") == "Patagonia"

    tab.click("Regions")
    tab.click(css("[role=option]", text: "Patagonia"))
    expect not tab.is_visible(unpicked)
    tab.click("Save plan")
    expect in_words(ann.send(Server.plans.one(id)).scope) == "Greenland, Patagonia"
    expect shared_with(cy) == ["Patagonia"] and mailed(since) == [[], [], [found]]

    tab.visit("/plans/new")
    tab.type("Working title", "Surges")
    tab.type("Subject", ice)
    add_region(tab, "Alaska")
    tab.type("Regions", "Svalbard")
    tab.click("Register plan")
    expect tab.has_text(css(".regions-field"), unpicked) and tab.value("Regions") == "Svalbard"
    expect ann.send(Server.plans.mine()).size == 1

    tab.type("Regions", each("", "  "))
    tab.click("Register plan")
    expect ann.send(Server.plans.mine()).map(it => in_words(it.scope))
      == ["Alaska, Apr 2002 – Dec 2026", "Greenland, Patagonia"]
  })
}

test "a region that was typed but not picked is gone after Cancel, and stops no later save"
    with test_tabs {
  play_with_lists(() => {
    ann = joined("ann")
    id = registered(ann, "Melt", ["Greenland"], usual_months)
    tab = open_edit_form(ann, id)
    tab.type("Working title", "Surges")
    tab.type("Regions", "Svalbard")
    tab.click("Save plan")
    expect tab.is_visible(unpicked)

    tab.click("Cancel")
    tab.click("Edit")
    expect tab.value("Working title") == "Melt" and tab.value("Regions") == ""
    expect not tab.is_visible(unpicked) and tab.count(css(".field-error, .form-error")) == 0
    tab.type("Working title", "Firn")
    tab.click("Save plan")
    expect ann.send(Server.plans.one(id)).outline.title == "Firn"
  })
}

test "however the form is sent, it's saved or asked about only if Regions has no text left in it"
    with test_tabs {
  set_time_limit(5m)
  play_with_lists(() => {
    is_new = each(true, false)
    (ann, tab) = ready_to_save(is_new)
    _ = plan_for(joined("bo"), ["Greenland"])
    (saved, address) = (ann.send(Server.plans.mine()), tab.address())

    // On the edit form, this would bring the question.
    tab.type("Subject", "Glacier mass loss")
    (button, by_enter) = (if is_new { "Register plan" } else { "Save plan" }, each(true, false))
    for typing in Typing.all {
      if typing is :nothing | :spaces { continue }
      for aside in Aside.all {
        tab.type("Regions", typing.text)
        do_aside(tab, aside)
        if by_enter { tab.press_in("Working title", "enter") } else { tab.click(button) }
        expect ann.send(Server.plans.mine()) == saved and tab.address() == address
        expect not tab.is_visible("Save this change?") and tab.value("Regions") == typing.text
        expect tab.has_text(css(".regions-field"), unpicked)
      }
    }

    // With no region chosen, the text is still what needs explaining.
    remove_region(tab, "Greenland")
    tab.type("Regions", "Alaska")
    tab.click(button)
    expect tab.has_text(css(".regions-field"), unpicked)

    tab.click("Regions")
    tab.press("enter")
    tab.type("Regions", Typing.spaces.text)
    tab.press("escape")
    tab.click(button)
    if not is_new { tab.click("Save anyway") }
    expect tab.texts(css(".facts dd"))[..2] == ["Glacier mass loss", "Alaska"]
  })
}
