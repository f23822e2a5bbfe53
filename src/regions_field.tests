// Typing under Regions, on the form for a new plan and the one for an edit.
import test_tabs { BrowserTab, css }
import server/scenarios { checkpoint }
import ../share/months { years }
import ./account { joined }
import ./edits { in_words }
import ./main { play_with_lists }
import ./moves { found, mailed, shared_with }
import ./overlaps
import ./plans { add_region, ice, registered }

with scenarios

pub fn chosen_regions(tab: BrowserTab) -> List<Text> {
  tab.texts(css(".regions-field .chip")).map(chip => chip.replace(" ×", ""))
}

test "Enter on a mistyped region neither registers nor saves an unfinished plan" with test_tabs {
  play_with_lists(() => {
    (ann, bo) = (joined("ann"), joined("bo"))
    _ = registered(bo, "Firn", ["Greenland"], years(2010, 2024))
    (tab, since) = (ann.open_tab("/plans/new"), checkpoint())
    tab.type("Working title", "Melt seasons")
    tab.type("Subject", ice)
    add_region(tab, "Greenland")
    for typed in ["Patagonai", "Svalbard", "Greenland", ""] {
      add_region(tab, typed)
      expect tab.address() == "/plans/new" and tab.value("Regions") == typed
      expect tab.is_visible("No matches") == not typed.is_empty()
    }

    expect ann.send(Server.plans.mine()).is_empty() and shared_with(bo).is_empty()
    expect mailed(since) == [[], [], []]

    add_region(tab, "Patagonia ")
    expect chosen_regions(tab) == ["Greenland", "Patagonia"]
    for (field, choice) in [("First year", "2005"), ("First month", "Jan"), ("Last year", "2012")] {
      tab.type(field, choice)
    }

    tab.click("Register plan")
    for author in [ann, bo] {
      listed = author.send(Server.overlaps.mine())
      expect listed.map(it => (in_words(it.shared), in_words(it.shared_so_far)))
        == [("{ice} in Greenland, Jan 2010 – Dec 2012", "nothing")]
    }

    expect mailed(since) == [[], [found], []]

    saved = ann.send(Server.plans.mine())
    tab.click("Edit")
    tab.type("Working title", "Surges")
    add_region(tab, "Patagonai")
    expect ann.send(Server.plans.mine()) == saved and tab.value("Working title") == "Surges"
  })
}
