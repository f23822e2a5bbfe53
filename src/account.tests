import test_tabs { css, open_tab }
import server/scenarios { becomes_true }
import ../share/months { years }
import ./helpers { invited, joined, registered, sign_in_by_form, signed_in }
import ./main { play, play_with_lists }
import ./people
import ./plans

test "signing in takes the right password, which its owner can change" with scenarios, test_tabs {
  play(() => {
    (_, tab) = (joined("ann"), open_tab("/"))
    sign_in_by_form(tab, "ann", "a-wrong-one")
    expect tab.is_visible("Those details don't match an account.")
    sign_in_by_form(tab, "ann", "a-password")
    tab.visit("/account")
    tab.type("Current password", "a-password")
    tab.type("New password", "another-password")
    tab.click("Change password")
    expect tab.is_visible("Your password has been changed.")
  })
}

test "the first lead gives their name" with scenarios, test_tabs {
  play(() => {
    tab = signed_in("lead").open_tab("/account")
    tab.type("Name", "Lee Okafor")
    tab.click("Save name")
    expect tab.texts(css(".whoami a")) == ["Lee Okafor"]
  })
}

test "signing out ends the session" with scenarios, test_tabs {
  play(() => {
    ann = joined("ann")
    tab = ann.open_tab("/")
    tab.click("Sign out")
    expect tab.is_visible("Welcome back")
    expect ann.send(Server.plans.mine()) fails e and e.kind is :signed_out
  })
}

test "a plan that's on the screen is hidden when its session ends" with scenarios, test_tabs {
  play_with_lists(() => {
    (ann, ann_id) = invited("ann")
    id = registered(ann, "Melt seasons", ["Greenland"], years(2005, 2015))
    tab = ann.open_tab("/plans/{id}")
    expect tab.title() == "Melt seasons"
    signed_in("lead").send(Server.people.set_disabled(ann_id, true))
    expect becomes_true(1m, () => tab.is_visible("Your session has ended."))
    expect tab.title() == "Sign in again" and tab.count(css(".signed-out h1")) == 1
  })
}
