// Scenes get their users from `joined` and `signed_in`, and from people.tests.
import test_tabs { BrowserTab, css, open_tab }
import server/scenarios {
  Checkpoint, TestClient, anonymous, as_user, becomes_true, checkpoint, last_as_reply,
}
import ../share/months { years }
import ./main { play, play_with_lists }
import ./people { invited }
import ./plans { registered }

// `Server.FILE.NAME(…)` makes the call that the page would. A client's `send` sends it and returns
// the result, or fails as it would on the page. `post_call` returns the whole reply.
pub fn joined(name: Str) -> TestClient { invited(name).0 }

// Returns the code in the newest mail to them, which starts with a link that ends in it.
pub fn mailed_code(name: Str, since: Checkpoint) -> Text {
  to_them: Text = "MAIL {name.lower_ascii()}@example.com"
  expect becomes_true(20s, () => not since.outgoing_calls(to_them).is_empty())
  line = copy last_as_reply(since.outgoing_calls(to_them)).body.lines()[0]
  Text(line.cut('#').1 else line)
}

// The settings in `play` add a lead, who is `signed_in("lead")`.
pub fn signed_in(name: Str) -> TestClient {
  signing_in = Server.account.sign_in("{name}@example.com", "a-password")
  as_user(name).with_login(anonymous().post_call(signing_in))
}

pub fn sign_in_by_form(tab: BrowserTab, name: Str, password: Str) {
  tab.type("Email", "{name}@example.com")
  tab.type("Password", password)
  tab.click("Sign in")
}

test "signing in takes the right password, which its owner can change" with scenarios, test_tabs {
  play(() => {
    (_, tab) = (joined("ann"), open_tab("/"))
    sign_in_by_form(tab, "ann", "a-wrong-one")
    expect tab.is_visible("Those details don't match an account.")
    sign_in_by_form(tab, "ann", "a-password")
    tab.visit("/account")
    tab.type("Current password", "a-password")
    tab.type("New password", "another-password")
    tab.click("Change password")
    expect tab.is_visible("Your password has been changed.")
  })
}

test "the first lead gives their name" with scenarios, test_tabs {
  play(() => {
    tab = signed_in("lead").open_tab("/account")
    tab.type("Name", "Lee Okafor")
    tab.click("Save name")
    expect tab.texts(css(".whoami a")) == ["Lee Okafor"]
  })
}

test "signing out ends the session" with scenarios, test_tabs {
  play(() => {
    ann = joined("ann")
    tab = ann.open_tab("/")
    tab.click("Sign out")
    expect tab.is_visible("Welcome back")
    expect ann.send(Server.plans.mine()) fails e and e.kind is :signed_out
  })
}

test "a plan that's on the screen is hidden when its session ends" with scenarios, test_tabs {
  play_with_lists(() => {
    (ann, ann_id) = invited("ann")
    id = registered(ann, "Melt seasons", ["Greenland"], years(2005, 2015))
    tab = ann.open_tab("/plans/{id}")
    expect tab.title() == "Melt seasons"
    signed_in("lead").send(Server.people.set_disabled(ann_id, true))
    expect becomes_true(1m, () => tab.is_visible("Your session has ended."))
    expect tab.title() == "Sign in again" and tab.count(css(".signed-out h1")) == 1
  })
}
