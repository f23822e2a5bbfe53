import test_tabs { css }
import server/scenarios { anonymous }
import ./account { joined }
import ./main { play }

with scenarios

test "a new team's lists are empty, and a visitor can't read them" with test_tabs {
  play(() => {
    tab = joined("ann").open_tab("/lists")
    expect tab.texts(css(".empty")) == ["There are no subjects yet.", "There are no regions yet."]
    expect anonymous().send(Server.lists.all()) fails e and e.kind is :signed_out
  })
}
