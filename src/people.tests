import tasks
import test_tabs { css }
import server/scenarios { anonymous, checkpoint, wait }
import ./helpers { id_of, invited, mailed_code, signed_in }
import ./main { play }
import ./reset

test "a lead invites another, makes them a researcher, and disables them"
    with scenarios, test_tabs {
  play(() => {
    (office, since) = (signed_in("lead").open_tab("/"), checkpoint())
    office.click("People")
    office.type("Their name", "ann")
    office.type("Their email", "ann@example.com")
    office.type("Their role", "lead")
    office.click("Invite")
    anonymous().send(Server.reset.set_password(mailed_code("ann", since), "a-password"))

    ann = signed_in("ann")
    expect ann.send(Server.people.list()).size == 2
    wait(2s)
    office.click("Manage ann@example.com")
    office.click("Make researcher")
    expect ann.send(Server.people.list()) fails e and e.kind is :forbidden
    office.click("Manage ann@example.com")
    office.click("Disable account")
    expect ann.send(Server.people.list()) fails e and e.kind is :signed_out
  })
}

test "a researcher can't invite anyone or make themselves a lead" with scenarios {
  play(() => {
    (ann, ann_id) = invited("ann")
    inviting = Server.people.invite("cy", "cy@example.com", :researcher)
    expect ann.send(inviting) fails e and e.kind is :forbidden
    expect ann.send(Server.people.set_role(ann_id, :lead)) fails e and e.kind is :forbidden
  })
}

test "a lead can disable another, even the first, but not themselves" with scenarios {
  play(() => {
    ((ann, ann_id), first) = (invited("ann", :lead), signed_in("lead"))
    ann.send(Server.people.set_disabled(id_of(ann, "lead"), true))
    expect first.send(Server.people.list()) fails e and e.kind is :signed_out
    expect ann.send(Server.people.set_disabled(ann_id, true)) fails e and e.kind is :forbidden
  })
}

test "of two leads who remove each other at once, one is left" with scenarios {
  play(() => {
    ((ann, ann_id), first) = (invited("ann", :lead), signed_in("lead"))
    racing = [
      ann.new_call(Server.people.set_role(id_of(ann, "lead"), :researcher)),
      first.new_call(Server.people.set_disabled(ann_id, true)),
    ]

    simulate(only: [], () => {
      were_saved = tasks.map_index(2, i => racing[i].send().status() == 200)
      expect were_saved[0] != were_saved[1]
    })
  })
}

test "the list is right while accounts are being added and withdrawn" with scenarios {
  play(() => {
    lead = signed_in("lead")
    lead.send(Server.people.invite("bo", "bo@example.com", :researcher))
    changes = [
      lead.new_call(Server.people.withdraw(id_of(lead, "bo"))),
      lead.new_call(Server.people.invite("cy", "cy@example.com", :researcher)),
    ]

    simulate(only: [], () => {
      _ = tasks.map_index(6, i => {
        if i < changes.size {
          expect changes[i].send().status() == 200
          return
        }

        for _ in 0..4 {
          listed = lead.send(Server.people.list())
          expect listed[0].name == "Team lead"
          expect listed[1..].all(it => it.email == "{it.name}@example.com")
        }
      })

      expect lead.send(Server.people.list()).map(it => it.name) == ["Team lead", "cy"]
    })
  })
}

test "a researcher has no link to the people screen" with scenarios, test_tabs {
  play(() => {
    tab = invited("ann").0.open_tab("/")
    expect tab.texts(css("nav a")) == ["Plans", "Overlaps", "Team lists"]
  })
}

test "the list shows each account as it is, through disabling, enabling and withdrawing"
    with scenarios, test_tabs {
  play(() => {
    _ = invited("ann")
    office = signed_in("lead").open_tab("/people")
    office.type("Their name", "bo")
    office.type("Their email", "bo@example.com")
    office.click("Invite")
    role_cells = css("tbody tr > :nth-child(3)")
    expect office.texts(role_cells) == ["Researcher", "Researcher Invited", "Team lead"]
    expect not office.is_visible("Manage lead@example.com")

    office.click("Manage bo@example.com")
    office.click("Withdraw invitation")
    office.click("Manage ann@example.com")
    office.click("Disable account")
    expect office.texts(role_cells) == ["Researcher Disabled", "Team lead"]
    office.click("Manage ann@example.com")
    office.click("Enable account")
    expect office.texts(role_cells) == ["Researcher", "Team lead"]
  })
}
