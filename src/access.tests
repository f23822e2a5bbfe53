import server/access_test { Customer }
import server/scenarios { TestClient, anonymous }
import server/two_worlds
import ../share/months { years }
import ./helpers {
  confirm_as, id_named, invited, joined, newest_overlap_id, plan_edit, propose_as, registered, say,
  signed_in, take_back_as,
}
import ./lists { Details }
import ./main { play_with_lists }
import ./people
import ./plans

// This finds each export by itself, and fails if one lets a researcher see or change what's
// another's, or use what's only for leads. What's meant for the whole team is listed.
test "each route keeps users apart" with scenarios {
  set_time_limit(5m)
  access_test.run(play_with_lists, set_up_users, [
    :shared("/_calls/reset/*"),
    :shared("/_calls/lists/all"),
    :shared_table("overlaps"),               // Each row belongs to two authors.
    :shared_reply("/_calls/overlaps/mine"),  // Someone else's new plan is meant to add to it.
  ])
}

// This plays a scene twice, changing only a secret, and fails if any route then sends an outsider
// something different.
test "only a lead can tell what a researcher's email address is" with scenarios {
  set_time_limit(5m)
  two_worlds.run(play_with_lists, worlds => {
    (lead, (bo, _)) = (signed_in("lead"), invited("bo"))
    _ = worlds.secretly_either(
      owner: lead,
      outsiders: [bo, anonymous()],
      () => lead.post_call(Server.people.invite("Ann", "ann@example.com", :researcher)),
      () => lead.post_call(Server.people.invite("Ann", "amy@example.com", :researcher)),
    )
    _ = registered(bo, "Firn", ["Greenland"], years(2005, 2015))
  })
}

// This is called for each of two users, on one server. If the test can't make an export work, it
// prints a line to add here, and a release waits for that.
fn set_up_users(name: Str) -> Customer {
  (user, signed_out, lead) = (joined(name), joined("old-{name}"), signed_in("lead"))
  expect signed_out.post("/_calls/sign_out", "").status() == 204
  (leaver, leaver_id) = invited("left-{name}", :lead)
  inside = id_named(lead.send(Server.lists.all()), "Patagonia")
  lead.send(Server.lists.add(:region, Details { name: "Lake {name}", is_retired: true, inside }))
  meet_a_colleague(user, name)
  Customer {
    people: [user],
    staff: [copy lead],
    staff_only: ["/_calls/people/*", "/_calls/lists/* except /_calls/lists/all"],
    refused: [(signed_out, "/_calls/account/my_name")],
    leavers: [(leaver, lead.new_call(Server.people.set_disabled(leaver_id, true)))],
  }
}

// The two users work in different regions, so they have no overlap with each other.
fn meet_a_colleague(user: TestClient, name: Str) {
  regions: [Str; 2] = if name == access_test.names[0] {
    ["Greenland", "Arctic Ocean"]
  } else {
    ["Alaska", "Patagonia"]
  }

  colleague = joined("with-{name}")
  _ = registered(colleague, "A plan like {name}'s", regions, years(2005, 2015))
  plan_id = registered(user, "A plan of {name}'s", regions, years(2005, 2015))
  id = newest_overlap_id(user)
  say(colleague, id, :yes)
  say(user, id, :no)
  say(user, id, :yes)
  propose_as(user, id, :join_forces, "A note of {name}'s")
  take_back_as(user, id)
  propose_as(colleague, id, :continue_separately, "A note to {name}")
  confirm_as(user, id)
  leaving = plan_edit(user, plan_id, outline => outline.months = years(2020, 2021))
  expect user.send(Server.plans.at_risk(plan_id, leaving)).size == 1
}
