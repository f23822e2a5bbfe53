// What someone is mailed once they're enabled, if there was news while they were disabled.
import server/scenarios { checkpoint, kill, set_peer, start, wait }
import ./account { joined, signed_in }
import ./main { play_with_lists }
import ./moves { plan_for }
import ./notices { mail_to, set_disabled }
import ./people { id_of }
import ./plans { registered, withdraw_plan }
import ./lists

with scenarios

const missed =
  "There was news about your overlaps while your account was disabled. https://app.example/overlaps"

test "a lead who reads a plan while its author is disabled can't keep that from them" {
  play_with_lists(() => {
    (ann, _, lead) = (joined("ann"), joined("bo"), signed_in("lead"))
    _ = plan_for(ann, ["Alaska", "Greenland"])
    since = checkpoint()
    for name in ["ann", "bo"] { set_disabled(name, true) }
    all_months = lead.send(Server.lists.all()).data_months
    withdraw_plan(lead, registered(lead, "A quick look", ["Global"], all_months))
    wait(20s)
    kill()
    start([])
    wait(96h)
    expect mail_to("ann", since).is_empty() and mail_to("bo", since).is_empty()

    replies = ["ann", "bo"].map(
      name => lead.post_call(Server.people.set_disabled(id_of(lead, name), false))
    )
    expect replies[0].status() == replies[1].status() and replies[0].body == replies[1].body
    expect mail_to("ann", since) == [missed] and mail_to("bo", since).is_empty()

    for is_disabled in [true, false] { set_disabled("ann", is_disabled) }
    wait(1h)
    expect mail_to("ann", since) == [missed]
  })
}

test "mail that was waiting for the relay counts as missed" {
  play_with_lists(() => {
    (ann, bo, since) = (joined("ann"), joined("bo"), checkpoint())
    _ = plan_for(ann, ["Greenland"])
    set_peer("smtp", :down)
    _ = plan_for(bo, ["Greenland"])
    set_disabled("ann", true)
    set_peer("smtp", :ok)
    wait(1h)
    expect mail_to("ann", since).is_empty()

    set_disabled("ann", false)
    wait(1h)
    expect mail_to("ann", since) == [missed]
  })
}
