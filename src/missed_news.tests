// A disabled account's mail. It gets none, and once it's enabled, one for all that it missed.
import tasks
import test_tabs { css }
import server/scenarios { checkpoint, kill, set_peer, start, wait }
import ../share/months { years }
import ./helpers {
  Pair, found, headlines_to, id_of, joined, mail_about, mail_to, mailed, missed, newest_overlap_id,
  outline_for, overlapping_pair, plan_for, registered, requested, say, set_disabled, signed_in,
  usual_months, withdraw_plan,
}
import ./lists
import ./main { play_with_lists }
import ./overlaps
import ./people
import ./plans

with scenarios

test "a disabled account gets no mail, and once it's enabled, one for what it missed" {
  play_with_lists(() => {
    (ann, bo) = (joined("ann"), joined("bo"))
    _ = registered(bo, "Firn", ["Greenland"], years(2010, 2020))
    set_disabled("bo", true)

    since = checkpoint()
    _ = registered(ann, "Melt seasons", ["Greenland"], years(2005, 2015))
    id = newest_overlap_id(ann)
    say(ann, id, :yes)
    expect mail_to("bo", since).is_empty()

    set_disabled("bo", false)
    say(ann, id, :unanswered)
    say(ann, id, :yes)
    wait(1h)
    expect mail_to("bo", since) == [missed, mail_about(id, requested)]
  })
}

test "a lead who reads a plan while its author is disabled can't keep that from them" {
  play_with_lists(() => {
    (ann, _, lead) = (joined("ann"), joined("bo"), signed_in("lead"))
    _ = plan_for(ann, ["Alaska", "Greenland"])
    since = checkpoint()
    for name in ["ann", "bo"] { set_disabled(name, true) }
    all_months = lead.send(Server.lists.all()).data_months
    withdraw_plan(lead, registered(lead, "A quick look", ["Global"], all_months))
    wait(20s)
    kill()
    start([])
    wait(96h)
    expect mail_to("ann", since).is_empty() and mail_to("bo", since).is_empty()

    replies = ["ann", "bo"].map(
      name => lead.post_call(Server.people.set_disabled(id_of(lead, name), false))
    )
    expect replies[0].status() == replies[1].status() and replies[0].body == replies[1].body
    expect mail_to("ann", since) == [missed] and mail_to("bo", since).is_empty()

    for is_disabled in [true, false] { set_disabled("ann", is_disabled) }
    wait(1h)
    expect mail_to("ann", since) == [missed]
  })
}

test "mail that's waiting for the relay is sent later, unless its account is disabled by then" {
  play_with_lists(() => {
    Pair { ann, id, .. } = overlapping_pair()
    set_peer("smtp", :down)
    say(ann, id, :yes)
    wait(20s)

    (is_disabled, since) = (each(true, false), checkpoint())
    if is_disabled { set_disabled("bo", true) }
    set_peer("smtp", :ok)
    wait(1h)
    expect mail_to("bo", since).size == if is_disabled { 0 } else { 1 }
  })
}

test "mail that was waiting for the relay counts as missed" {
  play_with_lists(() => {
    (ann, bo, since) = (joined("ann"), joined("bo"), checkpoint())
    _ = plan_for(ann, ["Greenland"])
    set_peer("smtp", :down)
    _ = plan_for(bo, ["Greenland"])
    set_disabled("ann", true)
    set_peer("smtp", :ok)
    wait(1h)
    expect mail_to("ann", since).is_empty()

    set_disabled("ann", false)
    wait(1h)
    expect mail_to("ann", since) == [missed]
  })
}

test "the mail about missed news waits its turn like any other" {
  play_with_lists(() => {
    (ann, bo, since) = (joined("ann"), joined("bo"), checkpoint())
    _ = plan_for(ann, ["Greenland"])
    for _ in 0..20 {
      _ = registered(bo, "Firn", ["Greenland"], usual_months)
      wait(2s)
    }

    expect mail_to("ann", since).size == 20
    set_disabled("ann", true)
    _ = plan_for(bo, ["Greenland"])
    set_disabled("ann", false)
    wait(30m)
    expect mail_to("ann", since).size == 20

    wait(90m)
    expect mail_to("ann", since)[20..] == [missed]
  })
}

test "a disabled author's request can still be accepted, and they hear of it as missed news"
    with test_tabs {
  play_with_lists(() => {
    (ann, bo, at_start) = (joined("ann"), joined("bo"), checkpoint())
    for author in [ann, bo] { _ = plan_for(author, ["Greenland"]) }
    expect headlines_to("ann", at_start) == [found]
    (id, since) = (newest_overlap_id(ann), checkpoint())
    say(ann, id, :yes)
    set_disabled("ann", true)

    say(bo, id, :yes)
    other = bo.send(Server.overlaps.one(id)).other
    expect other?.name == "ann" and other?.paper.title == "Mass trends"
    expect mail_to("ann", since).is_empty()

    set_disabled("ann", false)
    expect mail_to("ann", since) == [missed]
    tab = signed_in("ann").open_tab("/overlaps")
    expect tab.texts(css("tbody .badge")) == ["Ready to decide"]
  })
}

type Step = news | disable | enable | relay_down | relay_up | restart

// A plain model of Ann's mail, from the rules in NOTES.md.
data Post {
  is_disabled: Bool = false,
  is_relay_down: Bool = false,
  waiting: List<Text> = [],
  received: List<Text> = [],
}

fn Post.follow(edit self, step: Step) {
  match step {
    :news => @waiting.push(found)
    :disable => @is_disabled = true
    :enable => {
      if @is_disabled and not @waiting.is_empty() { @waiting = [missed.cut('.').0] }
      @is_disabled = false
    }
    :relay_down => @is_relay_down = true
    :relay_up => @is_relay_down = false
    :restart => {}
  }

  if not @is_disabled and not @is_relay_down { @received.append(replace(edit @waiting, [])) }
}

test "whatever a lead and the relay do, each piece of news is mailed or is stood for by one mail" (
  steps: [Step; 10],
) {
  set_time_limit(5m)
  play_with_lists(() => {
    _ = plan_for(joined("ann"), ["Greenland"])
    (lead, since) = (signed_in("lead"), checkpoint())
    var post = Post {}
    for step in steps[..] + [Step.enable, Step.relay_up] {
      match step {
        :news => withdraw_plan(lead, plan_for(lead, ["Global"]))
        :disable => set_disabled("ann", true)
        :enable => set_disabled("ann", false)
        :relay_down => set_peer("smtp", :down, optional: true)
        :relay_up => set_peer("smtp", :ok, optional: true)
        :restart => {
          kill()
          start([])
        }
      }

      post.follow(step)
      wait(15m)
      expect mailed(since)[0].sorted() == post.received.sorted()
    }
  })
}

test "news that comes just as an author is enabled is mailed once, one way or the other" {
  play_with_lists(() => {
    (ann, bo, lead) = (joined("ann"), joined("bo"), signed_in("lead"))
    _ = plan_for(ann, ["Greenland"])
    set_disabled("ann", true)
    racing = [
      bo.new_call(Server.plans.register(outline_for(bo, "Firn", ["Greenland"], years(2010, 2015)))),
      lead.new_call(Server.people.set_disabled(id_of(lead, "ann"), false)),
    ]

    simulate(only: [], () => {
      since = checkpoint()
      expect tasks.map_index(2, i => racing[i].send().status()) == [200, 200]
      [mail] = mail_to("ann", since) else panic("Ann should have one mail")
      expect mail == missed or mail.starts_with(found)

      // Nothing is left over for the next time.
      for is_disabled in [true, false] { set_disabled("ann", is_disabled) }
      expect mail_to("ann", since) == [mail]
    })
  })
}
