// Who is mailed about an overlap, in what words, and how often. The mail that an overlap has grown
// is in shared_so_far.tests, and a disabled account's is in missed_news.tests.
import server/scenarios { checkpoint, set_peer, wait }
import ../share/months { years }
import ./helpers {
  Pair, confirm_as, found, introduced_pair, joined, mail_about, mail_to, more_news, move_region,
  newest_overlap_id, overlapping_pair, plan_for, propose_as, registered, revise_plan, say,
  signed_in, withdraw_plan,
}
import ./main { play_with_lists }
import ./overlap { Answer }
import ./overlaps

with scenarios

test "each step is mailed to the other author, with a link and nothing else" {
  play_with_lists(() => {
    since = checkpoint()
    Pair { ann, bo, id, .. } = overlapping_pair()
    say(ann, id, :yes)
    say(bo, id, :yes)
    propose_as(ann, id, :join_forces, "Ann leads.")
    confirm_as(bo, id)

    link: Text = "https://app.example/overlaps/{id}"
    expect mail_to("ann", since).sorted() == [
      "Another plan overlaps one of yours. {link}",
      "You have both agreed to meet. {link}",
      "Your proposal has been confirmed. {link}",
    ]
    expect mail_to("bo", since).sorted() == [
      "Another author would like to meet. {link}",
      "There's a proposal for you to confirm. {link}",
    ]
  })
}

test "an edit that shares nothing new, a refusal or taking back a request sends no mail" {
  play_with_lists(() => {
    Pair { ann, bo, anns_plan, id, .. } = overlapping_pair()
    say(ann, id, :yes)
    wait(20s)

    since = checkpoint()
    revise_plan(ann, anns_plan, outline => outline.months = years(2003, 2014))
    say(ann, id, :unanswered)
    expect mail_to("bo", since).is_empty()
    say(ann, id, :yes)
    say(bo, id, :no)
    expect mail_to("ann", since).is_empty()
  })
}

test "a lead whose own move starts an overlap is mailed too" {
  play_with_lists(() => {
    (lead, ann) = (signed_in("lead"), joined("ann"))
    (first, second) = if each(true, false) { (lead, ann) } else { (ann, lead) }
    _ = plan_for(first, ["Alaska"])
    _ = plan_for(second, ["Greenland"])
    since = checkpoint()
    move_region("Alaska", "Greenland")
    mail = mail_about(newest_overlap_id(ann), found)
    expect mail_to("lead", since) == [mail] and mail_to("ann", since) == [mail]
  })
}

// ## While the relay is down

test "a request that's waiting for the relay isn't mailed to someone who has since declined" {
  play_with_lists(() => {
    Pair { ann, bo, id, .. } = overlapping_pair()
    set_peer("smtp", :down)
    say(ann, id, :yes)
    wait(20s)
    say(bo, id, :no)

    since = checkpoint()
    set_peer("smtp", :ok)
    wait(1h)
    expect mail_to("bo", since).is_empty()
  })
}

type Step = ann_says(Answer) | bo_says(Answer) | ann_withdraws

test "when the relay comes back, a request is mailed just to those who have one to answer" (
  steps: [Step; 3],
) {
  set_time_limit(5m)
  play_with_lists(() => {
    Pair { ann, bo, anns_plan, id, .. } = overlapping_pair()
    set_peer("smtp", :down)
    say(ann, id, :yes)

    // A step that isn't open to them is refused, and changes nothing.
    for step in steps {
      match step {
        :ann_says(answer) => say(ann, id, answer)
        :bo_says(answer) => say(bo, id, answer)
        :ann_withdraws => withdraw_plan(ann, anns_plan)
      } catch _ {}
    }

    wait(20s)
    since = checkpoint()
    set_peer("smtp", :ok)
    wait(15m)
    for (name, author) in [("ann", ann), ("bo", bo)] {
      expect mail_to(name, since).any(line => line.contains("would like to meet"))
        == author.send(Server.overlaps.mine()).any(it => it.stage is :they_asked)
    }
  })
}

test "an overlap that ends while the relay is down is still mailed" {
  play_with_lists(() => {
    (ann, bo) = (joined("ann"), joined("bo"))
    _ = registered(bo, "Firn", ["Greenland"], years(2010, 2020))
    set_peer("smtp", :down)
    withdraw_plan(ann, registered(ann, "A quick look", ["Greenland"], years(2005, 2015)))
    wait(20s)

    since = checkpoint()
    set_peer("smtp", :ok)
    wait(15m)
    expect mail_to("bo", since).count(line => line.starts_with("Another plan overlaps")) == 1
  })
}

// ## The pace

test "asking and taking it back can't flood an author with mail" {
  play_with_lists(() => {
    since = checkpoint()
    Pair { ann, id, .. } = overlapping_pair()
    for _ in 0..60 {
      say(ann, id, :yes)
      wait(1s)
      say(ann, id, :unanswered)
    }

    expect mail_to("bo", since).size == 20
  })
}

type Nuisance = asking | proposing | registering | editing_out_and_back | growing

// Ann causes news for Bo, and leaves things ready to do it again.
fn pester(pair: Pair, nuisance: Nuisance) {
  Pair { ann, anns_plan, id, .. } = pair
  match nuisance {
    :asking => for answer in [Answer.unanswered, Answer.yes] { say(ann, id, answer) }
    :proposing => propose_as(ann, id, :join_forces)
    :registering => withdraw_plan(ann, registered(ann, "Again", ["Greenland"], years(2010, 2011)))
    :editing_out_and_back => for last in [2009, 2015] {
      revise_plan(ann, anns_plan, outline => outline.months = years(2005, last))
    }
    :growing => revise_plan(ann, anns_plan, outline => outline.months.last += 1)
  }
}

test "however news is made, it's mailed 20 at once and then hourly, and holds up nobody else's" {
  set_time_limit(5m)
  play_with_lists(() => {
    nuisance = each(Nuisance.all)
    since = checkpoint()
    pair = if nuisance is :proposing { introduced_pair() } else { overlapping_pair() }
    for _ in 0..50 {
      pester(pair, nuisance)
      wait(1s)
    }

    expect mail_to("bo", since).size == 20
    _ = registered(joined("cy"), "Surges", ["Alaska"], years(2005, 2006))
    expect mail_to("ann", since).count(line => line.starts_with("Another plan overlaps")) == 2

    wait(150m)
    expect mail_to("bo", since).size == 22

    // Twenty more have waited their turn, and one mail stands for all the rest.
    wait(24h)
    received = mail_to("bo", since)
    expect received.size == 41 and received.has(more_news)
  })
}

test "a move's mail keeps to the pace, and isn't in the order that the others registered" {
  play_with_lists(() => {
    (ann, bo) = (joined("ann"), joined("bo"))
    for year in 2003..=2025 { _ = registered(bo, "Firn", ["Alaska"], years(year, year)) }
    _ = registered(ann, "Surges", ["Greenland"], years(2003, 2025))
    since = checkpoint()
    move_region("Alaska", "Greenland")
    listed = ann.send(Server.overlaps.mine())
    starts = listed.filter_map(it => it.shared?.months.first)
    expect starts.size == 23 and starts != starts.sorted() and starts != starts.sorted().reversed()
    expect mail_to("ann", since).size == 20

    wait(2h)
    first_twenty = listed[3..].map(it => mail_about(it.id, found))
    expect mail_to("ann", since).sorted() == first_twenty.sorted() + [more_news]
  })
}

test "tries that the relay doesn't take don't use up an author's mail" {
  play_with_lists(() => {
    (ann, bo) = (joined("ann"), joined("bo"))
    _ = registered(bo, "Firn", ["Greenland"], years(2010, 2020))
    set_peer("smtp", :down)
    for _ in 0..20 {
      _ = registered(ann, "Melt seasons", ["Greenland"], years(2005, 2015))
    }

    wait(30m)

    since = checkpoint()
    set_peer("smtp", :ok)
    wait(30m)
    expect mail_to("bo", since).size == 20
  })
}
