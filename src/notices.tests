import server/scenarios { checkpoint, set_peer, wait }
import ../share/months { years }
import ./helpers { Pair, confirm_as, found, grown, introduced_pair, joined, mail_about, mail_to, newest_overlap_id, overlapping_pair, propose_as, registered, requested, revise_plan, say, set_disabled, stage, withdraw_plan }
import ./main { play_with_lists }
import ./overlap { Answer }
import ./overlaps

with scenarios

test "each step is mailed to the other author, with a link and nothing else" {
  play_with_lists(() => {
    since = checkpoint()
    Pair { ann, bo, id, .. } = overlapping_pair()
    say(ann, id, :yes)
    say(bo, id, :yes)
    propose_as(ann, id, :join_forces, "Ann leads.")
    confirm_as(bo, id)

    link: Text = "https://app.example/overlaps/{id}"
    expect mail_to("ann", since).sorted() == [
      "Another plan overlaps one of yours. {link}",
      "You have both agreed to meet. {link}",
      "Your proposal has been confirmed. {link}",
    ]
    expect mail_to("bo", since).sorted() == [
      "Another author would like to meet. {link}",
      "There's a proposal for you to confirm. {link}",
    ]
  })
}

test "someone who has declined isn't asked again" {
  play_with_lists(() => {
    since = checkpoint()
    Pair { ann, bo, id, .. } = overlapping_pair()
    for _ in 0..2 { say(ann, id, :yes) }
    say(bo, id, :no)
    say(ann, id, :unanswered)
    say(ann, id, :yes)
    expect mail_to("bo", since).size == 1
  })
}

test "a refusal stands through edits, for as long as the plans overlap" {
  play_with_lists(() => {
    Pair { ann, bo, anns_plan, bos_plan, id } = overlapping_pair()
    say(ann, id, :yes)
    say(bo, id, :no)
    wait(20s)

    since = checkpoint()
    say(ann, id, :unanswered)
    revise_plan(ann, anns_plan, outline => outline.months = years(2018, 2022))
    revise_plan(bo, bos_plan, outline => outline.regions = [outline.regions[1]])
    say(ann, id, :yes)
    expect stage(ann, id) is :they_declined and stage(bo, id) is :you_declined
    expect mail_to("bo", since) == [mail_about(id, grown)]
  })
}

// NOTES.md says why a refusal isn't carried over.
test "a refusal ends with its overlap, and one that comes back is new to both" {
  play_with_lists(() => {
    Pair { ann, bo, anns_plan, id, .. } = overlapping_pair()
    say(ann, id, :yes)
    say(bo, id, :no)
    wait(20s)

    since = checkpoint()
    revise_plan(ann, anns_plan, outline => outline.months = years(2005, 2009))
    revise_plan(ann, anns_plan, outline => outline.months = years(2005, 2015))
    [again] = bo.send(Server.overlaps.mine()) else panic("Bo should have one")
    expect again.id != id and again.stage is :open and stage(ann, again.id) is :open

    say(ann, again.id, :yes)
    expect mail_to("bo", since).sorted() == [requested, found].map(it => mail_about(again.id, it))
  })
}

test "an edit that shares nothing new, a refusal or taking back a request sends no mail" {
  play_with_lists(() => {
    Pair { ann, bo, anns_plan, id, .. } = overlapping_pair()
    say(ann, id, :yes)
    wait(20s)

    since = checkpoint()
    revise_plan(ann, anns_plan, outline => outline.months = years(2003, 2014))
    say(ann, id, :unanswered)
    expect mail_to("bo", since).is_empty()
    say(ann, id, :yes)
    say(bo, id, :no)
    expect mail_to("ann", since).is_empty()
  })
}

test "a disabled account gets no mail, and once it's enabled, one for what it missed" {
  play_with_lists(() => {
    (ann, bo) = (joined("ann"), joined("bo"))
    _ = registered(bo, "Firn", ["Greenland"], years(2010, 2020))
    set_disabled("bo", true)

    since = checkpoint()
    _ = registered(ann, "Melt seasons", ["Greenland"], years(2005, 2015))
    id = newest_overlap_id(ann)
    say(ann, id, :yes)
    expect mail_to("bo", since).is_empty()

    set_disabled("bo", false)
    say(ann, id, :unanswered)
    say(ann, id, :yes)
    wait(1h)
    expect mail_to("bo", since) == [
      "There was news about your overlaps while your account was disabled. https://app.example/overlaps",
      mail_about(id, requested),
    ]
  })
}

test "mail that's waiting for the relay is sent later, unless its account is disabled by then" {
  play_with_lists(() => {
    Pair { ann, id, .. } = overlapping_pair()
    set_peer("smtp", :down)
    say(ann, id, :yes)
    wait(20s)

    (is_disabled, since) = (each(true, false), checkpoint())
    if is_disabled { set_disabled("bo", true) }
    set_peer("smtp", :ok)
    wait(1h)
    expect mail_to("bo", since).size == if is_disabled { 0 } else { 1 }
  })
}

test "a request that's waiting for the relay isn't mailed to someone who has since declined" {
  play_with_lists(() => {
    Pair { ann, bo, id, .. } = overlapping_pair()
    set_peer("smtp", :down)
    say(ann, id, :yes)
    wait(20s)
    say(bo, id, :no)

    since = checkpoint()
    set_peer("smtp", :ok)
    wait(1h)
    expect mail_to("bo", since).is_empty()
  })
}

type Move = ann_says(Answer) | bo_says(Answer) | ann_withdraws

test "when the relay comes back, a request is mailed just to those who have one to answer" (
  moves: [Move; 3],
) {
  set_time_limit(5m)
  play_with_lists(() => {
    Pair { ann, bo, anns_plan, id, .. } = overlapping_pair()
    set_peer("smtp", :down)
    say(ann, id, :yes)

    // A move that isn't open to them is refused, and changes nothing.
    for move in moves {
      match move {
        :ann_says(answer) => say(ann, id, answer)
        :bo_says(answer) => say(bo, id, answer)
        :ann_withdraws => withdraw_plan(ann, anns_plan)
      } catch _ {}
    }

    wait(20s)
    since = checkpoint()
    set_peer("smtp", :ok)
    wait(15m)
    for (name, author) in [("ann", ann), ("bo", bo)] {
      expect mail_to(name, since).any(line => line.contains("would like to meet"))
        == author.send(Server.overlaps.mine()).any(it => it.stage is :they_asked)
    }
  })
}

test "an overlap that ends while the relay is down is still mailed" {
  play_with_lists(() => {
    (ann, bo) = (joined("ann"), joined("bo"))
    _ = registered(bo, "Firn", ["Greenland"], years(2010, 2020))
    set_peer("smtp", :down)
    withdraw_plan(ann, registered(ann, "A quick look", ["Greenland"], years(2005, 2015)))
    wait(20s)

    since = checkpoint()
    set_peer("smtp", :ok)
    wait(15m)
    expect mail_to("bo", since).count(line => line.starts_with("Another plan overlaps")) == 1
  })
}

test "asking and taking it back can't flood an author with mail" {
  play_with_lists(() => {
    since = checkpoint()
    Pair { ann, id, .. } = overlapping_pair()
    for _ in 0..60 {
      say(ann, id, :yes)
      wait(1s)
      say(ann, id, :unanswered)
    }

    expect mail_to("bo", since).size == 20
  })
}

type Nuisance = asking | proposing | registering | editing_out_and_back | growing

// Ann causes news for Bo, and leaves things ready to do it again.
fn pester(pair: Pair, nuisance: Nuisance) {
  Pair { ann, anns_plan, id, .. } = pair
  match nuisance {
    :asking => for answer in [Answer.unanswered, Answer.yes] { say(ann, id, answer) }
    :proposing => propose_as(ann, id, :join_forces)
    :registering => withdraw_plan(ann, registered(ann, "Again", ["Greenland"], years(2010, 2011)))
    :editing_out_and_back => for last in [2009, 2015] {
      revise_plan(ann, anns_plan, outline => outline.months = years(2005, last))
    }
    :growing => revise_plan(ann, anns_plan, outline => outline.months.last += 1)
  }
}

test "however news is made, it's mailed 20 at once and then hourly, and holds up nobody else's" {
  set_time_limit(5m)
  play_with_lists(() => {
    nuisance = each(Nuisance.all)
    since = checkpoint()
    pair = if nuisance is :proposing { introduced_pair() } else { overlapping_pair() }
    for _ in 0..50 {
      pester(pair, nuisance)
      wait(1s)
    }

    expect mail_to("bo", since).size == 20
    _ = registered(joined("cy"), "Surges", ["Alaska"], years(2005, 2006))
    expect mail_to("ann", since).count(line => line.starts_with("Another plan overlaps")) == 2

    wait(150m)
    expect mail_to("bo", since).size == 22

    // Twenty more have waited their turn, and one mail stands for all the rest.
    wait(24h)
    received = mail_to("bo", since)
    expect received.size == 41
      and received.has("There's more news about your overlaps. https://app.example/overlaps")
  })
}

test "tries that the relay doesn't take don't use up an author's mail" {
  play_with_lists(() => {
    (ann, bo) = (joined("ann"), joined("bo"))
    _ = registered(bo, "Firn", ["Greenland"], years(2010, 2020))
    set_peer("smtp", :down)
    for _ in 0..20 {
      _ = registered(ann, "Melt seasons", ["Greenland"], years(2005, 2015))
    }

    wait(30m)

    since = checkpoint()
    set_peer("smtp", :ok)
    wait(30m)
    expect mail_to("bo", since).size == 20
  })
}
