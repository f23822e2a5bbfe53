// Each test plays a scene twice, changing only a secret, and fails if any query or mutation then
// sends an outsider something different.
import calls { Seen }
import server/scenarios { Reply, TestClient, anonymous }
import server/two_worlds
import ../share/months { Span, years }
import ./account { joined, signed_in }
import ./decisions
import ./lists { Details }
import ./main { play }
import ./meetings { say }
import ./plan { Title }
import ./plans { ice, outline_for, registered, revise_plan }

with scenarios

// The outsiders try every id and word that they've seen, so long lists would make these slow.
fn play_with_short_lists(scene: fn()) {
  play(() => {
    lead = signed_in("lead")
    lead.send(Server.lists.add(:subject, Details { name: ice }))
    for name in ["Alaska", "Greenland", "Patagonia"] {
      lead.send(Server.lists.add(:region, Details { name }))
    }

    scene()
  })
}

fn post_plan(author: TestClient, title: Title, regions: [Str], span: Span) -> Reply {
  var outline = outline_for(author, title, regions, span)
  outline.summary = "About {title}"
  author.post_call(Server.plans.register(outline))
}

fn only_overlap(author: TestClient) -> Text { copy author.send(Server.overlaps.mine())[0].id }

fn try_to_decide(author: TestClient) {
  id = only_overlap(author)
  expect author.send(Server.decisions.propose(id, Seen.of(none), :join_forces, "")) fails _
  expect author.send(Server.decisions.confirm(id, Seen.of(none))) fails _
  expect author.send(Server.decisions.take_back(id, Seen.of(none))) fails _
}

test "an author can't tell the other's title or remaining plan, even after asking to meet" {
  set_time_limit(5m)
  two_worlds.run(play_with_short_lists, worlds => {
    (ann, bo) = (joined("ann"), joined("bo"))
    melt = registered(ann, "Melt seasons", ["Alaska", "Greenland"], years(2005, 2015))
    _ = worlds.secretly_either(
      owner: bo,
      outsiders: [ann],
      () => post_plan(bo, "Firn", ["Alaska", "Greenland"], years(2010, 2015)),
      () => post_plan(bo, "Runoff", ["Patagonia", "Greenland", "Alaska"], years(2010, 2024)),
    )

    revise_plan(ann, melt, outline => outline.title = "Extreme melt seasons")
    say(ann, only_overlap(ann), :yes)
    say(bo, only_overlap(bo), :no)
    try_to_decide(ann)
  })
}

test "an author can't tell who is asking to meet, even if they're the lead" {
  set_time_limit(5m)
  two_worlds.run(play_with_short_lists, worlds => {
    (lead, bo, cy) = (signed_in("lead"), joined("bo"), joined("cy"))
    _ = worlds.secretly_either(
      owner: bo,
      outsiders: [lead],
      () => post_plan(bo, "Firn", ["Greenland"], years(2010, 2020)),
      () => post_plan(cy, "Firn", ["Greenland"], years(2010, 2020)),
    )

    _ = registered(lead, "Melt seasons", ["Greenland"], years(2005, 2015))
    asker = if bo.send(Server.plans.mine()).is_empty() { copy cy } else { copy bo }
    say(asker, only_overlap(asker), :yes)
    try_to_decide(lead)
    say(lead, only_overlap(lead), :no)
    say(asker, only_overlap(asker), :unanswered)
  })
}

// Saving a plan that does overlap the secret one is meant to tell.
const saving_a_plan: [Str] = ["POST /_calls/plans/register", "POST /_calls/plans/revise"]

test "a plan that overlaps none of theirs can't be noticed by anyone" {
  set_time_limit(5m)
  two_worlds.run(play_with_short_lists, worlds => {
    (ann, bo, lead) = (joined("ann"), joined("bo"), signed_in("lead"))
    _ = worlds.secretly(
      owner: bo,
      outsiders: [ann, lead, anonymous()],
      () => post_plan(bo, "Firn", ["Greenland"], years(2010, 2020)),
    )

    _ = registered(ann, "Melt seasons", ["Greenland"], years(2005, 2009))
    _ = registered(lead, "Surges", ["Alaska"], years(2010, 2020))
  }, except: saving_a_plan)
}
