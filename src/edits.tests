// What an edit shows the other author of an overlap, and what it mails them.
import test_tabs { css }
import server/scenarios { Checkpoint, TestClient, checkpoint, wait }
import ../share/months { Span, years }
import ./account { joined }
import ./decisions { confirm_as, propose_as }
import ./main { play_with_lists }
import ./meetings { say, stage }
import ./named_scope { NamedScope }
import ./notices { mail_to }
import ./overlaps { Pair }
import ./plans { outline_for, registered, revise_plan }

with scenarios

const glaciers = "Glacier mass loss"
const earthquakes = "Earthquake deformation"

// Ann's plan lies inside Bo's. The mail about that has been sent.
fn glacier_pair() -> Pair {
  (ann, bo) = (joined("ann"), joined("bo"))
  bos_plan = registered(bo, "Firn", ["Greenland", "Alaska"], years(2005, 2020), glaciers)
  anns_plan = registered(ann, "Melt seasons", ["Greenland"], years(2010, 2012), glaciers)
  id = copy ann.send(Server.overlaps.mine())[0].id
  wait(20s)
  Pair { ann, bo, anns_plan, bos_plan, id }
}

// The same, once they've met and decided to continue separately.
fn separate_pair() -> Pair {
  pair = glacier_pair()
  for author in [pair.ann, pair.bo] { say(author, pair.id, :yes) }
  propose_as(pair.ann, pair.id, :continue_separately)
  confirm_as(pair.bo, pair.id)
  wait(20s)
  pair
}

fn move_plan(author: TestClient, id: Str, regions: [Str], span: Span, subject: Str = glaciers) {
  moved = outline_for(author, "About {subject}", regions, span, subject)
  revise_plan(author, id, outline => outline = moved)
}

fn move_both_to_earthquakes(pair: Pair) {
  move_plan(pair.bo, pair.bos_plan, ["Alaska"], years(2015, 2020), earthquakes)
  move_plan(pair.ann, pair.anns_plan, ["Alaska"], years(2010, 2018), earthquakes)
}

fn in_words(scope: NamedScope?) -> Text {
  NamedScope { subject, regions, months: span } = scope else return "nothing"
  "{subject} in {regions.map(region => region.name).join(", ")}, {span.label()}"
}

// ## Closed records

test "two who have met and moved on get a new, anonymous overlap if their plans meet again" {
  play_with_lists(() => {
    pair = separate_pair()
    since = checkpoint()
    move_both_to_earthquakes(pair)

    for (author, other_name) in [(pair.ann, "bo"), (pair.bo, "ann")] {
      listed = author.send(Server.overlaps.mine())
      expect listed.map(it => (it.other?.name else "Anonymous", in_words(it.shared), it.stage)) == [
        ("Anonymous", "Earthquake deformation in Alaska, Jan 2015 – Dec 2018", :open),
        (other_name, "nothing", :separate),
      ]

      expect listed[1].id == pair.id and listed[1].other?.paper.scope.subject == glaciers
    }

    new_id = copy pair.bo.send(Server.overlaps.mine())[0].id
    expect mail_to("bo", since)
      == ["Another plan overlaps one of yours. https://app.example/overlaps/{new_id}"]
    expect mail_to("ann", since).is_empty()
  })
}
