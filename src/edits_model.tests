// Plays drawn edits, moves and answers, and compares what two authors are asked, shown and mailed
// with a plain model of the rules in NOTES.md. The model calls none of the server's code.
import server/scenarios { TestClient, checkpoint, wait }
import ../share/months { Span, years }
import ./helpers {
  headlines_to, introduce, joined, mail_to, move_region, outline_for, plan_edit, registered, say,
}
import ./main { play_with_lists }
import ./named_scope { NamedScope }
import ./overlaps
import ./plans { Outline }

with scenarios

const names: [Str; 2] = ["ann", "bo"]
const subjects: [Str; 2] = ["Glacier mass loss", "Earthquake deformation"]
const places: [Str; 4] = ["Alaska", "Greenland", "Patagonia", "Global"]

type Author = Int where 0 <= it < 2
type Place = Int where 0 <= it < 4
type Year = Int where 2010 <= it <= 2014

type Change = toggle(Place) | span(Year, Year) | other_subject | reorder
type Step = revise(Author, Change) | move(Place, Place?) | meet | decline(Author)

data Area { subject: Text, regions: List<Text>, months: Span }

// `now` is none once it's closed.
data Record { now: Area?, so_far: Area, is_introduced: Bool = false }

fn Area.apply(edit self, change: Change) {
  match change {
    :toggle(place) if not @regions.has(places[place]) => @regions.push(places[place])
    :toggle(place) => if @regions.size > 1 { @regions.retain(name => name != places[place]) }
    :span(a, b) => @months = years(min(a, b), max(a, b))
    :other_subject => @subject = if @subject == subjects[0] { subjects[1] } else { subjects[0] }
    :reorder => @regions.reverse()
  }
}

// Each region that lies inside another, with the name of that one.
type Holders = Map<Text, Text>

fn inside(holders: Holders, regions: [Text]) -> List<Text> {
  if regions.is_empty() { return [] }
  parts = holders.keys().filter(name => regions.has(holders[name]))
  parts + inside(holders, parts)
}

fn covered(holders: Holders, regions: [Text]) -> List<Text> { inside(holders, regions) + regions }

fn shortened(holders: Holders, regions: [Text]) -> List<Text> {
  regions.filter(name => not inside(holders, regions).has(name)).sorted()
}

fn in_both(holders: Holders, a: Area, b: Area) -> Area? {
  both =
    places.filter(it => covered(holders, a.regions).has(it) and covered(holders, b.regions).has(it))
  regions = shortened(holders, both.map(name => Text(name)))
  (first, last) = (max(a.months.first, b.months.first), min(a.months.last, b.months.last))
  if a.subject != b.subject or regions.is_empty() or first > last { return none }
  Area { subject: a.subject, regions, months: Span { first, last } }
}

// Brings the records up to date, and returns the mail for an author who is told. The newest record
// comes first.
fn follow(
  edit records: List<Record>,
  holders: Holders,
  now: Area?,
  is_move: Bool = false,
) -> List<Text> {
  if records.first()?.now is none {
    first = now else return []
    records.insert(0, Record { now, so_far: first })
    return ["Another plan overlaps one of yours"]
  }

  records[0].now = now
  shared = now else {
    if not records[0].is_introduced { _ = records.remove(0) }
    return []
  }

  was = copy records[0].so_far
  edit so_far = records[0].so_far
  so_far.regions = (was.regions + shared.regions.filter(name => not was.regions.has(name))).sorted()
  so_far.months.first = min(was.months.first, shared.months.first)
  so_far.months.last = max(was.months.last, shared.months.last)
  known = if is_move { was.regions } else { covered(holders, was.regions) }
  is_known = shared.regions.all(name => known.has(name)) and so_far.months == was.months
  if is_known { [] } else { ["An overlap has grown"] }
}

fn area_of(scope: NamedScope) -> Area {
  Area { subject: scope.subject, regions: scope.regions.map(it => it.name), months: scope.months }
}

// Saves an edit as the page does, and returns what the question listed, if it was asked.
fn save_anyway(author: TestClient, id: Str, now: Outline) -> Area? {
  change = plan_edit(author, id, outline => outline = now)
  listed = author.send(Server.plans.at_risk(id, change))
  if listed.is_empty() {
    _ = author.send(Server.plans.revise_if_safe(id, change))
    return none
  }

  expect listed.size == 1
  expect author.send(Server.plans.revise_if_safe(id, change)) fails e and e.code == "at_risk"
  _ = author.send(Server.plans.revise(id, change))
  area_of(listed[0].shared)
}

fn play_against_model(steps: [Step]) {
  play_with_lists(() => {
    authors = names.map(name => joined(name))
    start = Area {
      subject: subjects[0],
      regions: ["Alaska", "Greenland"],
      months: years(2011, 2013),
    }

    ids = authors.map(
      it => registered(it, "Firn", ["Alaska", "Greenland"], start.months, subjects[0])
    )
    var areas = [start, start], records: List<Record> = [Record { now: start, so_far: start }]
    var holders: Holders = Map.of(places[..3], name => (Text(name), Text("Global")))
    wait(20s)

    for step in steps {
      before = authors.map(author => author.send(Server.overlaps.mine()))
      match step {
        :revise(editor, change) => {
          (other, since, shared_before) =
            (1 - editor, checkpoint(), in_both(holders, areas[0], areas[1]))
          areas[editor].apply(change)
          Area { subject, regions, months: span } = copy areas[editor]
          title: Text = "About {regions[0]}"
          now = outline_for(authors[editor], title, regions.map(it => it[..]), span, subject)
          listed = save_anyway(authors[editor], ids[editor], now)

          // The question is asked unless some of what was shared still is.
          shared = in_both(holders, areas[0], areas[1])
          goes_on = shared_before is some(was)
            and shared is some(still)
            and in_both(holders, was, still) is not none
          expect listed == if goes_on { none } else { shared_before }
          expect headlines_to(names[other], since) == follow(edit records, holders, shared)
          expect mail_to(names[editor], since).is_empty()
          if shared == shared_before {
            expect authors[other].send(Server.overlaps.mine()) == before[other]
          }
        }
        :move(place, into) => {
          (name, holder, since) = (places[place], into.map(it => places[it]), checkpoint())
          if holder is some(outer) and covered(holders, [name]).has(outer) {
            expect move_region(name, holder) fails e and e.kind is :invalid
          } else {
            move_region(name, holder)
            _ = holders.swap_remove(name)
            if holder is some(outer) { holders[name] = outer }
          }

          mail = follow(edit records, holders, in_both(holders, areas[0], areas[1]), is_move: true)
          expect names.all(it => headlines_to(it, since) == mail)
        }
        _ if records.first()?.now is none or records[0].is_introduced => continue
        :meet => {
          say(authors[1], before[0][0].id, :unanswered)
          introduce(authors[0], authors[1], before[0][0].id)
          records[0].is_introduced = true
          wait(20s)
        }
        :decline(decliner) => {
          say(authors[decliner], before[0][0].id, :unanswered)
          say(authors[1 - decliner], before[0][0].id, :yes)
          say(authors[decliner], before[0][0].id, :no)
          wait(20s)
        }
      }

      for author in authors {
        shown = author.send(Server.overlaps.mine())
        expect shown.map(it => it.shared.map(area_of)) == records.map(it => it.now)
        expect shown.map(it => it.other is not none) == records.map(it => it.is_introduced)
        expect shown.map(it => it.shared_so_far.map(area_of)) == records.map(it => {
          so_far = Area { ..it.so_far, regions: shortened(holders, it.so_far.regions) }
          if it.now == so_far { none } else { some(so_far) }
        })
      }
    }
  })
}

// Eight steps can't use up an author's 20 mails.
test "any edits, moves and answers show and mail just what the model does" (steps: [Step; 8]) {
  set_time_limit(5m)
  play_against_model(steps)
}

test "each introduction leaves its own record, and months that are jumped over count as shared" {
  (away, back) = (Step.revise(0, :other_subject), Step.revise(1, :other_subject))
  play_against_model([
    :revise(1, :span(2010, 2014)),
    :revise(0, :span(2010, 2010)),
    :meet,
    away,
    back,
    :revise(0, :span(2014, 2014)),
    :revise(0, :reorder),
    :revise(0, :span(2012, 2012)),
    :meet,
    away,
    away,
  ])
}

test "a closed record's regions are shortened by later moves, at any depth" {
  play_against_model([
    :revise(0, :toggle(2)),
    :revise(0, :toggle(0)),
    :revise(0, :toggle(1)),
    :move(2, 1),
    :move(1, 0),
    :meet,
    :revise(0, :toggle(3)),
    :move(3, 2),
    :move(0, none),
    :move(2, none),
    :move(2, 3),
    :move(3, 1),
  ])
}
