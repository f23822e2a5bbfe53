import calls { Edit }
import unicode
import server/scenarios
import ./helpers { signed_in, update_term }
import ./lists { Details }
import ./main { play, play_with_lists }
import ./suggestions
import ./term { Kind, Term, TermName }

with scenarios

test "a name is on a list only once, however it's typed" {
  play(() => {
    lead = signed_in("lead")
    lead.send(Server.lists.add(:region, Details { name: "Greenland" }))
    lead.send(Server.lists.add(:region, Details { name: "Alaska" }))
    again = Details { name: " GREENLAND" }
    refusal = "“Greenland” is already on the list."
    expect lead.send(Server.lists.add(:region, again)) fails e and e.message == refusal

    alaska = copy lead.send(Server.lists.all()).regions[0]
    expect lead.send(Server.lists.update(alaska.id, Edit.of(alaska.details, again))) fails e
      and e.message == refusal
  })
}

test "other spaces or dashes don't make another name, but other differences do" {
  play_with_lists(() => {
    lead = signed_in("lead")
    copies: List<(Kind, TermName, Text)> = [
      (:region, "West  Antarctica", "West Antarctica"),
      (:region, "West\u{a0}Antarctica", "West Antarctica"),
      (:region, "West Ant\u{200b}arctica", "West Antarctica"),
      (:region, "Murray-Darling Basin", "Murray–Darling Basin"),
      (:region, "Murray – Darling Basin", "Murray–Darling Basin"),
      (:region, "murray darling basin", "Murray–Darling Basin"),
      (:subject, "Ice-sheet mass balance", "Ice sheet mass balance"),
    ]

    for (kind, name, listed) in copies {
      expect lead.send(Server.lists.add(kind, Details { name })) fails e
        and e.message == "“{listed}” is already on the list."
    }

    expect update_term(lead, "Alaska", it => it.name = "North  Atlantic") fails e
      and e.message == "“North Atlantic” is already on the list."

    update_term(lead, "Murray–Darling Basin", it => it.name = "Murray-Darling Basin")
    team = lead.send(Server.lists.all())
    lead.send(Server.lists.add_suggestions())
    expect lead.send(Server.lists.all()) == team

    others: List<TermName> = [
      "Niño 3.4", "Niño 34", "Niño 3 4", "Río de la Plata", "Rio de la Plata",
    ]
    for name in others { lead.send(Server.lists.add(:region, Details { name })) }
  })
}

// These are written out by hand, and not taken from the tables that the server uses.
const gaps = " \t\n\u{a0}\u{2003}\u{202f}\u{2800}\u{3000}-\u{2010}\u{2011}‒–—―−\u{fe58}\u{ff0d}"
const unseen = "\u{1}\u{7f}\u{ad}\u{34f}\u{200b}\u{200d}\u{200e}\u{2060}\u{fe0f}\u{feff}\u{fff9}"

type Respelling =
  | capital(at: u8)
  | hidden(at: u8, pick: u8)
  | other_gap(at: u8, pick: u8, adds: Bool)

fn respelled(name: Str, changes: [Respelling]) -> TermName {
  var letters = " {name} ".chars.list()
  for change in changes {
    match change {
      :capital(at) => {
        edit letter = letters[at % letters.size]
        letter = unicode.upper_char(letter)
      }
      :hidden(at, pick) => letters.insert(at % letters.size, one_of(unseen, pick))
      :other_gap(at, pick, adds) => {
        places = List.filled_by(letters.size, i => i).filter(i => gaps.chars.list().has(letters[i]))
        place = places[at % places.size]
        if not adds { _ = letters.remove(place) }
        letters.insert(place, one_of(gaps, pick))
      }
    }
  }

  letters.map(letter => "{letter}").join("")
}

fn one_of(choices: Str, pick: u8) -> Char { choices.chars.list()[pick % choices.char_count()] }

test "no respelling of a name is listed beside it, by adding, renaming or the suggested set" (
  pick: u8,
  changes: [Respelling; 6],
) {
  set_time_limit(5m)
  play(() => {
    lead = signed_in("lead")
    Term { kind, name, .. } = copy suggestions.all[pick % suggestions.all.size].term
    other = respelled(name, changes)
    lead.send(Server.lists.add(kind, Details { name: other }))
    lead.send(Server.lists.add_suggestions())
    team = lead.send(Server.lists.all())
    expect team.subjects.size + team.regions.size == suggestions.all.size

    lead.send(Server.lists.add(kind, Details { name: "Spare" }))
    refusal = "“{unicode.trim(other)}” is already on the list."
    for again in [name, respelled(name, changes[..3])] {
      expect lead.send(Server.lists.add(kind, Details { name: again })) fails e
        and e.message == refusal
      expect update_term(lead, "Spare", it => it.name = again) fails e and e.message == refusal
    }
  })
}
