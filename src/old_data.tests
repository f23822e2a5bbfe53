// Starts on stores that earlier releases saved.
import server/scenarios { TestClient, anonymous, checkpoint }
import ../share/months { years }
import ./helpers {
  entry_named, found, grown, headlines_to, held_by, in_words, joined, list_region, mail_about,
  mail_to, mailed, mailed_code, missed, more_news, move_region, plan_for, requested, revise_plan,
  shared_with, signed_in, update_term,
}
import ./lists
import ./main { play_on_files }
import ./overlap { Stage }
import ./overlaps
import ./plans
import ./reset

with scenarios

// This was saved before overlaps remembered what they had shared, or were closed. In each of three
// regions, Bo has a plan for 2005 to 2020, and Ann had one for 2010 to 2012. Their overlap in
// Alaska is anonymous. They met over the other two, and Ann then changed her Patagonia plan to 2021
// and 2022.
const old_store: [u8] = embed "../test/data/before_shared_so_far.state"

// This was saved before regions could nest. It has that release's suggested set, and Antarctica,
// which the lead added. Ann's plan is for Antarctica, and Bo's for West Antarctica.
const flat_store: [u8] = embed "../test/data/before_nesting.state"

// This was saved before spaces and dashes were ignored in comparing names. It has the suggested
// set, with Ann's plan for West Antarctica, and Bo's for a copy of that which has two spaces.
const doubled_store: [u8] = embed "../test/data/before_alike_names.state"

// This was saved while the relay was down, with every kind of mail waiting. Ann and Bo have met and
// decided over Greenland, where her plan had grown, and she has asked to meet over Alaska. Cy was
// disabled and enabled, and has since asked the lead to meet 21 times, and taken each back.
const mail_store: [u8] = embed "../test/data/with_waiting_mail.state"

// A test's fast hashes can't match a saved password, so this sets it again.
fn returning(name: Str) -> TestClient {
  since = checkpoint()
  anonymous().send(Server.reset.send_link("{name}@example.com"))
  anonymous().send(Server.reset.set_password(mailed_code(name, since), "a-password"))
  signed_in(name)
}

// Each overlap's stage, what it shares now, and any more that it has shared so far.
fn overlaps_of(author: TestClient) -> List<(Stage, Text, Text)> {
  listed = author.send(Server.overlaps.mine())
  listed.map(it => (it.stage, in_words(it.shared), in_words(it.shared_so_far)))
}

test "old overlaps start from what they share now, and one that shares nothing is closed" {
  since = checkpoint()
  play_on_files([("data/state.1", old_store)], () => {
    (ann, bo) = (returning("ann"), returning("bo"))
    opened: List<(Stage, Text, Text)> = [
      (:introduced, "nothing", "nothing"),
      (:introduced, "Glacier mass loss in Greenland, Jan 2010 – Dec 2012", "nothing"),
      (:open, "Glacier mass loss in Alaska, Jan 2010 – Dec 2012", "nothing"),
    ]

    expect overlaps_of(ann) == opened and overlaps_of(bo) == opened
    expect mail_to("ann", since).is_empty() and mail_to("bo", since).is_empty()

    plan_ids = ann.send(Server.overlaps.mine()).map(it => it.plan_id)
    for id in plan_ids {
      revise_plan(ann, id, outline => outline.months = years(2011, 2011))
    }

    for author in [ann, bo] {
      expect overlaps_of(author) == [
        (:open, "Glacier mass loss in Patagonia, Jan 2011 – Dec 2011", "nothing"),
        (:introduced, "nothing", "nothing"),
        (:introduced, "Glacier mass loss in Greenland, Jan 2011 – Dec 2011", opened[1].1),
        (:open, "Glacier mass loss in Alaska, Jan 2011 – Dec 2011", opened[2].1),
      ]
    }

    expect headlines_to("bo", since) == [found]
  })
}

test "old lists open with nothing nested, and their plans overlap as the lead nests them" {
  since = checkpoint()
  play_on_files([("data/state.1", flat_store)], () => {
    (_, ann, bo) = (returning("lead"), returning("ann"), returning("bo"))
    expect held_by(none).size == 18 and held_by("Antarctica").is_empty()
    list_region("Global")
    cy = joined("cy")
    _ = plan_for(cy, ["Global"])
    expect [ann, bo, cy].all(it => shared_with(it).is_empty()) and mailed(since) == [[], [], []]

    move_region("West Antarctica", "Antarctica")
    expect [ann, bo, cy].map(it => shared_with(it))
      == [["West Antarctica"], ["West Antarctica"], []]
    expect mailed(since) == [[found], [found], []]

    move_region("Antarctica", "Global")
    expect [ann, bo, cy].map(it => shared_with(it).sorted()) == [
      ["Antarctica", "West Antarctica"],
      ["West Antarctica", "West Antarctica"],
      ["Antarctica", "West Antarctica"],
    ]

    expect mailed(since) == [[found, found], [found, found], [found, found]]
  })
}

test "old lists keep both copies of a name, and either can be moved, retired or renamed" {
  since = checkpoint()
  play_on_files([("data/state.1", doubled_store)], () => {
    (lead, ann, bo) = (returning("lead"), returning("ann"), returning("bo"))
    (single, double) = ("West Antarctica", "West  Antarctica")
    expect [ann, bo].map(it => in_words(it.send(Server.plans.mine())[0].scope)) == [single, double]
    expect [ann, bo].all(it => shared_with(it).is_empty()) and mailed(since) == [[], [], []]

    (moved, kept) = each((double, single), (single, double))
    taken = "” is already on the list."
    expect list_region("West-Antarctica") fails e and e.message.ends_with(taken)
    expect update_term(lead, moved, it => it.name = "West-Antarctica") fails e
      and e.message == "“{kept}{taken}"
    lead.send(Server.lists.add_suggestions())
    expect lead.send(Server.lists.all()).regions.size == 20

    move_region(moved, kept)
    expect [ann, bo].all(it => shared_with(it) == [moved])
    expect mailed(since) == [[found], [found], []]

    update_term(lead, moved, it => it.is_retired = true)
    update_term(lead, moved, it => it.name = "Amundsen Sea")
    expect entry_named(lead.send(Server.lists.all()), "Amundsen Sea").details.is_retired
    expect shared_with(ann) == ["Amundsen Sea"]
  })
}

test "mail that an earlier release left waiting goes out, apart from requests that have ended" {
  since = checkpoint()
  play_on_files([("data/state.1", mail_store)], () => {
    ids = returning("ann").send(Server.overlaps.mine()).map(it => it.id)
    [alaska, greenland] = ids else panic("Ann should have two")
    expect mail_to("ann", since).sorted() == [
      mail_about(greenland, found),
      mail_about(alaska, found),
      mail_about(greenland, "You have both agreed to meet"),
      mail_about(greenland, "Your proposal has been confirmed"),
    ]

    expect mail_to("bo", since).sorted() == [
      mail_about(greenland, grown),
      mail_about(alaska, requested),
      mail_about(greenland, "There's a proposal for you to confirm"),
    ]

    expect mail_to("cy", since) == [missed] and mail_to("lead", since) == [more_news]
  })
}
