// Starts on a store that was saved before overlaps remembered what they had shared, or were closed.
// In each of three regions, Bo has a plan for 2005 to 2020, and Ann had one for 2010 to 2012. Their
// overlap in Alaska is anonymous. They met over the other two, and Ann then moved her Patagonia
// plan to 2021 and 2022.
import server/scenarios { TestClient, anonymous, checkpoint }
import ../share/months { years }
import ./account { mailed_code, signed_in }
import ./edits { in_words }
import ./main { play_on_files }
import ./notices { mail_to }
import ./overlap { Stage }
import ./overlaps
import ./plans { revise_plan }
import ./reset

with scenarios

const old_store: [u8] = embed "../test/data/before_shared_so_far.state"

// A test's fast hashes can't match a saved password, so this sets it again.
fn returning(name: Str) -> TestClient {
  since = checkpoint()
  anonymous().send(Server.reset.send_link("{name}@example.com"))
  anonymous().send(Server.reset.set_password(mailed_code(name, since), "a-password"))
  signed_in(name)
}

// Each overlap's stage, what it shares now, and any more that it has shared so far.
fn overlaps_of(author: TestClient) -> List<(Stage, Text, Text)> {
  listed = author.send(Server.overlaps.mine())
  listed.map(it => (it.stage, in_words(it.shared), in_words(it.shared_so_far)))
}

test "old overlaps start from what they share now, and one that shares nothing is closed" {
  since = checkpoint()
  play_on_files([("data/state.1", old_store)], () => {
    (ann, bo) = (returning("ann"), returning("bo"))
    opened: List<(Stage, Text, Text)> = [
      (:introduced, "nothing", "nothing"),
      (:introduced, "Glacier mass loss in Greenland, Jan 2010 – Dec 2012", "nothing"),
      (:open, "Glacier mass loss in Alaska, Jan 2010 – Dec 2012", "nothing"),
    ]

    expect overlaps_of(ann) == opened and overlaps_of(bo) == opened
    expect mail_to("ann", since).is_empty() and mail_to("bo", since).is_empty()

    plan_ids = ann.send(Server.overlaps.mine()).map(it => it.plan_id)
    for id in plan_ids {
      revise_plan(ann, id, outline => outline.months = years(2011, 2011))
    }

    for author in [ann, bo] {
      expect overlaps_of(author) == [
        (:open, "Glacier mass loss in Patagonia, Jan 2011 – Dec 2011", "nothing"),
        (:introduced, "nothing", "nothing"),
        (:introduced, "Glacier mass loss in Greenland, Jan 2011 – Dec 2011", opened[1].1),
        (:open, "Glacier mass loss in Alaska, Jan 2011 – Dec 2011", opened[2].1),
      ]
    }

    expect mail_to("bo", since).map(line => Text(line.cut('.').0))
      == ["Another plan overlaps one of yours"]
  })
}
