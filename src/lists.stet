// The lists that plans are made from. The whole team reads them, and a lead keeps them.
import server/backend { User }
import ./state { State }
import ./term { Kind, Pin }

pub data Entry { key id: Text, name: Text, pin: Pin?, is_retired: Bool }
pub data Lists { subjects: List<Entry>, regions: List<Entry> }

export query all(_: User, db: State) -> Lists {
  Lists { subjects: entries(db, :subject), regions: entries(db, :region) }
}

// The index puts them in the order of their names.
fn entries(db: State, kind: Kind) -> List<Entry> {
  var found = List<Entry>()
  for row in db.terms.all_by(it => it.name) {
    saved = row.value()
    if saved.kind != kind { continue }
    found.push(Entry {
      id: row.key(),
      name: saved.name,
      pin: saved.pin,
      is_retired: saved.is_retired,
    })
  }

  found
}
