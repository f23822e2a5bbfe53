// The team's lists. Everyone can read them, and a lead also gets the buttons that change them.
import icons { Icon }
import extra/tree_view
import ../../share/months { Span }
import ../../src/account
import ../../src/lists { Entry }
import ../../src/term { Kind, Pin }
import ./layout { Shell }
import ./list_forms { DataMonthsEditor, EntryEditor, NewEntry }
import ./region_tree

view ListsScreen() at "/lists" in Shell {
  live team = await Server.lists.all()
  live is_lead = await Server.account.is_lead()

  <title>"Team lists"</title>
  <header>
    <hgroup>
      <h1>"Team lists"</h1>
      <p>
        "Every plan is made from these, so the same work goes by the same name. The team lead keeps them."
      </p>
    </hgroup>
    if @is_lead and (@team.subjects.is_empty() or @team.regions.is_empty()) {
      <button class="primary" on.click={await Server.lists.add_suggestions()}>
        "Start from suggested lists"
      </button>
    }
  </header>
  <DataMonths span={@team.data_months} is_lead={@is_lead}/>
  <div class="columns">
    <Entries title="Subjects" kind={:subject} entries={@team.subjects} is_lead={@is_lead}/>
    <Entries title="Regions" kind={:region} entries={@team.regions} is_lead={@is_lead}/>
  </div>
}

view DataMonths(span: Span, is_lead: Bool) {
  var is_editing = false

  <section class="card row data-months">
    <hgroup>
      <h2>"Data months"</h2>
      <p>"{span.label()} · {span.length_label()}"</p>
    </hgroup>
    if is_lead {
      <button class="small end" on.click={@is_editing = true}>"Change months"</button>
    }
    if @is_editing {
      <DataMonthsEditor saved={span} on.close={@is_editing = false}/>
    }
  </section>
}

view Entries(title: Str, kind: Kind, entries: [Entry], is_lead: Bool) {
  var is_adding = false
  var edited_id: Text? = none

  <section class="card stack {kind.name}s">
    <div class="row">
      <h2>{title}</h2>
      if is_lead {
        <button class="small end" on.click={@is_adding = true}>
          <Icon name={icons.plus}/>"Add a {kind.name}"
        </button>
      }
    </div>
    if entries.is_empty() {
      <p class="empty">"There are no {kind.name}s yet."</p>
    } else if kind is :region {
      <RegionTree regions={entries} is_lead={is_lead} on.change={@edited_id = value}/>
    } else {
      <ul class="list">
        for entry in entries {
          <li>
            <EntryFacts entry={entry}/>
            if is_lead {
              <EditButton name={entry.details.name} on.click={@edited_id = entry.id}/>
            }
          </li>
        }
      </ul>
    }
    if @is_adding {
      <NewEntry kind={kind} listed={entries} on.close={@is_adding = false}/>
    }
    if entries.first_where(it => it.id == @edited_id) is some(entry) {
      <EntryEditor kind={kind} entry={entry} listed={entries} on.close={@edited_id = none}/>
    }
  </section>
}

view RegionTree(regions: [Entry], is_lead: Bool, on.change: Text) {
  live tree = tree_view.tree(region_tree.of(regions))

  <tree_view.Rows tree={@tree} label="Regions">
    view row(row) {
      entry = regions.first_where(it => it.id == row.id) else return
      <tree_view.TreeRow tree={@tree} row={row}>
        <EntryFacts entry={entry}/>
        view buttons() {
          if is_lead {
            <EditButton name={row.label} on.click={on.change(row.id)}/>
          }
        }
      </tree_view.TreeRow>
    }
  </tree_view.Rows>
}

view EntryFacts(entry: Entry) {
  <div class="entry" class.muted={entry.details.is_retired}>{entry.details.name}</div>
  if entry.details.is_retired { <span class="badge">"Retired"</span> }
  if entry.details.pin is some(pin) { <small class="muted number">{coordinates(pin)}</small> }
}

view EditButton(name: Str, ...button) {
  <button class="ghost icon small" aria-label="Edit {name}" ...><Icon name={icons.pencil}/></button>
}

fn coordinates(pin: Pin) -> Text {
  north_or_south = if pin.latitude < 0 { "S" } else { "N" }
  east_or_west = if pin.longitude < 0 { "W" } else { "E" }
  "{pin.latitude.abs()}°{north_or_south} {pin.longitude.abs()}°{east_or_west}"
}
