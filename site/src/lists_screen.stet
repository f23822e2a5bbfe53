// The team's lists. Everyone can read them, and a lead also gets the buttons that change them.
import icons { Icon }
import ../../share/months { Span }
import ../../src/account
import ../../src/lists { Entry }
import ../../src/term { Kind, Pin }
import ./layout { Shell }
import ./list_forms { DataMonthsEditor, EntryEditor, NewEntry }

view ListsScreen() at "/lists" in Shell {
  live team = await Server.lists.all()
  live is_lead = await Server.account.is_lead()

  <title>"Team lists"</title>
  <header>
    <hgroup>
      <h1>"Team lists"</h1>
      <p>
        "Every plan is made from these, so the same work goes by the same name. The team lead keeps them."
      </p>
    </hgroup>
    if @is_lead and (@team.subjects.is_empty() or @team.regions.is_empty()) {
      <button class="primary" on.click={await Server.lists.add_suggestions()}>
        "Start from suggested lists"
      </button>
    }
  </header>
  <DataMonths span={@team.data_months} is_lead={@is_lead}/>
  <div class="columns">
    <Entries title="Subjects" kind={:subject} entries={@team.subjects} is_lead={@is_lead}/>
    <Entries title="Regions" kind={:region} entries={@team.regions} is_lead={@is_lead}/>
  </div>
}

view DataMonths(span: Span, is_lead: Bool) {
  var is_editing = false

  <section class="card row data-months">
    <hgroup>
      <h2>"Data months"</h2>
      <p>"{span.label()} · {span.length_label()}"</p>
    </hgroup>
    if is_lead {
      <button class="small end" on.click={@is_editing = true}>"Change months"</button>
    }
    if @is_editing {
      <DataMonthsEditor saved={span} on.close={@is_editing = false}/>
    }
  </section>
}

view Entries(title: Str, kind: Kind, entries: [Entry], is_lead: Bool) {
  var is_adding = false

  <section class="card stack {kind.name}s">
    <div class="row">
      <h2>{title}</h2>
      if is_lead {
        <button class="small end" on.click={@is_adding = true}>
          <Icon name={icons.plus}/>"Add a {kind.name}"
        </button>
      }
    </div>
    if entries.is_empty() { <p class="empty">"There are no {kind.name}s yet."</p> }
    <ul class="list">
      for entry in entries {
        <EntryRow kind={kind} entry={entry} is_lead={is_lead}/>
      }
    </ul>
    if @is_adding { <NewEntry kind={kind} on.close={@is_adding = false}/> }
  </section>
}

view EntryRow(kind: Kind, entry: Entry, is_lead: Bool) {
  var is_editing = false

  <li>
    <div class="entry" class.muted={entry.details.is_retired}>{entry.details.name}</div>
    if entry.details.is_retired { <span class="badge">"Retired"</span> }
    if entry.details.pin is some(pin) { <small class="muted number">{coordinates(pin)}</small> }
    if is_lead {
      <button
        class="ghost icon small"
        aria-label="Edit {entry.details.name}"
        on.click={@is_editing = true}
      >
        <Icon name={icons.pencil}/>
      </button>
    }
    if @is_editing {
      <EntryEditor kind={kind} entry={entry} on.close={@is_editing = false}/>
    }
  </li>
}

fn coordinates(pin: Pin) -> Text {
  north_or_south = if pin.latitude < 0 { "S" } else { "N" }
  east_or_west = if pin.longitude < 0 { "W" } else { "E" }
  "{pin.latitude.abs()}°{north_or_south} {pin.longitude.abs()}°{east_or_west}"
}
