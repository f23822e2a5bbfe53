// The team's subjects and regions.
import ../../src/lists { Entry }
import ./layout { Shell }

view ListsScreen() at "/lists" in Shell {
  live team = await Server.lists.all()

  <title>"Team lists"</title>
  <h1>"Team lists"</h1>
  <Entries plural="subjects" entries={@team.subjects}/>
  <Entries plural="regions" entries={@team.regions}/>
}

view Entries(plural: Str, entries: [Entry]) {
  if entries.is_empty() { <p class="empty">"There are no {plural} yet."</p> }
  <ul class="list">
    for entry in entries { <li>{entry.name}</li> }
  </ul>
}
