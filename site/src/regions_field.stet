// The plan form's region picker. MultiSelect needs three workarounds to behave in a form, which
// are in `look_for`, `choose` and `keep_enter`.
import browser
import editing { Draft }
import text_search
import unicode
import widgets/combobox { MultiSelect, Option }
import ../../src/lists { Entry }
import ../../src/plans { RegionIds }
import ./region_tree

// MultiSelect doesn't hand over its input, so the workarounds find it by this.
const search_box = "#regions"

// Of all the `listed` regions, only those that are `offered` can be added.
pub view RegionsField(
  edit ids: Draft<RegionIds>,
  listed: [Entry],
  offered: [Entry],
  is_locked: Bool,
) {
  var search = ""  // what's typed, without the spaces around it
  live matches = offered.filter(it => text_search.contains(it.details.name, @search))
  live tree = region_tree.of(listed)

  // What's typed isn't part of the draft, so the browser's own check has to stop the form for it.
  fn look_for(typed: Str) {
    @search = unicode.trim(typed)
    input = document.query_selector(search_box)?.as<HTMLInputElement>() else panic("it's drawn")
    problem = if @search.is_empty() { "" } else { "Pick this region from the list, or clear it." }
    input.set_custom_validity(problem)
  }

  // A chip's × works even in a disabled fieldset, so this has to heed the lock itself.
  fn choose(options: [Option]) {
    if is_locked { return }
    @ids.clear()
    for option in options { @ids.add().set(option.value) }
  }

  // An Enter that picks nothing would send the form. A click opens the list if it has been closed,
  // to show what matches. This isn't `on.keydown.enter`, which misses Shift and Enter.
  fn keep_enter(key: KeyEvent) {
    if key.key != "Enter" or not key.in_text_field { return }
    key.prevent_default()
    if not @search.is_empty() { Window.click_match(search_box, 0) }
  }

  <div class="regions-field">
    <label for="regions">"Regions"</label>
    <div form-part={edit @ids} tabindex="-1" on.keydown={keep_enter(event)}>
      <MultiSelect
        id="regions"
        placeholder="Add a region"
        chosen={chosen_from(listed, @ids).map(as_option)}
        options={@matches.map(as_option)}
        on.search={look_for(value)}
        on.change={choose(value)}
      />
    </div>
    for region in chosen_from(listed, @ids) {
      names = region_tree.names_inside(@tree, region.id)
      if names.is_empty() { continue }
      <small class="muted includes">"{region.details.name} includes {names.join(", ")}."</small>
    }
  </div>
}

pub fn chosen_from(listed: [Entry], ids: Draft<RegionIds>) -> List<Entry> {
  ids.filter_map(id => listed.first_where(it => it.id == id.text()))
}

fn as_option(entry: Entry) -> Option { Option { value: entry.id, label: entry.details.name } }
