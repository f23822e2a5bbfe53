// The ways that several screens show overlaps.
import icons { Icon }
import ../../src/lists { Entry }
import ../../src/named_scope { NamedScope }
import ../../src/overlaps { ShownOverlap }
import ./lanes
import ./scope_views { region_names }
import ./stages { StageBadge }
import ./timeline { Axis, Track }
import ./world_map { WorldMap }

// One plan on a map and a timeline, with the parts that it has `shared` picked out.
pub view Coverage(own: NamedScope, shared: [NamedScope], listed: [Entry]) {
  live rows = lanes.for_plan(listed, own, shared)
  live scale = timeline.scale_for(own.months)

  <div class="card columns coverage">
    <div class="stack wide">
      <div class="row">
        <h2>"Where and when"</h2>
        <span class="key end">"Your plan"</span>
        <span class="key shared">"Overlap"</span>
      </div>
      <div class="lanes">
        for lane in @rows key lane.region.name {
          <div class="lane">
            <span style.padding-inline-start="{lane.depth}em">{lane.region.name}</span>
            <Track scale={@scale} own={own.months} shared={lane.shared}/>
          </div>
        }
        <div class="lane"><span></span><Axis scale={@scale}/></div>
      </div>
    </div>
    <div>
      <WorldMap
        regions={@rows.map(it => it.region)}
        shared={@rows.filter(it => not it.shared.is_empty()).map(it => it.region)}
      />
    </div>
  </div>
}

pub view OverlapList(rows: [ShownOverlap], names_plans: Bool = false) {
  <ul class="overlap-list">
    for shown in rows {
      <li class="card">
        <Icon name={icons.blend}/>
        <div>
          <a class="covers-card" href="/overlaps/{shown.id}">
            {place_of(shown)}
            if shown.other is some(other) { ", with {other.name}" }
          </a>
          if names_plans {
            <small class="muted">{plan_title(shown)}</small>
          } else if shown.shared is some(shared) {
            <small class="muted">"{shared.months.label()} · {shared.months.length_label()}"</small>
          }
        </div>
        <StageBadge stage={shown.stage}/>
      </li>
    }
  </ul>
}

pub fn place_of(shown: ShownOverlap) -> Text { shown.shared.map(region_names) else "Closed record" }

pub fn plan_title(shown: ShownOverlap) -> Text {
  if shown.is_withdrawn { "A withdrawn plan" } else { shown.own.title }
}
