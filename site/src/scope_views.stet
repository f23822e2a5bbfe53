// A plan's subject, regions and months, in words.
import ../../src/named_scope { NamedScope }

pub fn region_names(scope: NamedScope) -> Text {
  scope.regions.map(region => region.name).join(", ")
}

pub view ScopeFacts(scope: NamedScope) {
  <dl class="facts">
    <dt>"Subject"</dt>
    <dd>{scope.subject}</dd>
    <dt>
      if scope.regions.size == 1 { "Region" } else { "Regions" }
    </dt>
    <dd>{region_names(scope)}</dd>
    <dt>"Months"</dt>
    <dd>"{scope.months.label()} " <span class="muted">"({scope.months.length_label()})"</span></dd>
  </dl>
}
