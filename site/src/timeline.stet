// Spans of months, drawn as bars. A `scale` is the span from one edge of the drawing to the other.
import ../../share/months { Span, month, year_of }

// Whole years, so that the axis begins at a label.
pub fn scale_for(span: Span) -> Span {
  Span { first: month(year_of(span.first), 1), last: month(year_of(span.last), 12) }
}

// A plan's `own` months, with those that it has `shared` on top.
pub view Track(scale: Span, own: Span, shared: [Span] = []) {
  <div class="track" aria-hidden="true">
    <Bar scale={scale} span={own} is_shared={false}/>
    for i, span in shared key i { <Bar scale={scale} span={span} is_shared={true}/> }
  </div>
}

view Bar(scale: Span, span: Span, is_shared: Bool) {
  <span
    class="bar"
    class.shared={is_shared}
    style.left="{percent(scale, span.first - scale.first)}%"
    style.width="{percent(scale, span.count())}%"
    data-tip={span.label()}
  ></span>
}

pub view Axis(scale: Span) {
  <div class="axis" aria-hidden="true">
    for year in labeled_years(scale) {
      <span style.left="{percent(scale, year * 12 - scale.first)}%">"{year}"</span>
    }
  </div>
}

fn percent(scale: Span, month_count: Int) -> F64 { F64(month_count * 100) / F64(scale.count()) }

// Round years, few enough to fit on a phone. A label follows its tick, so none begins in the last
// eighth.
fn labeled_years(scale: Span) -> List<Int> {
  step = [1, 2, 5, 10].first_where(it => scale.count() <= it * 12 * 6) else 25
  var labeled = List<Int>()
  for year in year_of(scale.first)..=year_of(scale.last) {
    if year % step == 0 and percent(scale, year * 12 - scale.first) <= 87.5 { labeled.push(year) }
  }

  labeled
}
