// Choosing a span of months. These are selects, since not every browser has a month picker.
import editing { Draft }
import ../../share/months { Month, Span }

// It offers the years that `within` touches.
pub view SpanFields(edit span: Draft<Span>, within: Span) {
  <div class="fields">
    <div><MonthField end="First" chosen={edit @span.first} within={within}/></div>
    <div><MonthField end="Last" chosen={edit @span.last} within={within}/></div>
  </div>
}

view MonthField(end: Str, edit chosen: Draft<Month>, within: Span) {
  live at = @chosen.value() else within.first
  live year = months.year_of(@at)
  live of_year = months.month_of_year(@at)
  live offered = within.stretched_over(Span { first: @at, last: @at })

  <div class="month-field" form-part={edit @chosen} tabindex="-1">
    <label>
      "{end} month"
      <select value={@of_year} on.change={@chosen.set(months.month(@year, value))}>
        for i, name in months.names key i { <option value="{i + 1}">{name}</option> }
      </select>
    </label>
    <select
      aria-label="{end} year"
      value={@year}
      on.change={@chosen.set(months.month(value, @of_year))}
    >
      for choice in Int(months.year_of(@offered.first))..=months.year_of(@offered.last) {
        <option value="{choice}">"{choice}"</option>
      }
    </select>
  </div>
}
