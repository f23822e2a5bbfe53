// A plan's regions and months as its form has them. It's drawn from the form alone, since comparing
// an unsaved plan with anyone else's would uncover theirs.
import ../../share/months { Span }
import ../../src/lists { Entry }
import ../../src/named_scope { Region }
import ./timeline { Axis, Track }
import ./world_map { WorldMap }

pub view PlanPreview(regions: [Entry], span: Span?, within: Span) {
  <div class="drawing">
    <WorldMap regions={regions.map(it => Region { name: it.details.name, pin: it.details.pin })}/>
    if span is some(own) {
      scale = timeline.scale_for(within.stretched_over(own))
      <Track scale={scale} own={own}/>
      <Axis scale={scale}/>
    }
  </div>
}
