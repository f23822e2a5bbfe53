// A plan's regions, as pins on a map. It repeats what's written beside it.
import ../../src/named_scope { Region }
import ./coastlines

// Those of `regions` that are also `shared` stand out.
pub view WorldMap(regions: [Region], shared: [Region] = []) {
  <svg class="map" viewBox="-180 -92 360 184" aria-hidden="true">
    <pattern id="land" width="3" height="3" patternUnits="userSpaceOnUse">
      <circle class="dot" cx="1.5" cy="1.5" r="1"/>
    </pattern>
    // Latitude goes up, and SVG's y goes down.
    <g transform="scale(1 -1)">
      <path d={coastlines.land} fill="url(#land)"/>
      for region in regions {
        pin = region.pin else continue
        <circle
          class="pin"
          class.shared={shared.has(region)}
          cx="{pin.longitude}"
          cy="{pin.latitude}"
          r="4"
          data-tip={region.name}
        />
      }
    </g>
  </svg>
}
