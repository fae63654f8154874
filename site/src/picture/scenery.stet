import ../rules/valley { Valley }
import ./chart { Chart }
import ./landscape { contour, dots, round_bar, sprinkle }
import ./point { blob }

// The land is a picture of its own, so that it isn't painted again each time that the water moves.
pub view Land(valley: Valley, chart: Chart) {
  <svg class="land" viewBox="0 0 {chart.size().svg()}" aria-hidden="true">
    <path class="upper-slope" d={contour(chart, 3.0)}/>
    <path class="lower-slope" d={contour(chart, 1.5)}/>
    <path class="meadow" d={contour(chart, 0.5)}/>
    <path class="floor" d={contour(chart, 0.0)}/>
    <path class="grit" d={dots(sprinkle(chart, 0.3, -99.0, -0.2))}/>
    <path class="pebbles" d={dots(sprinkle(chart, 0.55, -99.0, -0.2))}/>
    for i, spot in valley.spots key i {
      if spot.footing is :gravel and spot.place.along % 2 == 0 {
        <path class="sand" d={blob(round_bar(chart, spot.place, 1.3))}/>
        <path class="turf" d={blob(round_bar(chart, spot.place, 1.0))}/>
        <path
          class="flowers"
          class.pale={i % 3 == 0}
          d={dots(round_bar(chart, spot.place, 0.68)[i % 5..i % 5 + 4])}
        />
      }
    }
    for i, foot in sprinkle(chart, 0.45, 0.6, 3.4) key i {
      <g transform="{foot.translate()} scale({0.75 + F64(i % 4) * 0.13})">
        <path class="spruce" d="M 0 -24 L 7 -11 H 4 L 11 1 H 2 V 5 H -2 V 1 H -11 L -4 -11 H -7 Z"/>
        <path class="sunlit" d="M 0 -24 V 1 H -11 L -4 -11 H -7 Z"/>
      </g>
    }
  </svg>
}

pub view Glacier(chart: Chart) {
  <path class="ice-cliff" d={landscape.glacier(chart, 0.0)}/>
  <path class="ice" d={landscape.glacier(chart, 0.2)}/>
  <path class="snow" d={landscape.glacier(chart, 0.6)}/>
  <path class="crevasses" d={landscape.crevasses(chart)}/>
}

pub view Flood(chart: Chart, has_risen: Bool) {
  live outline = contour(chart, 0.2)

  <pattern id="waves" width="110" height="70" patternUnits="userSpaceOnUse">
    <rect class="floodwater" width="110" height="70"/>
    <path class="waves" d="M 8 18 q 6 -7 12 0 t 12 0 t 12 0 M 62 53 q 6 -7 12 0 t 12 0"/>
  </pattern>
  <path class="flood" fill="url(#waves)" class.risen={has_risen} d={@outline}/>
}
