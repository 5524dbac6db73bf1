// A line that steps through the film, over named bands.
import ../rules/gestures { Scene }

// A band runs from its own floor up to the next one's.
pub data Band { floor: Int, name: Text }

const left = 76
const shot_width = 18
const height = 120.0

// `values` has one from before the film, and then one for each scene. `bands` go from the bottom
// up.
pub view Chart(values: List<Int>, scenes: List<Scene>, bands: List<Band>, top: Int, label: Str) {
  live bottom = min(values.min() else 0, 0)
  live right = left + shot_width * (scenes.size + 1)

  fn y_of(value: F64) -> F64 { 6.0 + height * (F64(top) - value) / F64(top - @bottom) }

  <svg viewBox="0 0 {@right + 4} 150" role="img" aria-label={label}>
    for at, band in bands key at {
      // A band's edge is drawn between two whole numbers, so that the line is never on it.
      low = if at == 0 { height + 6.0 } else { y_of(F64(band.floor) - 0.5) }
      high = if bands.get(at + 1) is some(above) { y_of(F64(above.floor) - 0.5) } else { 6.0 }
      <rect
        class="band"
        x={left}
        y={high}
        width={@right - left}
        height={low - high}
        opacity={0.06 + 0.07 * F64(at)}
      />
      <text x={left - 8} y={(low + high) / 2.0 + 4.0}>{band.name}</text>
    }
    for at, scene in scenes key at {
      <rect
        class="shot tone-{scene.name}"
        x={left + shot_width * (at + 1) + 1}
        y="136"
        width={shot_width - 2}
        height="8"
        rx="2"
      >
        <title>{scene.label}</title>
      </rect>
    }
    <text x={left - 8} y="145">"the film"</text>
    <path class="line" d={steps(values.map(value => y_of(F64(value))))}/>
  </svg>
}

fn steps(heights: [F64]) -> Text {
  var path = "M{left} {heights[0].to_fixed(1)}"
  for y in heights { path.add("V{y.to_fixed(1)}h{shot_width}") }
  path
}
