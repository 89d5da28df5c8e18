// A chart of the transmission angle against the input's angle.
import ../rules/force { least_good_angle }
import ../rules/lengths { Lengths }
import ../rules/mechanism { Mechanism }
import ../rules/vector { Vector }
import ./camera { pair }

const chart_width = 252.0
const chart_height = 108.0

fn plot(input: F64, transmission: F64) -> Vector {
  Vector(chart_width * input / 360.0, chart_height * (1.0 - transmission / 180.0))
}

fn point_for(mechanism: Mechanism) -> Vector? {
  plot(mechanism.degrees(), force.transmission_angle(try mechanism.pose()))
}

// The line has gaps where the input can't go.
fn line(lengths: Lengths) -> Text {
  var path = ""
  for band in force.bands(lengths) {
    if band.passage == :unreachable { continue }
    for step in 0..=20 {
      input = band.from + (band.to - band.from) * F64(step) / 20.0
      point = point_for(Mechanism(lengths, input)) else continue
      path.add("{if step == 0 { "M" } else { "L" }}{pair(Vector(plot(input, 0.0).x, point.y))}")
    }
  }

  path
}

pub view ForceChart(mechanism: Mechanism) {
  live lengths = mechanism.lengths
  live path = line(@lengths)

  <svg
    class="chart"
    viewBox="-32 -8 300 148"
    role="img"
    aria-label="The transmission angle at each angle of the input"
  >
    <rect class="frame" width={chart_width} height={chart_height}/>
    for top in [180.0, least_good_angle] key top.to_fixed(0) {
      <rect
        class="poor"
        y={plot(0.0, top).y}
        width={chart_width}
        height={chart_height * least_good_angle / 180.0}
      />
    }
    for degrees in [0, 40, 90, 140, 180] {
      <text x="-5" y={plot(0.0, F64(degrees)).y + 3.5} text-anchor="end">"{degrees}°"</text>
    }
    for degrees in [0, 90, 180, 270, 360] {
      <text x={plot(F64(degrees), 0.0).x} y={chart_height + 14.0} text-anchor="middle">
        "{degrees}°"
      </text>
    }
    <text x={chart_width / 2.0} y={chart_height + 28.0} text-anchor="middle">
      "Angle of the input"
    </text>
    <path class="line" d={@path}/>
    if point_for(mechanism) is some(now) { <circle class="now" cx={now.x} cy={now.y} r="4.5"/> }
  </svg>
}
