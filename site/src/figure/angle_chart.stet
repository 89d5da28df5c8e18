// A chart of the output's angle against the input's, in both assemblies.
import ../rules/graph { Graph }
import ../rules/mechanism { Mechanism }
import ../rules/strokes { LimitPosition, Strokes }
import ../rules/vector { Vector }
import ./camera { pair }

const chart_width = 240.0
const chart_height = 200.0

fn plot(angles: Vector) -> Vector {
  Vector(chart_width * angles.x / 360.0, chart_height * (1.0 - angles.y / 360.0))
}

fn path(lines: [List<Vector>]) -> Text {
  lines.map(line => "M" + line.map(point => pair(plot(point))).join("L")).join("")
}

pub view AngleChart(mechanism: Mechanism, limits: Strokes?) {
  <div class="chart">
    if mechanism.can_move() {
      <Plot mechanism={mechanism} limits={limits}/>
    } else {
      <p>"Nothing can move, so there's nothing to chart."</p>
    }
  </div>
}

view Plot(mechanism: Mechanism, limits: Strokes?) {
  live present = Graph(mechanism)
  live lines = @present.lines()
  live bold = path(@lines)
  live pale = path(@present.twin().lines())

  <svg
    viewBox="-52 -27 320 270"
    role="img"
    aria-label="The output's angle at each angle of the input"
  >
    <Axes/>
    <path class="pale" d={@pale}/>
    <path class="bold" d={@bold}/>
    for position in LimitPosition.all {
      input = limits?.input_at(position) else continue
      pose = mechanism.pose_at(input) else continue
      at = plot(Vector(input, pose.output_degrees()))
      <g class="mark {position.name}">
        <path d="M{pair(at)}V-9"/>
        <circle cx={at.x} cy={at.y} r="3.5"/>
        <text x={at.x} y="-13">{position.name}</text>
      </g>
    }
    if graph.marker(mechanism, @lines).map(plot) is some(now) {
      <circle class="now" cx={now.x} cy={now.y} r="5"/>
    }
  </svg>
}

view Axes() {
  for degrees in [0, 90, 180, 270, 360] {
    at = plot(Vector(F64(degrees), F64(degrees)))
    <path class="grid" d="M{at.x} 0V{chart_height}M0 {at.y}H{chart_width}"/>
    <text class="across" x={at.x} y={chart_height + 18.0}>"{degrees}°"</text>
    <text class="up" x="-7" y={at.y} dy="4">"{degrees}°"</text>
  }
  <text class="axis link-input" x={chart_width / 2.0} y={chart_height + 36.0}>
    "Angle of the input"
  </text>
  <text class="axis link-output" transform="translate(-39 {chart_height / 2.0}) rotate(-90)">
    "Angle of the output"
  </text>
}
