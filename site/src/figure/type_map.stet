// The map of motion types, with a marker that sets the input's and the output's lengths.
import ../rules/atlas { Region }
import ../rules/lengths { Lengths, max_length, min_length, nearest_length }
import ../rules/motion { Kind }
import ../rules/vector { Vector }
import ./camera { pair }

const size = 440.0
const margin = 44.0
const units_per_mm = 2.0

// A region that's narrower than this, in millimeters from its center, has no room for a name.
const room_for_name = 11.0

fn plot(point: Vector) -> Vector {
  offset = (point - Vector(F64(min_length), F64(min_length))) * units_per_mm
  Vector(margin + offset.x, size - margin - offset.y)
}

fn lengths_under(event: PointerEvent, lengths: Lengths) -> Lengths {
  scale = size / event.width
  input = F64(min_length) + (event.x * scale - margin) / units_per_mm
  output = F64(min_length) + (size - margin - event.y * scale) / units_per_mm
  Lengths { ..lengths, input: nearest_length(input), output: nearest_length(output) }
}

table step_for(key: Str) -> Vector? {
  "ArrowLeft"  => Vector(-1.0, 0.0)
  "ArrowRight" => Vector(1.0, 0.0)
  "ArrowDown"  => Vector(0.0, -1.0)
  "ArrowUp"    => Vector(0.0, 1.0)
  else         => none
}

pub view TypeMap(lengths: Lengths, found: Set<Kind>, on.pick: Lengths) {
  var pointer: Int? = none
  live regions = atlas.regions(lengths.ground, lengths.coupler)
  live here = Vector(F64(lengths.input), F64(lengths.output))

  fn step(event: KeyEvent) {
    next = @here + (step_for(event.key) else return) * (if event.shift { 10.0 } else { 1.0 })
    event.prevent_default()
    on.pick(Lengths { ..lengths, input: nearest_length(next.x), output: nearest_length(next.y) })
  }

  <svg
    class="map"
    viewBox="0 0 {size} {size}"
    role="application"
    tabindex="0"
    aria-label="Map of motion types. The arrow keys move its marker."
    on.keydown={step(event)}
    on.pointerdown={
      if event.button != 0 { return }
      @pointer = event.id
      on.pick(lengths_under(event, lengths))
    }
    on.pointermove={if @pointer == event.id { on.pick(lengths_under(event, lengths)) }}
    on.pointerup={if @pointer == event.id { @pointer = none }}
    on.pointercancel={if @pointer == event.id { @pointer = none }}
  >
    for i, region in @regions key i {
      <Territory region={region} is_found={found.has(region.kind)}/>
    }
    <Axes/>
    <Marker at={plot(@here)}/>
  </svg>
}

view Territory(region: Region, is_found: Bool) {
  center = plot(region.center())
  room = region.depth(region.center())

  <g class="territory kind-{region.kind.name}" class.found={is_found}>
    <path d="M{region.corners.map(corner => pair(plot(corner))).join("L")}Z"/>
    if is_found and room >= room_for_name {
      (first, rest) = region.kind.title.cut('-')
      <text x={center.x} y={center.y - 2.0}>
        {first}
        if rest is some(second) { "-" <tspan x={center.x} dy="13">{second}</tspan> }
      </text>
    } else if not is_found and room >= 3.0 {
      <text x={center.x} y={center.y + 4.5}>"?"</text>
    }
  </g>
}

view Axes() {
  corner = plot(Vector(F64(min_length), F64(min_length)))
  middle = plot(Vector(105.0, 105.0))

  for length in [10, 50, 100, 150, 200] {
    tick = plot(Vector(F64(length), F64(length)))
    <text class="tick" x={tick.x} y={corner.y + 16.0}>"{length}"</text>
    <text class="tick" x={corner.x - 14.0} y={tick.y + 4.0}>"{length}"</text>
  }
  <text class="axis link-input" x={middle.x} y={corner.y + 35.0}>"Input (mm)"</text>
  <text class="axis link-output" transform="translate(11 {middle.y}) rotate(-90)">
    "Output (mm)"
  </text>
}

view Marker(at: Vector) {
  <path class="leader" d="M{margin} {at.y}H{at.x}V{size - margin}"/>
  <circle class="marker" cx={at.x} cy={at.y} r="6.5"/>
}
