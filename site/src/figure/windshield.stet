// A rainy windshield, whose blade is bolted to the output's shaft.
import ../rules/pose { Pose }
import ../rules/swings { Swings }
import ../rules/vector { Vector, arc, heading }
import ./camera { pair }
import ./rain { blade_end, blade_start }
import ./state { bench }

const shaft = Vector(220.0, 338.0)
const outline = "M62 52Q220 26 378 52Q396 55 400 74L432 296Q435 316 414 319Q220 342 26 319Q5 316 8 296L40 74Q44 55 62 52Z"

fn place(point: Vector) -> Vector { Vector(shaft.x + point.x, shaft.y - point.y) }
fn path(points: [Vector]) -> Text { "M" + points.map(point => pair(place(point))).join("L") }

// What the blade covers in a sweep that's centered on the glass.
fn fan(sweep: F64) -> Text {
  (right, left) = (90.0 - sweep / 2.0, 90.0 + sweep / 2.0)
  path(arc(Vector {}, blade_end, right, left) + arc(Vector {}, blade_start, left, right)) + "Z"
}

pub view Windshield(bench: bench, wanted_sweep: F64) {
  live swings = Swings.over(bench.circuit_poses)
  live wiped = fan(@swings.degrees(:output))
  live blade = bench.pose.map(pose => blade_angle(pose, @swings))

  var drops = rain.scatter(130)
  var last_blade = @blade

  task wipe {
    restart on @blade

    if @last_blade is some(from) and @blade is some(to) { rain.wipe(edit @drops, from, to) }
    @last_blade = @blade
  }

  <svg class="windshield" viewBox="0 0 440 380" role="img" aria-label="A windshield in the rain">
    <clipPath id="glass"><path d={outline}/></clipPath>
    <g clip-path="url(#glass)">
      <Scenery/>
      <path class="mist" d="M0 0H440V380H0Z{@wiped}"/>
      for i, drop in @drops key i {
        center = place(drop.at)
        <circle class="drop" cx={center.x} cy={center.y} r={drop.size()}/>
      }
      <path class="wiped" d={@wiped}/>
      <path class="wanted" d={fan(wanted_sweep)}/>
    </g>
    <path class="seal" d={outline}/>
    if @blade is some(degrees) {
      direction = heading(degrees)
      <path class="blade" d={path([direction * blade_start, direction * blade_end])}/>
      <path class="arm" d={path([Vector {}, direction * 160.0])}/>
    }
    <circle class="shaft" cx={shaft.x} cy={shaft.y} r="8"/>
  </svg>
}

// The blade is bolted on so that it's upright in the middle of the output's swing.
fn blade_angle(pose: Pose, swings: Swings) -> F64 {
  90.0 + pose.direction(:output).degrees() - swings.middle(:output)
}

view Scenery() {
  <linearGradient id="dusk" x2="0" y2="1">
    <stop offset="0.1" stop-color="#35588f"/>
    <stop offset="0.6" stop-color="#c98a8f"/>
    <stop offset="0.9" stop-color="#f7c477"/>
  </linearGradient>
  <rect width="440" height="230" fill="url(#dusk)"/>
  <circle cx="262" cy="186" r="19" fill="#fff0c2"/>
  <path d="M0 190Q70 140 150 186T300 196T440 160V240H0Z" fill="#5d6389"/>
  <path d="M0 216Q110 190 220 212T440 204V380H0Z" fill="#2f5a4c"/>
  <path d="M214 211H226L380 350H60Z" fill="#3b3d47"/>
  <path d="M220 216v7m0 9v13m0 14v22m0 18v32" stroke="#f3dc9a" stroke-width="2.5"/>
}
