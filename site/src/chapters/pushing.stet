// The chapter on the transmission angle.
import ../figure/camera { Camera, pair }
import ../figure/controls { Controls }
import ../figure/examples { Example, Examples }
import ../figure/force_chart { ForceChart }
import ../figure/shading { Shading }
import ../figure/sliders { Sliders }
import ../figure/stage { Stage }
import ../figure/state { bench }
import ../rules/force
import ../rules/lengths { Lengths }
import ../rules/pose { Pose }
import ../rules/vector { Vector, arc, turn_between }
import ./chapter { Section }

const choices: List<Example> = [
  Example { title: "Strained", lengths: Lengths(120, 58, 100, 85), degrees: 80.0 },
  Example { title: "Smooth", lengths: Lengths(120, 35, 95, 80), degrees: 80.0 },
  Example { title: "Stalling", lengths: Lengths(120, 70, 85, 75), degrees: 80.0 },
]

// The length of the arrow for the coupler's whole push, in the picture's units.
const arrow_length = 64.0

pub view Pushing() {
  live linkage = bench("pushing", choices[0].mechanism())

  // The arrows reach past the elbow, so the camera leaves them some room.
  live headroom = @linkage.circuit_poses.map(pose => pose.elbow + pose.direction(:coupler) * 12.0)

  <Section chapter={:pushing}>
    <div class="prose">
      <p>
        "Try closing a door by pushing its edge toward the hinges. The "
        <b class="link-coupler">"coupler"</b>
        " has the same trouble. It can push only along its own length, and just the part of that push "
        "that's square to the "
        <b class="link-output">"output"</b>
        " turns it. The rest grinds into the "
        "bearings. So designers watch the angle at the elbow, which they call the "
        <em>"transmission angle"</em> ", and keep it between 40° and 140°. The "
        <b class="link-poor">"red shading"</b> " marks the input's positions where it isn't."
      </p>
    </div>
    <div class="figure">
      <div>
        <Stage bench={@linkage} also_in_view={@headroom}>
          view behind(pose, view_from) {
            <Shading lengths={pose.lengths} view_from={view_from}/>
            <Elbow pose={pose} view_from={view_from}/>
          }
        </Stage>
        <Controls bench={@linkage}/>
      </div>
      <div class="panel">
        <Sliders bench={@linkage}/>
        if @linkage.pose is some(pose) {
          <Reading pose={pose}/>
          <ForceChart mechanism={@linkage.mechanism}/>
        }
        <Examples bench={@linkage} examples={choices}/>
      </div>
    </div>
  </Section>
}

view Reading(pose: Pose) {
  degrees = force.transmission_angle(pose)

  <div class="reading">
    <header>
      <h3>"{(F64(force.shown_tenths(degrees)) / 10.0).to_fixed(1)}° at the elbow"</h3>
      if force.is_poor_angle(degrees) {
        <span class="badge danger">"Poor"</span>
      } else {
        <span class="badge success">"Good"</span>
      }
    </header>
    <p>
      "The "
      <b class="link-output">"turning force"</b>
      " is {(100.0 * degrees.to_radians().sin()).to_fixed(0)}% of "
      <b class="link-coupler">"the push"</b> "."
    </p>
  </div>
}

// The angle at the elbow, the coupler's push, and the part of that which turns the output.
view Elbow(pose: Pose, view_from: Camera) {
  (coupler, output) = (pose.direction(:coupler), pose.direction(:output))
  start = coupler.degrees() + 180.0
  corner = arc(
    pose.elbow,
    44.0 / view_from.zoom,
    start,
    start + turn_between(coupler.degrees(), output.degrees()),
  )
  turning = output.perpendicular() * coupler.dot(output.perpendicular())

  <path
    class="corner"
    class.poor={force.is_poor(pose)}
    d="{view_from.path([pose.elbow] + corner)}Z"
  />
  <g class="link-coupler"><Arrow from={view_from.place(pose.elbow)} force={coupler}/></g>
  <g class="link-output"><Arrow from={view_from.place(pose.elbow)} force={turning}/></g>
}

view Arrow(from: Vector, force: Vector) {
  length = arrow_length * force.length()

  <g class="arrow" transform="translate({pair(from)}) rotate({(-force.degrees()).to_fixed(1)})">
    <path class="shaft" d="M0 0L{length.to_fixed(2)} 0"/>
    if length > 8.0 { <path d="M{length - 8.0} -6L{length} 0L{length - 8.0} 6"/> }
  </g>
}
