// The chapter on the two assemblies, and the dead points and change points where they meet.
import ../figure/camera { Camera }
import ../figure/controls { Controls, RepinButton }
import ../figure/examples { Example, Examples }
import ../figure/sliders { Sliders }
import ../figure/stage { Stage }
import ../figure/state { bench }
import ../rules/lengths { Lengths }
import ../rules/pose { Pose }
import ./chapter { Section }

const choices: List<Example> = [
  Example { title: "They never meet", lengths: Lengths(120, 35, 100, 65) },
  Example { title: "Dead points", lengths: Lengths(110, 70, 80, 65), degrees: 55.0 },
  Example { title: "Change points", lengths: Lengths(110, 50, 110, 50), degrees: 65.0 },
]

pub view Assemblies() {
  live linkage = bench("assemblies", choices[0].mechanism())
  live twin_elbows = @linkage.circuit.twin().poses().map(pose => pose.elbow)

  <Section chapter={:assemblies}>
    <div class="prose">
      <p>
        "Call the pin between the " <b class="link-coupler">"coupler"</b> " and the "
        <b class="link-output">"output"</b>
        " the "
        <em>"elbow"</em>
        ". Each of those links holds it "
        "to a circle, and two circles cross twice. So the same four bars, with the input at the same "
        "angle, can be put together in two ways. Walk along the coupler and onto the output, and you "
        "turn right in one " <em>"assembly"</em> " and left in the other."
      </p>
    </div>
    <div class="figure">
      <div>
        <Stage bench={@linkage} also_in_view={@twin_elbows}>
          view behind(pose, view_from) {
            <Construction
              pose={pose}
              twin={@linkage.mechanism.twin() else pose}
              view_from={view_from}
            />
          }
        </Stage>
        <Controls bench={@linkage}/>
      </div>
      <div class="panel">
        <Sliders bench={@linkage}/>
        <p>"The pale links are the other assembly. It's a mirror image, in the dotted diagonal."</p>
        <RepinButton bench={@linkage}/>
        <Examples bench={@linkage} examples={choices}/>
      </div>
    </div>
    <div class="prose">
      <p>
        "Often the two never meet, and it takes a wrench to get from one to the other. But crank an "
        "input that rocks, and the circles draw apart until they barely touch. That's a "
        <em>"dead point"</em>
        ". The input stops, and a nudge to the elbow could send it either way. "
        "At a " <em>"change point"</em> " all four links fall in line, and even a spinning input "
        "can't say what happens next."
      </p>
      <p>
        "A real machine lets its momentum decide. The ones on this page stop and ask you, unless "
        "the motor is running with its flywheel on. Either way, a note under the picture "
        "announces every switch. Stretching a link never makes one, but it can throw a pin a long "
        "way, as when the input's tip passes the output's pivot. That's announced there too."
      </p>
    </div>
  </Section>
}

view Construction(pose: Pose, twin: Pose, view_from: Camera) {
  (tip, pivot) = (view_from.place(pose.tip), view_from.place(pose.output_pivot()))
  elbow = view_from.place(twin.elbow)

  <circle
    class="reach link-coupler"
    cx={tip.x}
    cy={tip.y}
    r={F64(pose.lengths.coupler) * view_from.zoom}
  />
  <circle
    class="reach link-output"
    cx={pivot.x}
    cy={pivot.y}
    r={F64(pose.lengths.output) * view_from.zoom}
  />
  <path class="diagonal" d={view_from.path([pose.tip, pose.output_pivot()])}/>
  <path class="twin link-output" d={view_from.path([twin.output_pivot(), twin.elbow])}/>
  <path class="twin link-coupler" d={view_from.path([twin.tip, twin.elbow])}/>
  <circle class="twin-pin" cx={elbow.x} cy={elbow.y} r="4.5"/>
}
