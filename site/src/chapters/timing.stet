// The chapter on where the output is, how fast it turns, and how much quicker it returns.
import ../figure/controls { Controls, RepinButton }
import ../figure/examples { Example, Examples }
import ../figure/readings { Readings }
import ../figure/sliders { Sliders }
import ../figure/stage { Stage }
import ../figure/state { bench }
import ../rules/lengths { Lengths }
import ./chapter { Section }

const choices: List<Example> = [
  Example { title: "A quick return", lengths: Lengths(100, 40, 110, 80) },
  Example { title: "Even strokes", lengths: Lengths(110, 30, 90, 70) },
  Example { title: "A double-crank", lengths: Lengths(60, 130, 110, 110) },
  Example { title: "An input that rocks", lengths: Lengths(100, 85, 70, 80) },
]

pub view Timing() {
  live linkage = bench("timing", choices[0].mechanism(), waits_at_change_points: true)

  <Section chapter={:timing}>
    <div class="prose">
      <p>
        "Turn the " <b class="link-input">"input"</b> " as steadily as you like, and the "
        <b class="link-output">"output"</b>
        " still hurries and dawdles. The chart shows where it is for every angle of the input, with "
        "both angles measured counterclockwise from pointing right. The bold curve is the assembly "
        "in the picture, and the pale one is the other."
      </p>
      <p>
        "The curve's slope is the " <em>"speed ratio"</em>
        ", the output's turning speed over the input's. It's negative while they turn opposite "
        "ways. What a lever loses in speed it gains in force, so one over its size is the "
        <em>"torque ratio"</em>
        ". An output that has almost stopped is very hard to hold back. At a dead point it's the "
        "input that stops, and no torque gets through. At a change point the curves meet, and both "
        "ratios are undecided until the input moves off it."
      </p>
    </div>
    <div class="figure paired">
      <div class="picture">
        <Readings mechanism={@linkage.mechanism}/>
      </div>
      <div class="machine">
        <Stage bench={@linkage}/>
        <Controls bench={@linkage}/>
      </div>
      <div class="panel">
        <Sliders bench={@linkage}/>
        <div class="stack">
          <Examples bench={@linkage} examples={choices}/>
          <RepinButton bench={@linkage}/>
        </div>
      </div>
    </div>
  </Section>
}
