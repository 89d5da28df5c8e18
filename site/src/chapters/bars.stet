// The first chapter names the links, and lets the reader stretch and crank them.
import ../figure/controls { Controls }
import ../figure/dials { Dials }
import ../figure/examples { Example, Examples }
import ../figure/sliders { Sliders }
import ../figure/stage { Stage }
import ../figure/state { bench }
import ../rules/lengths { Lengths }
import ./chapter { Section }

const choices: List<Example> = [
  Example { title: "A short input", lengths: Lengths(100, 40, 110, 80) },
  Example { title: "A long input", lengths: Lengths(100, 85, 70, 80), degrees: 60.0 },
  Example { title: "A short ground", lengths: Lengths(35, 80, 95, 90), degrees: 120.0 },
  Example { title: "Pulled taut", lengths: Lengths(180, 50, 70, 60) },
  Example { title: "Pulled apart", lengths: Lengths(200, 50, 70, 60) },
]

pub view Bars() {
  live linkage = bench("bars", choices[0].mechanism())

  <Section chapter={:bars}>
    <div class="prose">
      <p>
        "Pin three bars into a triangle and you have a structure. Add a fourth and you have a machine. "
        "Hold one bar still, and call it the " <b class="link-ground">"ground"</b> ". Turn the "
        <b class="link-input">"input"</b> ", and the " <b class="link-coupler">"coupler"</b>
        " has no choice but to push the " <b class="link-output">"output"</b> "."
      </p>
      <p>
        "Crank this one round, and watch the dials. Then stretch a link, by its slider or by dragging "
        "its label along it, and crank again."
      </p>
    </div>
    <div class="figure">
      <div>
        <Stage bench={@linkage}/>
        <Controls bench={@linkage}/>
      </div>
      <div class="panel">
        <Sliders bench={@linkage}/>
        <Dials swings={@linkage.rig.swings}/>
        <Examples bench={@linkage} examples={choices}/>
      </div>
    </div>
    <div class="prose">
      <p>
        "A link that can go all the way round "
        <em>"spins"</em>
        ", and is called a crank. One that "
        "can only swing to and fro "
        <em>"rocks"</em>
        ". And if one link is as long as the other three "
        "together, the loop is pulled flat and the whole thing "
        <em>"jams"</em>
        ". Nothing decides "
        "among these but the four lengths."
      </p>
    </div>
  </Section>
}
