// The first chapter names the links, and lets the reader stretch them.
import ../figure/state { bench }
import ../figure/controls { Controls }
import ../figure/sliders { Sliders }
import ../figure/stage { Stage }
import ../rules/lengths { Lengths }
import ../rules/mechanism { Mechanism }
import ./chapter { Section }

pub view Bars() {
  live linkage = bench("bars", Mechanism(Lengths(100, 40, 110, 80), 70.0))

  <Section chapter={:bars}>
    <div class="prose">
      <p>
        "Pin three bars into a triangle and you have a structure. Add a fourth and you have a machine. "
        "Hold one bar still, and call it the " <b class="link-ground">"ground"</b> ". Turn the "
        <b class="link-input">"input"</b> ", and the " <b class="link-coupler">"coupler"</b>
        " has no choice but to push the " <b class="link-output">"output"</b> "."
      </p>
    </div>
    <div class="figure">
      <div><Stage bench={@linkage}/><Controls bench={@linkage}/></div>
      <div class="panel"><Sliders bench={@linkage}/></div>
    </div>
  </Section>
}
