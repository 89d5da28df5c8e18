// The chapter on the curves that a pen on the coupler draws.
import ../figure/camera { Camera }
import ../figure/controls { Controls }
import ../figure/sliders { Slider, Sliders }
import ../figure/stage { Stage }
import ../figure/state { bench }
import ../rules/circuit { Circuit }
import ../rules/lengths { Lengths }
import ../rules/mechanism { Mechanism }
import ../rules/pen { Pen, across_range, along_range }
import ./chapter { Section }

table Shape | title: Str | lengths: Lengths          | pen: Pen      | degrees: F64 {
  bean      | "Bean"     | Lengths(100, 55, 80, 90)  | Pen(50, 50)   | 110.0
  banana    | "Banana"   | Lengths(100, 40, 110, 80) | Pen(100, 35)  | 70.0
  teardrop  | "Teardrop" | Lengths(100, 40, 110, 80) | Pen(40, -35)  | 110.0
  corner    | "Corner"   | Lengths(100, 40, 110, 80) | Pen(150, -70) | 70.0
  straight  | "Straight" | Lengths(80, 40, 100, 100) | Pen(200, 0)   | 100.0
  pretzel   | "Pretzel"  | Lengths(45, 80, 70, 90)   | Pen(30, -90)  | 110.0
  apple     | "Apple"    | Lengths(45, 80, 70, 90)   | Pen(130, -90) | 110.0
  infinity  | "Infinity" | Lengths(140, 99, 140, 99) | Pen(50, 0)    | -70.0
}

fn Shape.mechanism(self) -> Mechanism { Mechanism(@lengths, @degrees) }

pub view Curves() {
  var nib = Shape.bean.pen
  live linkage = bench("curves", Shape.bean.mechanism(), starts_with_flywheel: true)

  fn choose(shape: Shape) {
    @linkage.set_up(shape.lengths, shape.degrees)
    @nib = shape.pen
    @linkage.start_motor()
  }

  <Section chapter={:curves}>
    <div class="prose">
      <p>
        "The input and the output can only draw circles. The coupler is the interesting one, since it "
        "slides and turns at once. Widen it into a plate, push a " <b class="link-pen">"pen"</b>
        " through it, and turn the crank. Then drag the pen somewhere else, and watch the curve grow "
        "points and loops. The " <b class="link-poor">"red stretches"</b> " are where the linkage "
        "strains, which is the next chapter's subject."
      </p>
    </div>
    <div class="figure">
      <div>
        <Stage bench={@linkage} pen={@nib} on.move_pen={@nib = value}/>
        <Controls bench={@linkage}/>
      </div>
      <div class="panel">
        <div class="gallery">
          for shape in Shape.all {
            <button
              class="plain"
              aria-pressed={@linkage.lengths == shape.lengths and @nib == shape.pen}
              on.click={choose(shape)}
            >
              <Thumbnail shape={shape}/>
              {shape.title}
            </button>
          }
        </div>
        <Sliders bench={@linkage}/>
        <div class="link-pen">
          <h4>"The pen's place on the coupler"</h4>
          <Slider
            title="Along"
            label="Pen along"
            range={along_range}
            unit="%"
            amount={@nib.along}
            on.slide={@nib.along = value}
          />
          <Slider
            title="Across"
            label="Pen across"
            range={across_range}
            unit="%"
            amount={@nib.across}
            on.slide={@nib.across = value}
          />
        </div>
      </div>
    </div>
    <div class="prose">
      <p>
        "Curves like these pull the film through a projector and lift the feet of walking toys. James "
        "Watt used a nearly straight stretch of one to guide a piston, and said that he was prouder of "
        "that than of anything else he'd invented. The " <em>"Straight"</em> " example here is "
        "Chebyshev's. For half of each turn, its pen keeps within half a millimeter of a true line "
        "that's 160 millimeters long."
      </p>
    </div>
  </Section>
}

view Thumbnail(shape: Shape) {
  curve = shape.pen.curve(Circuit(shape.mechanism()).poses())

  <svg viewBox="0 0 {camera.width} {camera.height}" aria-hidden="true">
    <path d={Camera.fitting(curve, closest: 10.0).path(curve)}/>
  </svg>
}
