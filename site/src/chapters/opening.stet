// The title, the contents, and a linkage that draws a family of curves.
import ../figure/camera { Camera }
import ../figure/controls { RunButton }
import ../figure/stage { Stage }
import ../figure/state { bench }
import ../rules/lengths { Lengths }
import ../rules/mechanism { Mechanism }
import ../rules/pen { Pen }
import ../rules/pose { Pose }
import ./chapter { Chapter }

// The pens are in a row, on a rod that crosses the middle of the coupler.
const pens: List<Pen> = List.filled_by(11, i => Pen(50, 22 * i - 120))

pub view Opening() {
  live linkage = bench("opening", Mechanism(Lengths(110, 55, 90, 90), 115.0))
  live curves = pens.map(each => each.curve(@linkage.circuit_poses))

  task start_turning {
    if not Window.matches_media("(prefers-reduced-motion: reduce)") { @linkage.start_motor() }
  }

  <header id="opening">
    <div>
      <h1>"Four Bars," <br/> <em>" Many Motions"</em></h1>
      <p>
        "Four hinged links, with one held still, can do a surprising number of things. "
        "Stretch them, guess whether they'll spin, rock or jam, and turn the crank to find out."
      </p>
      <nav aria-label="Chapters">
        <ol>
          for each in Chapter.all { <li><a href="#chapter-{each.name}">{each.title}</a></li> }
        </ol>
      </nav>
    </div>
    <div class="showpiece">
      <Stage bench={@linkage} is_bare={true} also_in_view={@curves.flat_map(curve => curve)}>
        view behind(pose, view_from) {
          <Family bench={@linkage} pose={pose} view_from={view_from}/>
        }
      </Stage>
      <div class="row">
        <RunButton bench={@linkage} class="ghost"/>
        <span>"Drag the orange ring to turn it yourself."</span>
      </div>
    </div>
  </header>
}

view Family(bench: bench, pose: Pose, view_from: Camera) {
  live paths = pens.map(each => view_from.path(each.curve(bench.circuit_poses)))

  for i, path in @paths key i { <path class="trace" style.--hue="{hue(i)}" d={path}/> }
  <path class="rod" d={view_from.path(pens.map(each => each.point(pose)))}/>
  for i, each in pens key i {
    nib = view_from.place(each.point(pose))
    <circle class="dot" style.--hue="{hue(i)}" cx={nib.x} cy={nib.y} r="4.5"/>
  }
}

fn hue(pen_number: Int) -> Int { 250 + 15 * pen_number }
