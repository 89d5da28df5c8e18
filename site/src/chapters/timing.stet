// The chapter on where the output is, how fast it turns, and how much quicker it returns.
import icons { Icon }
import ../figure/angle_chart { AngleChart }
import ../figure/camera { Camera }
import ../figure/controls { Controls, RepinButton }
import ../figure/examples { Example, Examples }
import ../figure/readings { Readings, angle_text }
import ../figure/sliders { Sliders }
import ../figure/stage { Stage }
import ../figure/state { bench }
import ../rules/lengths { Lengths, moving_links }
import ../rules/mechanism { Mechanism }
import ../rules/motion
import ../rules/strokes { LimitPosition, Strokes }
import ./chapter { Section }

const choices: List<Example> = [
  Example { title: "A quick return", lengths: Lengths(100, 40, 110, 80) },
  Example { title: "Even strokes", lengths: Lengths(110, 30, 90, 70) },
  Example { title: "A double-crank", lengths: Lengths(60, 130, 110, 110) },
  Example { title: "An input that rocks", lengths: Lengths(100, 85, 70, 80) },
]

pub view Timing() {
  live linkage = bench("timing", choices[0].mechanism(), waits_at_change_points: true)
  live found = strokes.find(@linkage.lengths, @linkage.mechanism.assembly)

  <Section chapter={:timing}>
    <div class="prose">
      <p>
        "Turn the " <b class="link-input">"input"</b> " as steadily as you like, and the "
        <b class="link-output">"output"</b>
        " still hurries and dawdles. The chart shows where it is for every angle of the input, with "
        "both angles measured counterclockwise from pointing right. The bold curve is the assembly "
        "in the picture, and the pale one is the other."
      </p>
      <p>
        "The curve's slope is the " <em>"speed ratio"</em>
        ", the output's turning speed over the input's. It's negative while they turn opposite "
        "ways. What a lever loses in speed it gains in force, so one over its size is the "
        <em>"torque ratio"</em>
        ". An output that has almost stopped is very hard to hold back. At a dead point it's the "
        "input that stops, and no torque gets through. At a change point the curves meet, and both "
        "ratios are undecided until the input moves off it."
      </p>
    </div>
    <div class="figure paired">
      <div class="picture">
        <AngleChart mechanism={@linkage.mechanism} limits={@found}/>
        <Readings mechanism={@linkage.mechanism}/>
      </div>
      <div class="machine">
        <Stage bench={@linkage}>
          view behind(_, view_from) {
            if @found is some(found) {
              <LimitPoses mechanism={@linkage.mechanism} found={found} view_from={view_from}/>
            }
          }
        </Stage>
        <Controls bench={@linkage}/>
      </div>
      <div class="panel">
        <Sliders bench={@linkage}/>
        <div class="strokes">
          if @found is some(found) {
            <StrokeFigures found={found} on.turn_to={@linkage.turn_to(value)}/>
          } else if @linkage.pose is not none {
            <p>
              "This linkage's type is " <b>{motion.classify(@linkage.lengths).title}</b>
              ". Strokes and limit positions are shown only for a crank-rocker."
            </p>
          }
        </div>
        <div class="stack">
          <Examples bench={@linkage} examples={choices}/>
          <RepinButton bench={@linkage} class="small"/>
          <button
            class="small"
            disabled={not @linkage.mechanism.can_swap_ends()}
            on.click={@linkage.swap_ends()}
          >
            <Icon name={icons.arrow_left_right}/> "Drive from the other end"
          </button>
        </div>
      </div>
    </div>
    <div class="prose">
      <p>
        "A crank-rocker's output turns back at two " <em>"limit positions"</em>
        ", which are drawn palely. In one the input and the " <b class="link-coupler">"coupler"</b>
        " are " <em>"stretched"</em> " in line, and in the other they're " <em>"folded"</em>
        ". Turning counterclockwise, call the stroke from stretched to folded " <em>"out"</em>
        ", and the rest of the turn " <em>"back"</em>
        ". The output swings just as far each way, so with a steady motor, the stroke that takes "
        "less of the turn is the quicker. The larger share over the smaller is the "
        <em>"time ratio"</em>
        ". A machine that cuts or pushes only one way does its work slowly, and then hurries back."
      </p>
      <p>
        "The strokes are even just when ground² + input² = coupler² + output². A near miss may "
        "still round to 1.00. Pin the elbow on the other side, and the time ratio stays the same, "
        "but the slow stroke becomes the quick one."
      </p>
      <p>
        "A " <em>"treadle"</em>
        " drives a crank-rocker by its rocker, as the foot does on an old sewing machine. Drive this "
        "one from the other end, and you see it from behind, with its limit positions turned into "
        "dead points. No push on the treadle can move the crank there, so the machine needs a "
        "flywheel to carry it through, and sometimes a hand on the wheel to start it."
      </p>
    </div>
  </Section>
}

view LimitPoses(mechanism: Mechanism, found: Strokes, view_from: Camera) {
  for position in LimitPosition.all {
    pose = mechanism.pose_at(found.input_at(position)) else continue
    <g class="limit {position.name}">
      for link in moving_links {
        (start, end) = pose.ends(link)
        <path class="link-{link.name}" d={view_from.path([start, end])}/>
      }
    </g>
  }
}

view StrokeFigures(found: Strokes, on.turn_to: F64) {
  <h3>{found.pace.title}</h3>
  <dl>
    for position in LimitPosition.all {
      <div><dt>"{position.title} at"</dt> <dd>{angle_text(found.input_at(position))}</dd></div>
    }
    <div><dt>"Out takes"</dt> <dd>"{found.out.to_fixed(1)}°"</dd></div>
    <div><dt>"Back takes"</dt> <dd>"{found.back().to_fixed(1)}°"</dd></div>
    <div><dt>"Time ratio"</dt> <dd>{found.time_ratio().to_fixed(2)}</dd></div>
  </dl>
  <div class="chips">
    for position in LimitPosition.all {
      <button class="small" on.click={on.turn_to(found.input_at(position))}>
        "Turn to {position.name}"
      </button>
    }
  </div>
}
