// The linkage itself, in SVG.
import ../rules/lengths { Link }
import ../rules/pose { Pose }
import ../rules/vector { Vector }
import ./camera { Camera, pair }

// The coupler is drawn last, since it's pinned on top of the other two.
const back_to_front: List<Link> = [:ground, :output, :input, :coupler]

pub view Linkage(pose: Pose, camera: Camera) {
  <g class="linkage">
    for i, pivot in [Vector {}, pose.output_pivot()] key i { <Mount at={camera.place(pivot)}/> }
    for link in back_to_front { <Bar pose={pose} link={link} camera={camera}/> }
    for i, pin in [Vector {}, pose.output_pivot(), pose.tip, pose.elbow] key i {
      center = camera.place(pin)
      <circle class="pin" cx={center.x} cy={center.y} r="4.5"/>
    }
  </g>
}

view Bar(pose: Pose, link: Link, camera: Camera) {
  (start, end) = pose.ends(link)
  path = camera.path([start, end])

  <g class="link-{link.name}">
    <path class="edge" d={path}/>
    <path class="bar" d={path}/>
  </g>
}

// This is the drafting symbol for a pivot that's fixed to the floor.
view Mount(at: Vector) {
  <g class="mount" transform="translate({pair(at)})">
    <path d="M0 0L15 25H-15Z"/>
    <path d="M-22 25H22M-15 25l-6 7M-7 25l-6 7M1 25l-6 7M9 25l-6 7M17 25l-6 7"/>
  </g>
}

// Graph paper with squares of 20 mm, which shows how far the camera has pulled back.
pub view Grid(camera: Camera) {
  <path class="grid" d={grid_lines(camera)}/>
}

fn grid_lines(view_from: Camera) -> Text {
  (origin, gap) = (view_from.place(Vector {}), 20.0 * view_from.zoom)
  var path = "", x = origin.x.floor_mod(gap), y = origin.y.floor_mod(gap)
  while x < camera.width {
    path.add("M{x.to_fixed(1)} 0v{camera.height}")
    x += gap
  }

  while y < camera.height {
    path.add("M0 {y.to_fixed(1)}h{camera.width}")
    y += gap
  }

  path
}
