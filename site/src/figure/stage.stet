// The picture of a bench's mechanism, which can be cranked and stretched by dragging.
import ../rules/lengths { Link, nearest_length }
import ../rules/pen { Pen }
import ../rules/pose { Pose }
import ../rules/vector { Vector }
import ./assembly_badge { AssemblyBadge }
import ./camera { Camera }
import ./drawing
import ./handles
import ./ink { Ink, Plate }
import ./no_loop { NoLoop }
import ./state { bench, next_seconds }
import ./tags

// What a pointer has hold of, and where it would be if nothing held it back.
type Grip =
  | crank(hand: Vector)
  | stretch(link: Link, length: F64, along: Vector)
  | nib(hand: Vector)

// A chapter can draw `behind` the linkage, and have the camera keep more points in view. A bare
// stage has no grid or labels, so it suits only a linkage that can't switch assemblies.
pub view Stage(
  bench: bench,
  is_bare: Bool = false,
  can_crank: Bool = true,
  stretchy: [Link] = Link.all,
  pen: Pen? = none,
  on.move_pen: Pen,
  also_in_view: [Vector] = [],
  behind: view(Pose, Camera) = view(_, _) {},
) {
  // The links' tags would hide a pen's curve.
  live has_tags = not is_bare and pen is none
  live curve = pen?.curve(bench.circuit_poses) else []
  live in_view = bench.circuit_poses.flat_map(pins) + @curve + also_in_view
  live framing = Camera.fitting(@in_view, margin: if @has_tags { camera.label_room } else { 24.0 })
  var view_from = @framing

  // A press reaches a handle first, and then the stage, which follows that pointer from there on.
  var pressed: Grip? = none
  var held: (Int, Grip)? = none

  // The camera waits while the pen is dragged, so that the pen stays under the pointer.
  task glide {
    run while @view_from != @framing and bench.pose is not none and @held is not some((_, :nib(_)))

    var last_frame = await Window.next_frame()
    loop {
      seconds = await next_seconds(edit last_frame)
      @view_from = @view_from.toward(@framing, seconds)
    }
  }

  fn take_hold(event: PointerEvent) {
    grip = @pressed.take() else return
    @held = (event.id, grip)
    bench.stop_motor()
  }

  fn drag(event: PointerEvent) {
    if @held is some((id, grip)) and id == event.id {
      @held = (id, follow(grip, @view_from.motion(event)))
    }
  }

  fn follow(grip: Grip, motion: Vector) -> Grip {
    match grip {
      :crank(hand) => {
        if can_crank { bench.steer(hand.degrees(), (hand + motion).degrees()) }
        :crank(hand + motion)
      }
      :stretch(link, length, along) => {
        // The tag is usually at the link's middle, which moves half as far as its end.
        wanted = length + 2.0 * motion.dot(along)
        if stretchy.has(link) { bench.stretch(link, nearest_length(wanted)) }
        :stretch(link, wanted, along)
      }
      :nib(hand) => {
        if bench.pose is some(pose) { on.move_pen(Pen.nearest(pose, hand + motion)) }
        :nib(hand + motion)
      }
    }
  }

  fn let_go(event: PointerEvent) {
    if @held is some((id, _)) and id == event.id { @held = none }
  }

  <div
    class="stage"
    class.held={@held is not none}
    on.pointerdown={take_hold(event)}
    on.pointermove={drag(event)}
    on.pointerup={let_go(event)}
    on.pointercancel={let_go(event)}
  >
    if bench.pose is some(pose) {
      <svg viewBox="0 0 {camera.width} {camera.height}" role="img" aria-label="A four-bar linkage">
        if not is_bare { <drawing.Grid camera={@view_from}/> }
        behind(pose, @view_from)
        if pen is some(fitted) {
          <Plate pen={fitted} pose={pose} view_from={@view_from}/>
        }
        <drawing.Linkage pose={pose} camera={@view_from}/>
        if pen is some(fitted) {
          <Ink bench={bench} pen={fitted} pose={pose} view_from={@view_from}/>
        }
      </svg>
      placed = if @has_tags { tags.place(pose, @view_from) } else { [] }
      for tag in placed {
        link = tag.link
        <handles.LengthTag
          pose={pose}
          link={link}
          at={tag.at}
          can_stretch={stretchy.has(link)}
          on.grab={@pressed = :stretch(link, F64(pose.lengths.get(link)), pose.direction(link))}
        />
      }
      if pen?.point(pose) is some(nib) {
        <handles.Nib at={@view_from.place(nib)} on.grab={@pressed = :nib(nib)}/>
      }
      if can_crank {
        <handles.Crank
          bench={bench}
          at={@view_from.place(pose.tip)}
          on.grab={@pressed = :crank(pose.tip)}
        />
      }
    } else {
      <NoLoop lengths={bench.lengths}/>
    }
  </div>
  if not is_bare { <AssemblyBadge mechanism={bench.mechanism}/> }
}

fn pins(pose: Pose) -> List<Vector> { [Vector {}, pose.output_pivot(), pose.tip, pose.elbow] }
