// A pen, the plate that holds it to the coupler, and the curve that it draws.
import ../rules/pen { Pen }
import ../rules/pose { Pose }
import ./camera { Camera }
import ./state { bench }

// The whole curve is dotted in, and the part that the pen has been over is inked.
pub view Ink(bench: bench, pen: Pen, pose: Pose, view_from: Camera) {
  live whole_curve = view_from.path(pen.curve(bench.circuit_poses))

  nib = pen.point(pose)

  <path class="plate" d="{view_from.path([pose.tip, nib, pose.elbow])}Z"/>
  <path class="curve" d={@whole_curve}/>
  <path class="ink" d={view_from.path(pen.curve(bench.rig.trail) + [nib])}/>
}
