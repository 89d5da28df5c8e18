// A pen, the plate that holds it to the coupler, and the curve that it draws.
import ../rules/force
import ../rules/pen { Pen }
import ../rules/pose { Pose }
import ./camera { Camera }
import ./state { bench }

pub view Plate(pen: Pen, pose: Pose, view_from: Camera) {
  <path class="plate" d="{view_from.path([pose.tip, pen.point(pose), pose.elbow])}Z"/>
}

// The whole curve is dotted in, and the part that the pen has been over is inked.
pub view Ink(bench: bench, pen: Pen, pose: Pose, view_from: Camera) {
  live whole_curve = view_from.path(pen.curve(bench.circuit_poses))
  live poor_stretches = force.poor_stretches(bench.circuit_poses)
  live strain = @poor_stretches.map(poses => view_from.path(pen.curve(poses))).join("")

  <path class="strain" d={@strain}/>
  <path class="curve" d={@whole_curve}/>
  <path class="ink" d={view_from.path(pen.curve(bench.rig.trail) + [pen.point(pose)])}/>
}
