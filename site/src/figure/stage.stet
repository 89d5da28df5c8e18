// The picture of a bench's mechanism.
import ../rules/pose { Pose }
import ../rules/vector { Vector }
import ./bench { bench }
import ./camera { Camera }
import ./drawing
import ./no_loop { NoLoop }

pub view Stage(bench: bench) {
  live view_from = Camera.fitting(bench.circuit_poses.flat_map(pins))

  <div class="stage">
    if bench.pose is some(pose) {
      <svg viewBox="0 0 {camera.width} {camera.height}" role="img" aria-label="A four-bar linkage">
        <drawing.Grid camera={@view_from}/>
        <drawing.Linkage pose={pose} camera={@view_from}/>
      </svg>
    } else {
      <NoLoop lengths={bench.lengths}/>
    }
  </div>
}

fn pins(pose: Pose) -> List<Vector> { [Vector {}, pose.output_pivot(), pose.tip, pose.elbow] }
