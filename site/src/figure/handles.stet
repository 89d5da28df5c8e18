// The things on a stage that can be dragged. They're HTML on top of the picture, so they keep their
// size on a phone, and a finger anywhere else still scrolls the page.
import ../rules/lengths { Link }
import ../rules/pose { Pose }
import ../rules/vector { Vector }
import ./camera
import ./controls { whole_degrees }
import ./state { bench }

// Puts its element at a point of the picture.
view Handle(at: Vector, children: view(), ...div) {
  <div
    class="handle"
    style.left="{100.0 * at.x / camera.width}%"
    style.top="{100.0 * at.y / camera.height}%"
    ...
  >
    children()
  </div>
}

pub view Crank(bench: bench, at: Vector, on.grab) {
  degrees = whole_degrees(bench.mechanism.degrees())

  <Handle
    at={at}
    class="ring crank link-input"
    role="slider"
    tabindex="0"
    aria-label="Input angle"
    aria-valuemin="0"
    aria-valuemax="359"
    aria-valuenow={degrees}
    on.pointerdown={if event.button == 0 { on.grab() }}
    on.keydown={
      step = if event.shift { 10.0 } else { 1.0 }
      match event.key {
        "ArrowUp" | "ArrowRight" => bench.turn(:counterclockwise, step)
        "ArrowDown" | "ArrowLeft" => bench.turn(:clockwise, step)
        else => return
      }
      event.prevent_default()
    }
  ></Handle>
}

// The pen and the tags are only for a pointer, since sliders do the same jobs for a keyboard.
pub view Nib(at: Vector, on.grab) {
  <Handle
    at={at}
    class="ring nib link-pen"
    aria-hidden="true"
    on.pointerdown={if event.button == 0 { on.grab() }}
  ></Handle>
}

pub view LengthTag(pose: Pose, link: Link, at: Vector, can_stretch: Bool, on.grab) {
  <Handle
    at={at}
    class="tag link-{link.name}"
    class.stretchy={can_stretch}
    aria-hidden="true"
    on.pointerdown={if event.button == 0 and can_stretch { on.grab() }}
  >
    <span>"{link.name} "</span> "{pose.lengths.get(link)}"
  </Handle>
}
