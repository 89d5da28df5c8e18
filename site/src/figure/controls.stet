// The controls under a stage, which turn the input and say what's stopping it.
import icons { Icon }
import ../rules/travel { Stop, inner_limit, outer_limit }
import ./state { bench }

const button_degrees = 15.0

// While they're locked, the controls give no hint of how the linkage will move.
pub view Controls(bench: bench, is_locked: Bool = false) {
  live is_stuck = is_locked or not bench.mechanism.can_move()
  live has_stops =
    [inner_limit(bench.lengths), outer_limit(bench.lengths)].any(limit => limit.stop is not none)

  <div class="controls">
    <div class="row">
      <RunButton bench={bench} class="primary" disabled={@is_stuck}/>
      <button
        class="icon"
        aria-label="Turn counterclockwise"
        disabled={@is_stuck}
        on.click={bench.turn(:counterclockwise, button_degrees)}
      >
        <Icon name={icons.rotate_ccw}/>
      </button>
      <button
        class="icon"
        aria-label="Turn clockwise"
        disabled={@is_stuck}
        on.click={bench.turn(:clockwise, button_degrees)}
      >
        <Icon name={icons.rotate_cw}/>
      </button>
      if bench.pose is not none {
        <span class="angle">"Input at {whole_degrees(bench.mechanism.degrees())}°"</span>
      }
      if @has_stops and not @is_stuck {
        <label class="end">
          <input
            type="checkbox"
            role="switch"
            checked={bench.has_flywheel}
            on.change={bench.set_flywheel(checked)}
          />
          "Flywheel"
        </label>
      }
    </div>
    <div class="situation" role="status" tabindex="-1">
      if is_locked {
        <p class="hint">"Lock in a guess to free the crank."</p>
      } else {
        <Situation bench={bench}/>
      }
    </div>
  </div>
}

pub view RunButton(bench: bench, ...button) {
  <button
    class="run"
    on.click={if bench.is_running { bench.stop_motor() } else { bench.start_motor() }}
    ...
  >
    <Icon name={if bench.is_running { icons.pause } else { icons.play }}/>
    if bench.is_running { "Pause" } else { "Run" }
  </button>
}

pub view RepinButton(bench: bench, ...button) {
  <button disabled={not bench.mechanism.can_move()} on.click={bench.reassemble()} ...>
    <Icon name={icons.wrench}/> "Pin the elbow on the other side"
  </button>
}

pub fn whole_degrees(degrees: F64) -> Int { degrees.round().to_int_clamped(0, 360) % 360 }

view Situation(bench: bench) {
  if bench.pose is none { return }
  if not bench.mechanism.can_move() {
    <p><b>"Jammed. "</b> "One link is as long as the other three together, so nothing can move."</p>
  } else if bench.rig.way_on is some(direction) {
    <p>
      <b>"Change point. "</b>
      "You've chosen the {bench.mechanism.assembly.title} way on. "
      "Turn the input {direction.name} to take it."
    </p>
  } else if not bench.is_running and bench.mechanism.blockage() is some((stop, _)) {
    <Choice bench={bench} stop={stop}/>
  } else {
    <p class="hint">"Drag the orange ring to turn the input by hand."</p>
  }
}

view Choice(bench: bench, stop: Stop) {
  match stop {
    :dead_point => <p>
      <b>"Dead point. "</b>
      "The coupler and output are in line, so the input can go no further. Turn it back, or:"
    </p>
    :change_point => <p>
      <b>"Change point. "</b>
      "All four links are in line, and their lengths don't decide what comes next. You do:"
    </p>
  }
  <div class="choices">
    <button class="small" on.click={bench.push_through()}>
      "Push through to {bench.mechanism.assembly.other().title}"
    </button>
    if bench.mechanism.can_rebound() {
      <button class="small" on.click={bench.rebound()}>
        "Go on {bench.mechanism.assembly.title}"
      </button>
    }
  </div>
  if stop == :change_point and not bench.mechanism.can_rebound() {
    <p class="hint aside">
      "A real one could also swing its coupler and output round together while the input stands "
      "still, but this page drives only the input."
    </p>
  }
}
