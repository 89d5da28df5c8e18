// Names the assembly that a mechanism is in, and announces each switch and each jump.
import ../rules/mechanism { Mechanism, SwitchCause }

table explain(cause: SwitchCause) -> Str {
  :dead_point   => "went through a dead point"
  :change_point => "went through a change point"
  :reassembled  => "the elbow was pinned on the other side"
  :set_up       => "a new example was set up"
  :swapped_ends => "it was driven from the other end"
}

pub view AssemblyBadge(mechanism: Mechanism) {
  <div class="assembly" role="status">
    <div>
      if mechanism.pose() is not none { <Notices mechanism={mechanism}/> }
    </div>
  </div>
}

view Notices(mechanism: Mechanism) {
  // A new key restarts the flash.
  <p key={mechanism.switch_count} class.switched={mechanism.last_switch is not none}>
    <b>"In its {mechanism.assembly.title} assembly"</b>
    if mechanism.last_switch is some(cause) {
      <span>"Switch {mechanism.switch_count}: {explain(cause)}"</span>
    }
  </p>
  if mechanism.last_jump is some(jump) {
    <p key={mechanism.jump_count} class="jumped">
      "Jump {mechanism.jump_count}: a stretch threw the {jump.pin.name} {jump.millimeters} mm"
    </p>
  }
}
