// Where the input and the output are, and how their speeds and torques compare.
import ../rules/mechanism { Mechanism }
import ../rules/ratios { Ratio }

pub view Readings(mechanism: Mechanism) {
  <dl class="readings">
    if mechanism.pose() is some(pose) {
      <div class="link-input">
        <dt>"Input angle"</dt> <dd>{angle_text(mechanism.degrees())}</dd>
      </div>
      <div class="link-output">
        <dt>"Output angle"</dt> <dd>{angle_text(pose.output_degrees())}</dd>
      </div>
    }
    if ratios.find(mechanism) is some(found) {
      <div><dt>"Speed ratio"</dt> <dd>{ratio_text(found.speed)}</dd></div>
      <div><dt>"Torque ratio"</dt> <dd>{ratio_text(found.torque)}</dd></div>
    }
  </dl>
}

pub fn angle_text(degrees: F64) -> Text {
  tenths = (10.0 * degrees).round().to_int_clamped(0, 3600) % 3600
  "{tenths / 10}.{tenths % 10}°"
}

expect [-0.0, 359.94, 359.96, 360.0].map(angle_text) == ["0.0°", "359.9°", "0.0°", "0.0°"]

fn ratio_text(ratio: Ratio) -> Text {
  match ratio {
    :hundredths(count) => (F64(count) / 100.0).to_fixed(2).replace("-", "−")
    :over_100 => "over 100"
    :undecided => "undecided"
  }
}
