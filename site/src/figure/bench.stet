// The state of one figure's mechanism.
import ../rules/circuit { Circuit }
import ../rules/lengths { Length, Lengths, Link }
import ../rules/mechanism { Mechanism }

pub helper bench(start: Mechanism) {
  pub var mechanism = start

  pub live lengths = @mechanism.lengths
  pub live pose = @mechanism.pose()

  live circuit = Circuit(@mechanism)
  pub live circuit_poses = @circuit.poses()

  pub fn resize(lengths: Lengths) { @mechanism.resize(lengths) }
  pub fn stretch(link: Link, length: Length) { resize(@lengths.changed(link, length)) }
}
