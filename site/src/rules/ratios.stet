// How fast the output is turning compared with the input, and how hard.
import ./lengths { Lengths }
import ./mechanism { Mechanism }
import ./motion
import ./travel { Stop, inner_limit, outer_limit, rounding }

// A ratio as the page shows it. A whole number has no minus zero.
pub type Ratio = hundredths(Int) | over_100 | undecided

pub data Ratios { speed: Ratio, torque: Ratio }

pub fn find(mechanism: Mechanism) -> Ratios? {
  claim (result is none) == (motion.fate(mechanism.lengths, :input) == :jams)
  claim if result is some(found) and is_at(mechanism, :change_point) {
    found.speed == :undecided and found.torque == :undecided
  }

  // No ordinary linkage is ever left without its figures.
  claim if result is some(found) and (found.speed == :undecided or found.torque == :undecided) {
    is_at(mechanism, :change_point) and motion.classify(mechanism.lengths).is_borderline
  }

  if not mechanism.can_move() { return none }
  if is_at(mechanism, :change_point) { return Ratios { speed: :undecided, torque: :undecided } }
  if is_at(mechanism, :dead_point) { return Ratios { speed: :over_100, torque: :hundredths(0) } }
  speed = speed_ratio(mechanism)
  Ratios { speed: shown(speed), torque: shown(1.0 / speed.abs()) }
}

// Turns that should add up to a stop's angle can leave the input short of it by their rounding.
fn is_at(mechanism: Mechanism, stop: Stop) -> Bool {
  claim if mechanism.blockage() is some((held_by, _)) and held_by == stop { result }

  [inner_limit(mechanism.lengths), outer_limit(mechanism.lengths)].any(limit => {
    limit.stop == stop and (limit.degrees - mechanism.opening()).abs() <= rounding
  })
}

// The output turns as the diagonal does, and also as the diagonal's length opens or shuts the
// elbow. That second part goes by the areas of the triangles on each side of the diagonal.
//
// Both areas vanish at a change point, so near one the pins' positions would give only noise. Here
// they come from Heron's formula, in factors that stay accurate however small they are.
fn speed_ratio(mechanism: Mechanism) -> F64 {
  Lengths { ground, input, coupler, output } = mechanism.lengths

  // How far the diagonal's square is above its least, at 0 degrees, and below its most, at 180.
  opened = F64(4 * ground * input) * haversine(mechanism.opening())
  left = F64(4 * ground * input) * haversine(180.0 - mechanism.opening())

  // The same, but for the least and the most that the coupler and the output can bridge.
  unfolded = opened + F64((ground - input).pow(2) - (coupler - output).pow(2))
  slack = left + F64((coupler + output).pow(2) - (ground + input).pow(2))

  square = opened + F64((ground - input).pow(2))
  area_ratio = (opened * left / (unfolded * slack)).sqrt()
  swinging = square + F64(input * input - ground * ground)
  bending = (square + F64(coupler * coupler - output * output)) * area_ratio
  is_open = (mechanism.half == :above) == (mechanism.assembly == :right)
  (if is_open { swinging + bending } else { swinging - bending }) / (2.0 * square)
}

fn haversine(degrees: F64) -> F64 { (degrees / 2.0).to_radians().sin().powi(2) }

fn shown(ratio: F64) -> Ratio {
  require not ratio.is_nan()
  claim (result == :over_100) == (ratio.abs() > 100.0)
  claim if ratio.abs() <= 100.0 {
    result is :hundredths(count) and (F64(count) - 100.0 * ratio).abs() <= 0.500001
  }

  if ratio.abs() > 100.0 { return :over_100 }
  :hundredths((100.0 * ratio).round().to_int() else panic("the ratio is at most 100"))
}
