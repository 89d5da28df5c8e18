// A crank-rocker's two strokes, and the limit positions between them, where its output turns back.
import ./force
import ./lengths { Lengths }
import ./motion
import ./pose { Assembly }

// The two ways in which the input and the coupler can be in line.
pub table LimitPosition | title: Str {
  stretched             | "Stretched"
  folded                | "Folded"
}

pub table Pace | title: Str {
  even         | "Even"
  quicker_back | "Quicker back"
  quicker_out  | "Quicker out"
}

// The input's angle at each limit position, and its counterclockwise turn from stretched to folded.
pub data Strokes { stretched: F64, folded: F64, out: F64, pace: Pace }

pub fn find(lengths: Lengths, assembly: Assembly) -> Strokes? {
  claim (result is not none) == (motion.classify(lengths) == :crank_rocker)
  claim if result is some(found) { (found.pace == :even) == has_equal_squares(lengths) }

  // Unequal strokes are never called even, and the longer one is never called the quicker.
  spec lead = if assembly == :right { cosine_gap(lengths) } else { -cosine_gap(lengths) }
  claim if result is some(found) {
    (found.pace == :quicker_back) == (lead > 0) and (found.pace == :quicker_out) == (lead < 0)
  }

  if motion.classify(lengths) != :crank_rocker { return none }
  stretched = elbow_bearing(lengths, lengths.coupler + lengths.input)
  folded = 180.0 + elbow_bearing(lengths, lengths.coupler - lengths.input)
  (out, pace) = (folded - stretched, pace_of(lengths, assembly))

  // One assembly's limit positions are the other's, mirrored in the ground line.
  match assembly {
    :right => Strokes { stretched, folded, out, pace }
    :left => Strokes {
      stretched: 360.0 - stretched,
      folded: 360.0 - folded,
      out: 360.0 - out,
      pace,
    }
  }
}

// The elbow's angle from the ground line, seen from the input's pivot, when it's this far away.
fn elbow_bearing(lengths: Lengths, reach: Int) -> F64 {
  force.corner_angle(lengths.ground, reach, F64(lengths.output))
}

pub fn Strokes.input_at(self, position: LimitPosition) -> F64 {
  if position == :stretched { @stretched } else { @folded }
}

pub fn Strokes.back(self) -> F64 { 360.0 - @out }
pub fn Strokes.time_ratio(self) -> F64 { max(@out, @back()) / min(@out, @back()) }

spec fn has_equal_squares(lengths: Lengths) -> Bool {
  Lengths { ground, input, coupler, output } = lengths
  ground * ground + input * input == coupler * coupler + output * output
}

// The cosine of the elbow's bearing when it's stretched, less that when it's folded, with the
// fractions cleared. Above zero, a right-handed input takes more than half a turn on the way out.
spec fn cosine_gap(lengths: Lengths) -> Int {
  Lengths { ground, input, coupler, output } = lengths
  (far, near) = (coupler + input, coupler - input)
  (ground * ground + far * far - output * output) * near
    - (ground * ground + near * near - output * output) * far
}

fn pace_of(lengths: Lengths, assembly: Assembly) -> Pace {
  Lengths { ground, input, coupler, output } = lengths
  excess = (coupler * coupler + output * output) - (ground * ground + input * input)
  if excess == 0 { return :even }
  if (excess > 0) == (assembly == :right) { :quicker_back } else { :quicker_out }
}
