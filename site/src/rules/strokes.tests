import ./mechanism { Mechanism }
import ./pose { Pose }

// Making the input the shortest link gives far more crank-rockers to try.
pub fn with_shortest_input(lengths: Lengths) -> Lengths {
  lengths.changed(lengths.ranked()[0], lengths.input).changed(:input, lengths.shortest())
}

pub fn assembled(lengths: Lengths, degrees: F64, assembly: Assembly) -> Mechanism {
  var mechanism = Mechanism(lengths, degrees)
  if assembly == :left { mechanism.reassemble() }
  mechanism
}

pub fn drawn_at(lengths: Lengths, degrees: F64, assembly: Assembly) -> Pose {
  assembled(lengths, degrees, assembly).pose() else panic("the loop closes")
}

test "at a limit position the input and coupler are in line, and the output goes no further" (
  anything: Lengths,
  assembly: Assembly,
) {
  lengths = with_shortest_input(anything)
  strokes = find(lengths, assembly) else return
  stretched = drawn_at(lengths, strokes.input_at(:stretched), assembly)
  folded = drawn_at(lengths, strokes.input_at(:folded), assembly)
  expect (stretched.direction(:input) - stretched.direction(:coupler)).length() < 1e-9
  expect (folded.direction(:input) + folded.direction(:coupler)).length() < 1e-9
  for degrees in 0..360 by 5 {
    elbow = drawn_at(lengths, F64(degrees), assembly).elbow
    expect folded.elbow.x - 1e-9 <= elbow.x <= stretched.elbow.x + 1e-9
  }
}

test "the strokes are the turns between the limit positions, and the smaller is the quicker" (
  anything: Lengths,
  assembly: Assembly,
) {
  strokes = find(with_shortest_input(anything), assembly) else return
  expect strokes.out.is_near((strokes.folded - strokes.stretched).floor_mod(360.0), 1e-9)
  expect strokes.back().is_near((strokes.stretched - strokes.folded).floor_mod(360.0), 1e-9)
  expect (strokes.pace == :quicker_back) == (strokes.back() < strokes.out - 1e-9)
  expect (strokes.pace == :quicker_out) == (strokes.out < strokes.back() - 1e-9)
}

test "strokes that only round to a time ratio of 1.00 aren't even" {
  (even, nearly) = (find(Lengths(110, 30, 90, 70), :right), find(Lengths(120, 38, 100, 77), :right))
  expect even?.time_ratio().round_to(2) == 1.0 and even?.pace == :even
  expect nearly?.time_ratio().round_to(2) == 1.0 and nearly?.pace == :quicker_back
}
