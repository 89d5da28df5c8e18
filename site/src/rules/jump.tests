import ./lengths { Length }
import ./mechanism { Coarse, Mechanism, coarse_lengths }

fn stretched(from: Lengths, degrees: F64, to: Lengths) -> Jump? {
  var mechanism = Mechanism(from, degrees)
  mechanism.resize(to)
  mechanism.last_jump
}

test "the elbow is thrown as the tip passes the output's pivot, by a short stretch or a long one" {
  expect stretched(Lengths(79, 80, 90, 90), 0.0, Lengths(81, 80, 90, 90))
    == Jump { pin: :elbow, millimeters: 180 }
  expect stretched(Lengths(80, 81, 90, 90), 0.0, Lengths(80, 79, 90, 90))
    == Jump { pin: :elbow, millimeters: 180 }
  expect stretched(Lengths(10, 80, 90, 90), 0.0, Lengths(200, 80, 90, 90))
    == Jump { pin: :elbow, millimeters: 178 }
  expect stretched(Lengths(10, 11, 10, 10), 0.0, Lengths(11, 11, 10, 10))
    == Jump { pin: :elbow, millimeters: 14 }
}

// The input is pushed from 0 degrees to a dead point at 25.2, while the elbow hardly moves.
test "a dead point that comes up throws the tip" {
  expect stretched(Lengths(10, 200, 200, 10), 0.0, Lengths(10, 199, 200, 10))
    == Jump { pin: :tip, millimeters: 87 }
}

test "ordinary stretches aren't announced, and nor is a loop that comes apart or closes" {
  start = Lengths(100, 40, 110, 80)
  for degrees in 0..360 by 15 {
    for link in Link.all {
      for change in [-10, -1, 1, 10] {
        expect stretched(start, F64(degrees), start.changed(link, start.get(link) + change)) is none
      }
    }
  }

  expect stretched(start, 70.0, Lengths(200, 10, 10, 10)) is none
  expect stretched(Lengths(200, 10, 10, 10), 70.0, start) is none
}

type Nudge = Int where -3 <= it <= 3

// Coarse lengths are full of ties, so a nudge each way crosses a borderline.
test "no stretch takes the elbow far across the ground line unannounced" (
  sizes: (Coarse, Coarse, Coarse, Coarse),
  link: Link,
  from: Nudge,
  to: Nudge,
) {
  lengths = coarse_lengths(sizes)
  for degrees in [0.0, 0.5, -1.0, 180.0] {
    var mechanism = Mechanism(lengths.changed(link, lengths.get(link) + from), degrees)
    before = mechanism.pose() else return
    mechanism.resize(lengths.changed(link, lengths.get(link) + to))
    after = mechanism.pose() else return
    is_far = (after.elbow - before.elbow).length() > F64(lengths.output)
    expect not is_far or mechanism.jump_count == 1
  }
}
