import ./lengths { Link }
import ./other_end { is_mirror_of }
import ./vector { Vector, heading }

fn Mechanism.drawn(self) -> Pose { @pose() else panic("the loop doesn't close") }

test "a crank goes round, across both ends of the ground line" {
  var mechanism = Mechanism(Lengths(100, 40, 110, 80), 60.0)
  for expected in [160.0, 260.0, 360.0, 100.0] {
    mechanism.turn(:counterclockwise, 100.0)
    expect mechanism.degrees() == expected
    expect (mechanism.drawn().tip - heading(expected) * 40.0).length() < 1e-5
  }
}

test "a rocker stops at its dead point, and comes back in the same assembly" {
  var mechanism = Mechanism(Lengths(80, 60, 55, 45), 30.0)
  start = mechanism.drawn()
  mechanism.turn(:counterclockwise, 170.0)
  expect mechanism.degrees().is_near(90.0, 1e-9)
  expect mechanism.blockage() == (Stop.dead_point, Direction.counterclockwise)
  mechanism.turn(:clockwise, 60.0)
  expect start.distance_to(mechanism.drawn()) < 1e-9 and mechanism.switch_count == 0
}

test "a parallelogram stays one if it's pushed through, and crosses if its elbow rebounds" {
  var pushed = Mechanism(Lengths(100, 40, 100, 40), 90.0)
  pushed.turn(:counterclockwise, 120.0)
  expect pushed.blockage() == (Stop.change_point, Direction.counterclockwise)
  var rebounded = copy pushed

  pushed.push_through()
  pushed.turn(:counterclockwise, 90.0)
  expect pushed.drawn().elbow.y.is_near(-40.0, 1e-9) and pushed.last_switch == :change_point

  rebounded.rebound()
  rebounded.turn(:counterclockwise, 90.0)
  expect rebounded.drawn().elbow.y > 0.0 and rebounded.last_switch is none
}

test "lengths that come apart and are put back leave the position as it was" {
  lengths = Lengths(100, 40, 110, 80)
  var mechanism = Mechanism(lengths, 250.0)
  mechanism.reassemble()
  start = mechanism.drawn()
  mechanism.resize(Lengths(200, 10, 10, 10))
  mechanism.turn(:clockwise, 30.0)
  expect mechanism.pose() is none
  mechanism.resize(lengths)
  expect mechanism.drawn() == start
}

// With so few lengths to choose from, ties and borderline cases come up often.
pub type Coarse = Int where 1 <= it <= 6

pub fn coarse_lengths(sizes: (Coarse, Coarse, Coarse, Coarse)) -> Lengths {
  Lengths(sizes.0 * 30, sizes.1 * 30, sizes.2 * 30, sizes.3 * 30)
}

// This knows nothing of limits. It feels its way round, and stops where the loop can't close.
fn Mechanism.feel_way(self, direction: Direction, whole_degrees: Int) -> F64 {
  Lengths { ground, input, coupler, output } = @lengths
  var reached = @degrees()
  for _ in 0..whole_degrees * 10 {
    next = reached + (if direction == :clockwise { -0.1 } else { 0.1 })
    gap = (heading(next) * F64(input) - Vector(F64(ground), 0.0)).length()
    if not (F64((coupler - output).abs()) <= gap <= F64(coupler + output)) { break }
    reached = next
  }

  reached
}

test "the input's tip goes as far as it's turned, or as far as the loop can close" (
  lengths: Lengths,
  start: u16,
  turns: List<(Direction, u8)>,
) {
  if lengths.slack() <= 0 or motion.classify(lengths).is_borderline { return }
  var mechanism = Mechanism(lengths, F64(start))
  for (direction, degrees) in turns {
    expected = mechanism.feel_way(direction, degrees % 181)
    mechanism.turn(direction, F64(degrees % 181))
    expect turn_between(expected, mechanism.degrees()).abs() < 0.1001
    expect (mechanism.drawn().tip - heading(mechanism.degrees()) * F64(lengths.input)).length()
      < 1e-4
  }
}

type Move = turn(Direction, u8) | push_through | rebound

test "no pin jumps, whatever is done at a stop" (
  sizes: (Coarse, Coarse, Coarse, Coarse),
  moves: List<Move>,
) {
  var mechanism = Mechanism(coarse_lengths(sizes), 45.0)
  if mechanism.pose() is none { return }
  for move in moves[..min(moves.size, 12)] {
    before = mechanism.drawn()
    match move {
      :push_through => mechanism.push_through()
      :rebound => mechanism.rebound()
      :turn(direction, degrees) => {
        creep(edit mechanism, direction, degrees)
        continue
      }
    }

    expect before.distance_to(mechanism.drawn()) < 1e-3
  }
}

// Near a dead point, the elbow moves by the square root of the turn. With the worst of these
// lengths, 180, 180, 180 and 150, a tenth of a degree rightly moves it 24 mm.
fn creep(edit mechanism: Mechanism, direction: Direction, degrees: Int) {
  for _ in 0..degrees * 10 {
    before = mechanism.drawn()
    mechanism.turn(direction, 0.1)
    expect before.distance_to(mechanism.drawn()) < 25.0
  }
}

// The last of these can't form a loop.
const examples = [Lengths(100, 40, 110, 80), Lengths(80, 60, 55, 45), Lengths(200, 10, 10, 10)]

type ExampleNumber = Int where 0 <= it <= 2

type Change =
  | set_up(ExampleNumber)
  | stretch(ExampleNumber)
  | reassemble
  | turn
  | push_through
  | swap_ends

test "a drawing in another assembly than the last one has a new switch to announce" (
  changes: List<Change>,
) {
  var mechanism = Mechanism(examples[0], 45.0)
  var last_drawn = copy mechanism
  for change in changes {
    match change {
      :set_up(number) => mechanism.set_up(examples[number], 45.0)
      :stretch(number) => mechanism.resize(examples[number])
      :reassemble => if mechanism.can_move() { mechanism.reassemble() }
      :turn => mechanism.turn(:clockwise, 170.0)
      :push_through => mechanism.push_through()
      :swap_ends => mechanism.swap_ends()
    }

    if mechanism.pose() is none { continue }
    expect mechanism.assembly == last_drawn.assembly
      or mechanism.switch_count == last_drawn.switch_count + 1
    last_drawn = mechanism
  }
}

type Step = swap_ends | reassemble | push_through | turn(Direction, u8) | stretch(Link, Coarse)

test "whatever came before, a swap shows the mirror image, and a second one undoes it" (
  sizes: (Coarse, Coarse, Coarse, Coarse),
  steps: List<Step>,
) {
  var mechanism = Mechanism(coarse_lengths(sizes), 70.0)
  for step in steps {
    match step {
      :swap_ends => mechanism.swap_ends()
      :reassemble => if mechanism.can_move() { mechanism.reassemble() }
      :push_through => mechanism.push_through()
      :turn(direction, degrees) => mechanism.turn(direction, F64(degrees % 181))
      :stretch(link, size) => mechanism.resize(mechanism.lengths.changed(link, size * 30))
    }

    if not mechanism.can_swap_ends() { continue }
    var swapped = copy mechanism
    swapped.swap_ends()
    expect is_mirror_of(swapped.drawn(), mechanism.drawn(), 0.01)
    if swapped.can_swap_ends() {
      swapped.swap_ends()
      expect swapped.drawn() == mechanism.drawn() and swapped.assembly == mechanism.assembly
    } else {
      expect (mechanism.drawn().tip - mechanism.drawn().output_pivot()).length() < 0.002
    }
  }
}

test "a swap at a dead point can be a switch, and then so is swapping back" {
  var mechanism = Mechanism(Lengths(100, 85, 70, 80), 0.0)
  mechanism.turn(:clockwise, 170.0)
  mechanism.swap_ends()
  expect mechanism.assembly == :left and mechanism.last_switch == :swapped_ends
  mechanism.swap_ends()
  expect mechanism.assembly == :right and mechanism.switch_count == 2
  expect mechanism.blockage() == (Stop.dead_point, Direction.clockwise)
}
