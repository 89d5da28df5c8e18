// The wiper's design brief, how a linkage measures up to it, and what to change next.
import ./force { least_good_angle }
import ./lengths { Lengths, Link, max_length, min_length, moving_links, nearest_length }
import ./motion
import ./pose
import ./strokes

pub const sweep_tolerance = 1.0

// The ground is the distance between the motor and the wiper's shaft, which the vehicle fixes.
pub table Job | title: Str | sweep: F64 | least_ratio: F64? | most_ratio: F64 | start: Lengths {
  tractor     | "Tractor"  | 60.0       | 1.13              | 1.17            | Lengths(120, 22, 100, 80)
  van         | "Van"      | 80.0       | none              | 1.02            | Lengths(140, 60, 100, 65)
  car         | "Car"      | 90.0       | none              | 1.02            | Lengths(160, 40, 110, 120)
}

// Both angles are in the tenths of a degree that the page shows, and the ratio in its hundredths,
// so that it never shows a number that seems to disagree with its mark.
pub data Performance { sweep: F64, worst_angle: F64, time_ratio: F64 }

// Only a crank-rocker can be a wiper. Any other stalls, spins its blade or may switch assemblies.
pub fn measure(lengths: Lengths) -> Performance? {
  claim (result is not none) == (motion.classify(lengths) == :crank_rocker)

  // The time ratio is the same in either assembly.
  time_ratio = (try strokes.find(lengths, :right)).time_ratio()

  // The output turns back where the input and the coupler are in line, stretched out or folded.
  far = force.corner_angle(lengths.ground, lengths.output, F64(lengths.coupler + lengths.input))
  near = force.corner_angle(lengths.ground, lengths.output, F64(lengths.coupler - lengths.input))
  as_shown(far - near, force.worst_angle(lengths), time_ratio)
}

fn as_shown(sweep: F64, worst_angle: F64, time_ratio: F64) -> Performance {
  Performance {
    sweep: sweep.round_to(1),
    worst_angle: (worst_angle * 10.0).floor() / 10.0,
    time_ratio: time_ratio.round_to(2),
  }
}

pub fn Performance.covers(self, job: Job) -> Bool { (@sweep - job.sweep).abs() <= sweep_tolerance }
pub fn Performance.pushes_well(self) -> Bool { @worst_angle >= least_good_angle }

pub fn Performance.keeps_time(self, job: Job) -> Bool {
  if job.least_ratio is some(least) and @time_ratio < least { return false }
  @time_ratio <= job.most_ratio
}

// The angle between the output's two ends of travel, before any rounding.
spec fn exact_sweep(lengths: Lengths) -> F64 {
  claim -181.0 <= result <= 181.0

  Lengths { ground, input, coupler, output } = lengths
  force.corner_angle(ground, output, F64(coupler + input))
    - force.corner_angle(ground, output, F64(coupler - input))
}

// The elbow is at its narrowest and its widest when the input lies along the ground line.
spec fn stays_clear_of_line(lengths: Lengths, degrees: F64) -> Bool {
  Lengths { ground, input, coupler, output } = lengths
  degrees <= force.corner_angle(coupler, output, F64(ground - input)) <= 180.0 - degrees
    and degrees <= force.corner_angle(coupler, output, F64(ground + input)) <= 180.0 - degrees
}

// The time ratio, before any rounding, is in the job's range or no further than this outside it.
spec fn is_timed_within(job: Job, time_ratio: F64, leeway: F64) -> Bool {
  if job == :tractor {
    1.13 - leeway <= time_ratio <= 1.17 + leeway
  } else {
    time_ratio <= 1.02 + leeway
  }
}

// The claims spell out the brief's figures, so that a slip in a constant can't change both. A sweep
// that's out by just under 1.05 degrees is shown as out by 1.0, and so it passes.
pub fn is_accepted(job: Job, lengths: Lengths) -> Bool {
  spec miss = (exact_sweep(lengths) - job.sweep).abs()
  spec timing = strokes.find(lengths, :right)?.time_ratio()
  claim if result { miss <= 1.050001 and stays_clear_of_line(lengths, 39.999999) }
  claim if result {
    timing is some(time_ratio) and is_timed_within(job, time_ratio, 0.005001)
  }

  claim if timing is some(time_ratio)
      and is_timed_within(job, time_ratio, 0.004999)
      and miss <= 1.049999
      and stays_clear_of_line(lengths, 40.000001) {
    result
  }

  claim if result { motion.classify(lengths) == :crank_rocker }

  // No design is accepted whose motor would stall, or whose blade would go right round.
  claim if result {
    motion.fate(lengths, :input) == :spins and motion.fate(lengths, :output) == :rocks
  }

  proof if timing is some(time_ratio) {
    prove pose.shortest_diagonal(lengths) == lengths.ground - lengths.input
    prove pose.longest_diagonal(lengths) == lengths.ground + lengths.input
    prove if force.worst_angle(lengths) >= 39.9999999 { stays_clear_of_line(lengths, 39.999999) }
    prove if stays_clear_of_line(lengths, 40.000001) { force.worst_angle(lengths) >= 40.0000001 }
    rounding_keeps_marks(job, exact_sweep(lengths), force.worst_angle(lengths), time_ratio)
  }

  measure(lengths) is some(performance)
    and performance.covers(job)
    and performance.pushes_well()
    and performance.keeps_time(job)
}

proof fn rounding_keeps_marks(job: Job, sweep: F64, worst_angle: F64, time_ratio: F64) {
  require -181.0 <= sweep <= 181.0, -1.0 <= worst_angle <= 181.0

  spec shown = as_shown(sweep, worst_angle, time_ratio)
  claim if shown.covers(job) { (sweep - job.sweep).abs() <= 1.050001 }
  claim if (sweep - job.sweep).abs() <= 1.049999 { shown.covers(job) }
  claim if shown.pushes_well() { worst_angle >= 39.9999999 }
  claim if worst_angle >= 40.0000001 { shown.pushes_well() }
  claim if shown.keeps_time(job) { is_timed_within(job, time_ratio, 0.005001) }
  claim if is_timed_within(job, time_ratio, 0.004999) { shown.keeps_time(job) }
}

// Each job can be done, and none is done at the start.
pub proof fn jobs_are_fair() {
  claim is_accepted(:tractor, Lengths(Job.tractor.start.ground, 40, 115, 82))
  claim is_accepted(:van, Lengths(Job.van.start.ground, 44, 129, 69))
  claim is_accepted(:car, Lengths(Job.car.start.ground, 41, 155, 58))
  claim every job: Job { not is_accepted(job, job.start) }
}

// Some accepted designs for each job, which are found when the page is built.
const designs: List<List<Lengths>> = Job.all.map(find_designs)

// Where coupler² + output² = ground² + input², the transmission angle strays equally far each side
// of 90 degrees. That leaves the most room for a wide sweep and makes the strokes even, so only
// those designs are tried. The tractor gets its quick return from a coupler that's longer.
fn find_designs(job: Job) -> List<Lengths> {
  extra = if job == :tractor { 22.0 } else { 0.0 }
  var found = List<Lengths>()
  ground = job.start.ground
  for input in min_length..ground {
    for output in input..ground {
      balanced = F64(ground * ground + input * input - output * output).sqrt()
      lengths = Lengths(ground, input, nearest_length(balanced + extra), output)
      if is_accepted(job, lengths) { found.push(lengths) }
    }
  }

  found
}

fn change(from: Lengths, to: Lengths, link: Link) -> Int { to.get(link) - from.get(link) }

fn distance(from: Lengths, to: Lengths) -> Int {
  moving_links.sum(link => change(from, to, link).abs())
}

// The one of those designs that takes the fewest millimeters of change to reach.
pub fn nearest_design(job: Job, lengths: Lengths) -> Lengths {
  claim is_accepted(job, result) and result.ground == job.start.ground
  claim designs[Int(job)].has(result)
  claim every design in designs[Int(job)] { distance(lengths, result) <= distance(lengths, design) }

  // The designs are constants, so the prover can judge each one.
  prove every each_job: Job {
    every design in designs[Int(each_job)] {
      is_accepted(each_job, design) and design.ground == each_job.start.ground
    }
  }

  designs[Int(job)].min_by(design => distance(lengths, design)) else panic("every job has a design")
}

pub data Hint { link: Link, is_too_short: Bool }

// Rules of thumb can lead round in circles, so a hint points toward a design that's known to work.
pub fn hint(job: Job, lengths: Lengths) -> Hint? {
  claim (result is none) == is_accepted(job, lengths)

  if is_accepted(job, lengths) { return none }
  design = nearest_design(job, lengths)
  link = try moving_links.max_by(each => change(lengths, design, each).abs())
  Hint { link, is_too_short: change(lengths, design, link) > 0 }
}

// The sliders always let a hint be followed, and each millimeter brings an accepted design nearer.
// So the hints can't go on forever, and they stop only at a design that's accepted.
pub proof fn hints_get_there(job: Job, lengths: Lengths, link: Link, is_too_short: Bool) {
  require lengths.ground == job.start.ground
  require hint(job, lengths) == Hint { link, is_too_short }

  spec length = lengths.get(link) + (if is_too_short { 1 } else { -1 })
  claim min_length <= length <= max_length
    and left_to_go(job, lengths.changed(link, length)) < left_to_go(job, lengths)

  spec design = nearest_design(job, lengths)
  prove if is_too_short {
    change(lengths, design, link) > 0
  } else {
    change(lengths, design, link) < 0
  }

  spec next = lengths.changed(link, length)
  prove distance(next, design) < distance(lengths, design) by { cases link }
  prove left_to_go(job, next) <= distance(next, design)
}

spec fn left_to_go(job: Job, lengths: Lengths) -> Int {
  distance(lengths, nearest_design(job, lengths))
}
