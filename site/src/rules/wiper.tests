import ./mechanism { Mechanism }
import ./strokes { with_shortest_input }
import ./swings { Swings }
import ./vector { Vector }

test "each job starts unsolved, and has several designs" {
  expect Job.all.all(job => not is_accepted(job, job.start))
  expect designs.all(found => found.size > 20)
}

// Looking every quarter of a degree misses the ends of the swing by well under a hundredth.
fn seen_sweep(lengths: Lengths) -> F64 {
  poses = List.filled_by(
    1440,
    step => Mechanism(lengths, F64(step) / 4.0).pose() else panic("the loop closes"),
  )
  Swings.over(poses).degrees(:output)
}

test "the sweep is what the output is seen to swing through" (lengths: Lengths) {
  crank = with_shortest_input(lengths)
  performance = measure(crank) else return
  expect performance.sweep.is_near(seen_sweep(crank), 0.06)
}

// By the law of cosines, this sweep is 129.8501 degrees.
test "so is a sweep that only just rounds up" {
  lengths = Lengths(26, 22, 27, 26)
  expect measure(lengths)?.sweep == 129.9 and seen_sweep(lengths).is_near(129.9, 0.06)
}

test "a change point is refused, though its input spins" {
  expect motion.fate(Lengths(120, 40, 80, 80), :input) == :spins
  expect measure(Lengths(120, 40, 80, 80)) is none
}

test "following the hints a millimeter at a time solves each job" (job: Job, anywhere: Lengths) {
  var lengths = anywhere.changed(:ground, job.start.ground)
  for _ in 0..600 {
    Hint { link, is_too_short } = hint(job, lengths) else break
    lengths = lengths.changed(link, lengths.get(link) + (if is_too_short { 1 } else { -1 }))
  }

  expect is_accepted(job, lengths)
}

test "the design that's shown is accepted, and fits the vehicle" (job: Job, anywhere: Lengths) {
  design = nearest_design(job, anywhere)
  expect is_accepted(job, design) and design.ground == job.start.ground
}

test "the brief's limits are met exactly at the figures that it gives" {
  good = Performance { sweep: 60.0, worst_angle: 45.0, time_ratio: 1.15 }
  sweeps = [58.9, 59.0, 61.0, 61.1].map(sweep => Performance { ..good, sweep })
  expect sweeps.map(performance => performance.covers(:tractor)) == [false, true, true, false]
  expect Performance { ..good, worst_angle: 40.0 }.pushes_well()
  expect not Performance { ..good, worst_angle: 39.9 }.pushes_well()
  for job in Job.all {
    met = [1.0, 1.02, 1.03, 1.12, 1.13, 1.17, 1.18].filter(
      time_ratio => Performance { ..good, time_ratio }.keeps_time(job)
    )
    expect met == if job == :tractor { [1.13, 1.17] } else { [1.0, 1.02] }
  }
}

// Where the elbow is, seen from the wiper's shaft, when it's this far from the motor.
fn elbow_at(ground: Int, output: Int, reach: Int) -> Vector {
  x = F64(reach * reach - output * output - ground * ground) / F64(2 * ground)
  Vector(x, (F64(output * output) - x * x).sqrt())
}

// The cosine of the elbow's angle, with the tip this far from the shaft.
fn elbow_cosine(coupler: Int, output: Int, gap: Int) -> F64 {
  F64(coupler * coupler + output * output - gap * gap) / F64(2 * coupler * output)
}

// The brief, worked out with none of the page's code. It gives the sweep if the rest is met.
fn plain_sweep(ground: Int, input: Int, coupler: Int, output: Int) -> F64? {
  cosine_of_40 = 0.766044443118978
  if input >= min(ground, min(coupler, output)) { return none }
  if elbow_cosine(coupler, output, ground - input) > cosine_of_40 { return none }
  if elbow_cosine(coupler, output, ground + input) < -cosine_of_40 { return none }
  chord = elbow_at(ground, output, coupler + input) - elbow_at(ground, output, coupler - input)
  2.0 * (chord.length() / F64(2 * output)).asin().to_degrees()
}

// The strokes are half a turn, give or take the angle at the motor between the elbow's two ends.
fn plain_time_ratio(ground: Int, input: Int, coupler: Int, output: Int) -> F64 {
  far = Vector(F64(ground), 0.0) + elbow_at(ground, output, coupler + input)
  near = Vector(F64(ground), 0.0) + elbow_at(ground, output, coupler - input)
  between = (far.degrees() - near.degrees()).abs()
  (180.0 + between) / (180.0 - between)
}

test "every design that the sliders allow is judged as the brief says, and none sweeps 100°" {
  set_time_limit(2m)
  (job, ground, wanted, least, most) = each(
    (Job.tractor, 120, 60.0, 1.125, 1.175),
    (Job.van, 140, 80.0, 0.0, 1.025),
    (Job.car, 160, 90.0, 0.0, 1.025),
  )
  for input in 10..=200 {
    for coupler in 10..=200 {
      for output in 10..=200 {
        sweep = plain_sweep(ground, input, coupler, output) else 0.0
        expect is_accepted(job, Lengths(ground, input, coupler, output))
          == ((sweep - wanted).abs() < 1.05
            and least <= plain_time_ratio(ground, input, coupler, output) < most)
        expect sweep < 98.95
      }
    }
  }
}
