import ./circuit { Circuit }
import ./mechanism { Mechanism }
import ./swings { Swings }

test "each job starts unsolved, and has several designs" {
  expect Job.all.all(job => not is_accepted(job, job.start))
  expect designs.all(found => found.size > 20)
}

test "the sweep is what the output is seen to swing through" (lengths: Lengths) {
  // Making the input the shortest link gives far more crank-rockers to try.
  crank = lengths.changed(lengths.ranked()[0], lengths.input).changed(:input, lengths.shortest())
  performance = measure(crank) else return
  seen = Swings.over(Circuit(Mechanism(crank, 90.0)).poses()).degrees(:output)
  expect performance.sweep.is_near(seen, 0.06)
}

test "a change point is refused, though its input spins" {
  expect motion.fate(Lengths(120, 40, 80, 80), :input) == :spins
  expect measure(Lengths(120, 40, 80, 80)) is none
}

test "following the hints a millimeter at a time solves each job" (job: Job, anywhere: Lengths) {
  var lengths = anywhere.changed(:ground, job.start.ground)
  for _ in 0..600 {
    Hint { link, is_too_short } = hint(job, lengths) else break
    lengths = lengths.changed(link, lengths.get(link) + (if is_too_short { 1 } else { -1 }))
  }

  expect is_accepted(job, lengths)
}

test "the brief's limits are met exactly at the figures that it gives" {
  sweeps = [58.9, 59.0, 61.0, 61.1].map(sweep => Performance { sweep, worst_angle: 45.0 })
  expect sweeps.map(performance => performance.covers(:tractor)) == [false, true, true, false]
  expect Performance { sweep: 60.0, worst_angle: 40.0 }.pushes_well()
  expect not Performance { sweep: 60.0, worst_angle: 39.9 }.pushes_well()
}
