// The whole of a linkage's motion, if its momentum carries it through every stop.
import math
import ./lengths { Lengths }
import ./mechanism { Mechanism }
import ./pose { Assembly, Half, Pose }
import ./travel { Stop, diagonal_at, inner_limit, outer_limit }

const steps_per_leg = 180

// The part of the motion between the input's two limits, on one side of the ground line.
pub data Leg { half: Half, assembly: Assembly }

fn Leg.after(self, stop: Stop?) -> Leg {
  Leg {
    half: if stop == :dead_point { @half } else { @half.other() },
    assembly: if stop is none { @assembly } else { @assembly.other() },
  }
}

// Names one circuit. It stays the same as the mechanism goes round, so a view can keep its poses.
pub data Circuit { lengths: Lengths, half: Half, assembly: Assembly }

pub fn Circuit.new(mechanism: Mechanism) -> Circuit {
  lengths = mechanism.lengths
  (inner, outer) = (inner_limit(lengths).stop, outer_limit(lengths).stop)
  here = Leg { half: mechanism.half, assembly: mechanism.assembly }
  legs = [here, here.after(inner), here.after(outer), here.after(inner).after(outer)]
  first = legs.min_by(leg => (Int(leg.half), Int(leg.assembly))) else here
  Circuit { lengths, half: first.half, assembly: first.assembly }
}

// Where the other assembly goes, as this one goes round.
pub fn Circuit.twin(self) -> Circuit { Circuit { ..self, assembly: @assembly.other() } }

// The poses in order, ending where they began. There are none if the loop doesn't close.
pub fn Circuit.poses(self) -> List<Pose> {
  Circuit { lengths, half, assembly } = self
  if lengths.slack() < 0 { return [] }
  first = Leg { half, assembly }
  var poses = List<Pose>(), leg = first
  loop {
    poses.append(outward_poses(lengths, leg))
    leg = leg.after(outer_limit(lengths).stop)
    poses.append(outward_poses(lengths, leg).reversed())
    leg = leg.after(inner_limit(lengths).stop)
    if leg == first { return poses }
  }
}

// The elbow moves fastest near a limit, so the steps are closest there.
pub fn outward_poses(lengths: Lengths, leg: Leg) -> List<Pose> {
  (low, high) = (inner_limit(lengths).degrees, outer_limit(lengths).degrees)
  List.filled_by(steps_per_leg + 1, step => {
    share = (1.0 - (math.pi * F64(step) / F64(steps_per_leg)).cos()) / 2.0
    Pose(lengths, diagonal_at(lengths, low + share * (high - low)), leg.half, leg.assembly)
  })
}
