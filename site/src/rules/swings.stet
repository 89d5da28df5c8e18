// Measures how far each link has swung, by watching one pose after another.
import ./lengths { Link }
import ./pose { Pose }
import ./vector { turn_between }

// These angles keep counting past a full turn.
data Swing { now: F64, least: F64, most: F64 }

pub type Swings { by_link: Map<Link, Swing> = Map() }

pub fn Swings.new() -> Swings { Swings {} }

pub fn Swings.over(poses: [Pose]) -> Swings {
  var swings = Swings()
  for pose in poses { swings.watch(pose) }
  swings
}

// No link may have made half a turn since the last pose, or it's taken to have gone the other way.
pub fn Swings.watch(edit self, pose: Pose) {
  for link in Link.all {
    degrees = pose.direction(link).degrees()
    edit swing = @by_link.get_or_insert(link, Swing { now: degrees, least: degrees, most: degrees })
    swing.now += turn_between(swing.now, degrees)
    swing.least = min(swing.least, swing.now)
    swing.most = max(swing.most, swing.now)
  }
}

// The angle between the furthest that the link has been each way, up to a full turn.
pub fn Swings.degrees(self, link: Link) -> F64 {
  swing = @by_link.get(link) else return 0.0
  min(swing.most - swing.least, 360.0)
}

// The angle that's halfway through the link's swing.
pub fn Swings.middle(self, link: Link) -> F64 {
  swing = @by_link.get(link) else return 0.0
  (swing.least + swing.most) / 2.0
}

pub fn Swings.has_spun(self, link: Link) -> Bool { @degrees(link) > 359.999 }
