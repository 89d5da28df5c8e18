// The raindrops on a windshield. A blade wipes them off, and they come back as it moves on.
import random
import ../rules/vector { Vector, turn_between }

// A drop's position is measured from the wiper's shaft, with y up. It shows once it's wet enough.
pub data Drop { at: Vector, full_size: F64, delay: F64, wetness: F64 }

pub fn Drop.size(self) -> F64 { @full_size * (@wetness - @delay).clamp(0.0, 1.0) }

pub const blade_start = 70.0
pub const blade_end = 250.0

const soaked = 12.0

pub fn scatter(count: Int) -> List<Drop> {
  var chance = random.new(1883)
  var drops = List<Drop>()
  for _ in 0..count {
    at = Vector(chance.float() * 420.0 - 210.0, 15.0 + chance.float() * 270.0)
    drops.push(Drop {
      at,
      full_size: 1.6 + 2.6 * chance.float(),
      delay: 11.0 * chance.float(),
      wetness: soaked,
    })
  }

  drops
}

// Moves the blade from one angle to another, by the shorter way.
pub fn wipe(edit drops: List<Drop>, from: F64, to: F64) {
  turn = turn_between(from, to)
  for edit drop in drops {
    offset = turn_between(from, drop.at.degrees())
    is_hit =
      min(turn, 0.0) <= offset <= max(turn, 0.0) and blade_start <= drop.at.length() <= blade_end
    drop.wetness = if is_hit { 0.0 } else { min(drop.wetness + turn.abs() / 12.0, soaked) }
  }
}

test "the blade takes just the drops that it passes over" {
  var drops = [Vector(0.0, 200.0), Vector(0.0, 260.0), Vector(100.0, 100.0)].map(at => Drop {
    at,
    full_size: 3.0,
    delay: 2.0,
    wetness: soaked,
  })

  wipe(edit drops, 100.0, 80.0)
  expect drops.map(drop => drop.size()) == [0.0, 3.0, 3.0]
}
