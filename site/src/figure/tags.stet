// Where the tags that give the links' lengths go, in the picture's units.
import ../rules/lengths { Link }
import ../rules/pose { Pose }
import ../rules/vector { Vector }
import ./camera { Camera }

// A tag keeps its size as the picture shrinks. These are the most room that handles.css lets it
// take, with its link's name and then without it, in a window of 320 pixels.
const sizes = [Vector(116.0, 30.0), Vector(86.0, 48.0)]

// The input's ring is on top of the tags, and reaches this far in that window.
const ring_radius = 48.0

// A tag that's in the way slides by hundredths of its link, up to this many.
const longest_slide = 40

// Each tag makes way for those before it, so the ground's stays still.
const right_of_way: List<Link> = [:ground, :input, :output, :coupler]

pub data Tag { key link: Link, at: Vector }

// The tags come back in order round the loop.
pub fn place(pose: Pose, view_from: Camera) -> List<Tag> {
  var tags = List<Tag>()
  for link in right_of_way {
    usual = beside(pose, link, view_from, 0.5, 1.0)
    if is_clear(usual, tags) {
      tags.push(Tag { link, at: usual })
      continue
    }

    ring = view_from.place(pose.tip)
    at = nearest_free(spots_along(pose, link, view_from), usual, tags, ring)
      else nearest_free(column_through(usual), usual, tags, ring)
      else usual
    tags.push(Tag { link, at })
  }

  tags.sorted_by(tag => Int(tag.link))
}

// A spot that's this share of the way along a link. Side 1 is usually outside the loop, and -1 is
// the other.
fn beside(pose: Pose, link: Link, view_from: Camera, share: F64, side: F64) -> Vector {
  (start, end) = pose.ends(link)
  away =
    pose.direction(link).perpendicular() * (if link is :input | :coupler { side } else { -side })
  view_from.place(start + (end - start) * share) + Vector(away.x * 48.0, away.y * -25.0)
}

fn spots_along(pose: Pose, link: Link, view_from: Camera) -> List<Vector> {
  var spots = List<Vector>()
  for side in [1.0, -1.0] {
    for slide in -longest_slide..=longest_slide {
      spots.push(beside(pose, link, view_from, 0.5 + F64(slide) / 100.0, side))
    }
  }

  spots.filter(is_in_picture)
}

// This is for a link with no room beside it. Three tags and the ring can't fill a whole column.
fn column_through(spot: Vector) -> List<Vector> {
  List.filled_by(99, row => Vector(spot.x, 24.0 + 4.0 * F64(row)))
}

fn nearest_free(spots: [Vector], usual: Vector, tags: [Tag], ring: Vector) -> Vector? {
  spots
    .filter(spot => is_clear(spot, tags) and (spot - ring).length() > ring_radius)
    .min_by(spot => (spot - usual).length())
}

fn is_clear(spot: Vector, tags: [Tag]) -> Bool {
  tags.all(tag => {
    sizes.all(size => (spot.x - tag.at.x).abs() >= size.x or (spot.y - tag.at.y).abs() >= size.y)
  })
}

fn is_in_picture(spot: Vector) -> Bool {
  sizes.all(size => {
    size.x / 2.0 <= spot.x <= camera.width - size.x / 2.0
      and size.y / 2.0 <= spot.y <= camera.height - size.y / 2.0
  })
}
