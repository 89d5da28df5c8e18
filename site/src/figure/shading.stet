// Shades the angles that the input can reach, by how well force passes there.
import ../rules/force
import ../rules/lengths { Lengths }
import ../rules/vector { Vector, arc }
import ./camera { Camera }

pub view Shading(lengths: Lengths, view_from: Camera) {
  radius = F64(lengths.input) + 22.0 / view_from.zoom

  for i, band in force.bands(lengths) key i {
    edge = arc(Vector {}, radius, band.from, band.to)
    <path class="band {band.passage.name}" d="{view_from.path([Vector {}] + edge)}Z"/>
  }
}
