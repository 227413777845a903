// Finds the bands that a grain's twins divide it into, as they're seen in a picture.
import ./crystal
import ./growth
import ./microscope { Microscope }
import ./stage { Angle }

// A stretch of one set of layers, which runs the length of the grain. It's one band even if a
// neighbor cuts it in pieces.
pub data Band {
  is_twin: Bool,

  // Its pixels that aren't blurred or on a dark boundary. A thin band may have none, but it's still
  // seen as a line between the two beside it.
  plain_area: Int,
}

// One pixel of a grain. `across` is its position at right angles to the grain's length, in cells.
data Spot { across: F64, is_twin: Bool, is_plain: Bool }

// Returns the bands that are in view, from one side of the grain to the other.
pub fn of(scope: Microscope, grain: u32, angle: Angle) -> List<Band> {
  sideways = crystal.unit_vector(scope.slice.grains[grain].direction + 90)
  var spots = List<Spot>()
  for row in 0..scope.side {
    for column in 0..scope.side {
      index = stage.cell_under(scope.side, angle, column, row) else continue
      if scope.slice.cells[index] is some(cell) and cell.grain == grain {
        spots.push(Spot {
          across: growth.cell_center(scope.slice.side, index).dot(sideways),
          is_twin: cell.twin_part >= 128,
          is_plain: cell.clarity >= 128 and cell.twin_part is 0 | 255,
        })
      }
    }
  }

  spots.sort_by(spot => spot.across)
  spots
    .chunks_by(spot => spot.is_twin)
    .map(run => Band { is_twin: run[0].is_twin, plain_area: run.count(spot => spot.is_plain) })
}
