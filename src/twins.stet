// Judges whether a student could see a grain's kind of twins.
import ./clear_circle { clear_radius }
import ./crystal
import ./growth
import ./microscope { Microscope }
import ./stage { Angle }

// A grain that was hemmed in can be nearly all host or all twin, and then it looks like a mineral
// that has no twins. So the sharp pixels of each set of layers have to cover about a third of the
// clear circle's area. So do those of a striped grain that are outside its two largest bands, or it
// would look like two halves.
pub fn are_hidden(scope: Microscope, index: u32, angle: Angle) -> Bool {
  grain = scope.slice.grains[index]
  twins = scope.slice.minerals[grain.mineral].twins
  if twins is :untwinned or grain.retardation == 0 { return false }

  bands = bands_of(scope, index, angle)
  areas = bands.map(band => band.sharp_area).sorted()
  twin = bands.filter(band => band.is_twin).sum(band => band.sharp_area)
  host = areas.sum() - twin
  beyond_two_bands = areas.sum() - areas.last_items(2).sum()

  least_area = clear_radius(scope.side).pow(2)
  min(host, twin) < least_area or (twins is :striped and beyond_two_bands < least_area)
}

// A stretch of one set of layers, which runs the length of the grain. It's one band even if a
// neighbor cuts it in pieces.
data Band {
  is_twin: Bool,

  // Its sharp pixels, which aren't blurred or on a dark boundary. A thin band may have none, but
  // it's still seen as a line between the two beside it.
  sharp_area: Int,
}

// One pixel of a grain. `across` is its position at right angles to the grain's length, in cells.
data Spot { across: F64, is_twin: Bool, is_sharp: Bool }

// From this `twin_part` up, the twin makes up more than half of a pixel.
const mostly_twin = 128

// A pixel with less `clarity` than this is on a dark boundary.
const least_clarity = 128

// Returns the bands that are in view, from one side of the grain to the other.
fn bands_of(scope: Microscope, grain: u32, angle: Angle) -> List<Band> {
  sideways = crystal.unit_vector(scope.slice.grains[grain].direction + 90)
  var spots = List<Spot>()
  for row in 0..scope.side {
    for column in 0..scope.side {
      index = stage.cell_under(scope.side, angle, column, row) else continue
      if scope.slice.cells[index] is some(cell) and cell.grain == grain {
        spots.push(Spot {
          across: growth.cell_center(scope.slice.side, index).dot(sideways),
          is_twin: cell.twin_part >= mostly_twin,
          is_sharp: cell.clarity >= least_clarity and cell.twin_part is 0 | 255,
        })
      }
    }
  }

  spots.sort_by(spot => spot.across)
  spots
    .chunks_by(spot => spot.is_twin)
    .map(run => Band { is_twin: run[0].is_twin, sharp_area: run.count(spot => spot.is_sharp) })
}
