// A grain is large enough to see clearly if it has room for a certain circle, the clear circle. A
// limit on area alone would let in long slivers.
part proofs/clear_circle

import ./microscope { Microscope }
import ./stage { Angle, PictureSide }

// The pixel at a circle's middle.
pub data Center { column: Int, row: Int }

// In pixels.
pub fn clear_radius(side: PictureSide) -> Int {
  claim 2 * result >= 12 and 2 * result * 30 >= side

  max(side.ceil_div(60), 6)
}

// Every pixel of the circle is in the picture, and shows the grain at this angle.
pub spec fn fits(scope: Microscope, grain: u32, angle: Angle, center: Center) -> Bool {
  radius = clear_radius(scope.side)
  radius <= center.column < scope.side - radius
    and radius <= center.row < scope.side - radius
    and every down in -radius..=radius {
      every right in -radius..=radius {
        if right * right + down * down <= radius * radius {
          scope.grain_at(angle, (center.row + down) * scope.side + center.column + right) == grain
        }
      }
    }
}

// The circle doesn't fit in the grain when its middle is at this column and row.
spec fn is_cramped(scope: Microscope, grain: u32, angle: Angle, column: Size, row: Size) -> Bool {
  not fits(scope, grain, angle, Center { column, row })
}

// Where the circle is tried. Trying only the core can miss a grain that's barely wide enough, but
// the quiz's own choices keep to it, so that keys that were already printed stay right.
pub type Search = at_core | anywhere

pub fn find_room(scope: Microscope, grain: u32, angle: Angle, search: Search) -> Center? {
  claim if result is some(center) { fits(scope, grain, angle, center) }

  match search {
    :at_core => room_at_core(scope, grain, angle)
    :anywhere => room_anywhere(scope, grain, angle)
  }
}

fn room_at_core(scope: Microscope, grain: u32, angle: Angle) -> Center? {
  (column, row) = stage.pixel_over(scope.side, angle, scope.slice.grains[grain].core)
  center = Center { column, row }
  if has_room(scope, grain, angle, center) { center } else { none }
}

// A rock may have thousands of grains to try, so this goes by square tiles, most of which are ruled
// out by one pixel.
fn room_anywhere(scope: Microscope, grain: u32, angle: Angle) -> Center? {
  claim match result {
    some(center) => fits(scope, grain, angle, center)
    none => every x: Size, y: Size { is_cramped(scope, grain, angle, x, y) }
  }

  tile = tile_width(scope.side)
  for top in 0..scope.side by tile {
    invariant every x: Size, y: Size {
      if y < top { is_cramped(scope, grain, angle, x, y) }
    }

    for left in 0..scope.side by tile {
      invariant every x in 0..left {
        every y in top..top + tile { is_cramped(scope, grain, angle, x, y) }
      }

      if room_in_tile(scope, grain, angle, left, top) is some(center) { return center }
    }
  }

  none
}

// A tile is so small that a clear circle whose middle is anywhere in it covers all of it.
fn tile_width(side: PictureSide) -> Int { clear_radius(side) * 2 / 3 }

fn room_in_tile(scope: Microscope, grain: u32, angle: Angle, left: Size, top: Size) -> Center? {
  require left < scope.side, top < scope.side

  spec width = tile_width(scope.side)
  claim match result {
    some(center) => fits(scope, grain, angle, center)
    none => every x in left..left + width {
      every y in top..top + width { is_cramped(scope, grain, angle, x, y) }
    }
  }

  tile = tile_width(scope.side)
  if scope.grain_at(angle, top * scope.side + left) != grain {
    prove every x in left..left + tile {
      every y in top..top + tile { is_cramped(scope, grain, angle, x, y) }
    } by {
      covers_its_tile(scope, grain, angle, Center { column: x, row: y }, left - x, top - y)
    }

    return none
  }

  for row in top..top + tile {
    invariant every x in left..left + tile {
      every y in top..row { is_cramped(scope, grain, angle, x, y) }
    }

    for column in left..left + tile {
      invariant every x in left..column { is_cramped(scope, grain, angle, x, row) }

      center = Center { column, row }
      if has_room(scope, grain, angle, center) { return center }
    }
  }

  none
}

fn has_room(scope: Microscope, grain: u32, angle: Angle, center: Center) -> Bool {
  claim result == fits(scope, grain, angle, center)

  radius = clear_radius(scope.side)
  if not (radius <= center.column < scope.side - radius) { return false }
  if not (radius <= center.row < scope.side - radius) { return false }
  for down in -radius..radius + 1 {
    for right in -radius..radius + 1 {
      if right * right + down * down > radius * radius { continue }
      pixel = (center.row + down) * scope.side + center.column + right
      if scope.grain_at(angle, pixel) != grain { return false }
    }
  }

  true
}
