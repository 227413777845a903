// Why one pixel can rule out a whole tile.
part of clear_circle

// A circle that fits covers the pixels less than a tile above and to the left of its middle.
proof fn covers_its_tile(
  scope: Microscope,
  grain: u32,
  angle: Angle,
  center: Center,
  right: Int,
  down: Int,
) {
  spec tile = tile_width(scope.side)
  spec radius = clear_radius(scope.side)
  claim if -tile < right <= 0 and -tile < down <= 0 and fits(scope, grain, angle, center) {
    scope.grain_at(angle, (center.row + down) * scope.side + center.column + right) == grain
  }

  prove if -tile < right <= 0 and -tile < down <= 0 {
    right * right + down * down <= radius * radius
  }
}
