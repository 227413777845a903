// A grown rock, cut thin: how each grain treats light, and what's seen at each cell.
import math { pi }
import parallel
import random
import vectors { vec2 }
import ./crystal { Crystal, Point, between, ripple, unit_vector }
import ./growth { GridSide, Rock }
import ./light { Cut, Nanometers, Thickness, Tint }
import ./minerals { Mineral, Twins }

pub data Grain {
  mineral: Size,  // Its position in the table.
  cut: Cut,
  retardation: Nanometers,
  tint: Tint,
  direction: Int,  // Of its length, in degrees clockwise from the right.

  // The direction in which a ray vibrates, in degrees clockwise from the right. A twinned grain has
  // two sets of layers, which are mirror images. In any other, the two are equal.
  host_direction: Int,
  twin_direction: Int,

  core: Point,  // The point that's farthest from its edge.
}

pub data Cell {
  grain: u32,
  twin_part: u8,  // 0 in the host, 255 in its twin, and in between where they meet.
  clarity: u8,    // 255 where it's clear, and less at a boundary or a flaw.
}

pub type Slice {
  pub readonly minerals: List<Mineral>,
  pub readonly thickness: Thickness,
  pub readonly grains: List<Grain>,
  pub readonly side: GridSide,
  pub readonly cells: List<Cell?>,  // In rows, with none outside the round patch.
}
  claim every grain in @grains { grain.mineral < @minerals.size }

  // A grain's retardation comes from its own mineral and this slice's thickness, and its tint from
  // that retardation.
  claim every grain in @grains {
    grain.retardation
      == light.retardation(@minerals[grain.mineral].birefringence, @thickness, grain.cut)
  }
  claim every grain in @grains { grain.tint == light.tint(grain.retardation) }

  // A grain of a mineral that doesn't split light lets none through.
  claim every grain in @grains {
    if @minerals[grain.mineral].birefringence == 0.0 { grain.tint == light.no_light }
  }

pub fn cut(edit rng: random.Rng, minerals: [Mineral], rock: Rock, thickness: Thickness) -> Slice {
  claim identical(result.minerals, minerals) and result.thickness == thickness

  depths = edge_depths(rock)
  cores = deepest_cells(rock, depths)
  var grains = List<Grain>(), stripe_widths = List<F64>()
  for index, grown in rock.crystals {
    core = growth.cell_center(rock.side, cores[index])
    grains.push(orient(edit rng, minerals, grown, thickness, core))
    stripe_widths.push(max(grown.width * between(edit rng, 0.08, 0.2), least_stripe_width))
  }

  cells = parallel.filled_by(rock.owners.size, cell => {
    grain = try rock.owners[cell]
    grown = rock.crystals[grain]
    point = growth.cell_center(rock.side, cell)
    twins = minerals[grown.mineral].twins
    some(Cell {
      grain,
      twin_part: to_byte(twin_part(twins, grown, stripe_widths[grain], point)),
      clarity: to_byte(clarity(grown, point, depths[cell], rock.side)),
    })
  })

  Slice { minerals, thickness, grains, side: rock.side, cells }
}

// Returns each grain's direction of vibration in the set of layers that covers more of it. A grain
// that was hemmed in on one side can be nearly all twin.
pub fn Slice.main_directions(self) -> List<Int> {
  var twin_leads = List.filled(@grains.size, 0)
  for each_cell in @cells {
    if each_cell is some(cell) { twin_leads[cell.grain] += 2 * Int(cell.twin_part) - 255 }
  }

  List.filled_by(@grains.size, index => {
    grain = @grains[index]
    if twin_leads[index] > 0 { grain.twin_direction } else { grain.host_direction }
  })
}

// Gives a crystal a random tilt to the slice, and so its color.
fn orient(
  edit rng: random.Rng,
  minerals: [Mineral],
  grown: Crystal,
  thickness: Thickness,
  core: Point,
) -> Grain {
  mineral = minerals[grown.mineral]

  // If every direction of the optic axis is as likely, the cosine of its tilt is uniform.
  cut: Cut = 1.0 - rng.float().powi(2)
  retardation = light.retardation(mineral.birefringence, thickness, cut)
  lean = if mineral.twins is :untwinned { 0 } else { rng.between(12, 33) }
  Grain {
    mineral: grown.mineral,
    cut,
    retardation,
    tint: light.tint(retardation),
    direction: grown.direction,
    host_direction: grown.direction + lean,
    twin_direction: grown.direction - lean,
    core,
  }
}

// These are in cells. A pixel is two cells wide, so a sharper or finer pattern would shimmer.
const blur_width = 2.5
const least_stripe_width = 6.0

// Returns about how far the point is into the twin, as a part of the blur at the twin's edge. Twins
// meet along planes that run the length of the crystal.
fn twin_part(twins: Twins, grown: Crystal, stripe_width: F64, point: Point) -> F64 {
  across = (point - grown.center).dot(unit_vector(grown.direction + 90))
  depth = match twins {
    :untwinned => return 0.0
    :simple => across
    :striped => {
      stripes = across / stripe_width
      drift = 1.4 * ripple(vec2(0.6 * stripes, 0.0) + grown.center)

      // The bias widens one set of stripes and narrows the other, by turns.
      bias = 2.2 * ripple(vec2(0.0, 0.55 * stripes) + grown.center)
      ((pi * (stripes + drift)).sin() + bias) * stripe_width / pi
    }
  }

  0.5 + depth / blur_width
}

// Boundaries are dark lines, and the rest has hairline cracks and a faint mottle, so that a grain
// doesn't look like a flat cutout. The pattern is in step with the grid's side.
fn clarity(grown: Crystal, point: Point, depth: u16, side: GridSide) -> F64 {
  edge = min(F64(depth) / F64(3 * straight_step), 1.0).powi(2)
  at = (point - grown.center).scale(20.0 / F64(side)) + grown.center
  mottle = 0.88 + 0.16 * ripple(at.scale(1.5)) + 0.12 * ripple(at.scale(9.0))
  from_crack = (ripple(at) + 0.15 * ripple(at.scale(4.0))).abs()
  crack = min(
    0.62 + 30.0 * from_crack + max(2.0 * ripple(at.scale(0.8) + vec2(7.0, 3.0)) + 0.15, 0.0),
    1.0,
  )
  edge * mottle * crack
}

// A part beyond 0 or 1 counts as none or all.
fn to_byte(part: F64) -> u8 { u8((255.0 * part).round().to_int_clamped(0, 255)) }

// Depths count a step across a side as 5, and one across a corner as 7, which is nearly 5 × √2.
const straight_step = 5
const diagonal_step = 7

// Returns each cell's distance to the nearest that isn't in the same crystal. It sweeps down the
// grid and then back up, and each time looks at the neighbors that it has already passed.
fn edge_depths(rock: Rock) -> List<u16> {
  var depths = List.filled(rock.owners.size, u16.max_value())
  for cell in 0..depths.size { depths[cell] = depth_from_behind(rock, depths, cell, 1) }
  for cell in reverse 0..depths.size { depths[cell] = depth_from_behind(rock, depths, cell, -1) }
  depths
}

fn depth_from_behind(rock: Rock, depths: [u16], cell: Int, heading: Int) -> u16 {
  var least = Int(depths[cell])
  for (right, down) in [(-1, 0), (-1, -1), (0, -1), (1, -1)] {
    (column, row) = (cell % rock.side + right * heading, cell / rock.side + down * heading)
    behind = row * rock.side + column
    is_same =
      0 <= column < rock.side and 0 <= row < rock.side and rock.owners[behind] == rock.owners[cell]
    step = if right == 0 or down == 0 { straight_step } else { diagonal_step }
    least = min(least, step + if is_same { Int(depths[behind]) } else { 0 })
  }

  u16(least)
}

// Returns each crystal's deepest cell.
fn deepest_cells(rock: Rock, depths: [u16]) -> List<Int> {
  var cells = List.filled(rock.crystals.size, 0), greatest = List.filled(rock.crystals.size, u16(0))
  for cell, owner in rock.owners {
    if owner is some(index) and depths[cell] > greatest[index] {
      greatest[index] = depths[cell]
      cells[index] = cell
    }
  }

  cells
}
