// Grows interlocking crystals in a round patch of melt, on a square grid of cells.
//
// The minerals crystallize in their order. Each crystal spreads into the free cells next to it, and
// a cell goes to the first that reaches it. A mineral stops when it has its share of the cells. So
// early crystals have their own outlines, and late ones have those of the gaps that were left.
import random
import vectors { vec2 }
import ./crystal { Crystal, Point }
import ./minerals { Mineral }

// The grid's width and height, in cells.
pub type GridSide = Int where 1 <= it <= 8000

pub data Rock {
  side: GridSide,
  crystals: List<Crystal>,

  // The crystal that has each cell, in rows. It's none just for those outside the round patch.
  owners: List<u32?>,
}

pub fn grow(edit rng: random.Rng, minerals: [Mineral], side: GridSide, cells_per_mm: F64) -> Rock {
  require minerals.any(mineral => mineral.proportion > 0.0)

  var melt = Melt.new(edit rng, minerals, side)
  by_order = List.filled_by(minerals.size, index => index).sorted_by(index => minerals[index].order)
  for together in by_order.chunks_by(index => minerals[index].order) {
    // Crystals that are walled in can't use up their share, so then new ones start elsewhere.
    while together.any(index => melt.cells_due[index] > 0) {
      for index in together { melt.seed(edit rng, index, minerals[index], cells_per_mm) }
      melt.spread()
    }
  }

  take melt.rock
}

pub fn cell_center(side: GridSide, cell: Int) -> Point {
  vec2(F64(cell % side) + 0.5, F64(cell / side) + 0.5)
}

fn is_in_patch(side: GridSide, column: Int, row: Int) -> Bool {
  (x, y) = (2 * column + 1 - side, 2 * row + 1 - side)
  x * x + y * y <= side * side
}

// Divides the cells in proportion. It rounds the running total, so that the parts add up.
fn apportion(cell_count: Size, proportions: [F64]) -> List<Int> {
  var whole = 0.0
  for proportion in proportions { whole += proportion }

  var parts = List<Int>(), running = 0.0, given = 0
  for proportion in proportions {
    running += proportion
    due = (running / whole * F64(cell_count)).round().to_int()
      else panic("some proportion is above 0")
    parts.push(due - given)
    given = due
  }

  parts
}

// A crystal's edge will reach a cell at this time, unless another has got there.
data Arrival { time: F64, cell: u32, crystal: u32 }

fn is_sooner(a: Arrival, b: Arrival) -> Bool { a.time < b.time }

type Melt {
  rock: Rock,
  cells_due: List<Int>,  // For each mineral. They add up to the number of free cells.
  sites: List<u32>,      // Where crystals may start, in a random order. It has every free cell.
  arrivals: Heap<Arrival> = Heap(),

  // The latest crystal to head for each cell, which saves queueing most arrivals twice.
  heading: List<u32?>,
}

fn Melt.new(edit rng: random.Rng, minerals: [Mineral], side: GridSide) -> Melt {
  var sites = List<u32>()
  for cell in 0..side * side {
    if is_in_patch(side, cell % side, cell / side) { sites.push(u32(cell)) }
  }

  rng.shuffle(edit sites)
  Melt {
    rock: Rock { side, crystals: [], owners: List.filled(side * side, none) },
    cells_due: apportion(sites.size, minerals.map(mineral => F64(mineral.proportion))),
    sites,
    heading: List.filled(side * side, none),
  }
}

// Starts as many crystals as would use up the mineral's share at their typical size.
fn Melt.seed(edit self, edit rng: random.Rng, index: Size, mineral: Mineral, cells_per_mm: F64) {
  size = mineral.grain_mm * cells_per_mm
  area = (size * size).ceil().to_int() else panic("a grain's size is finite")
  for _ in 0..@cells_due[index].ceil_div(area) {
    cell = @free_site()
    center = cell_center(@rock.side, cell)
    @rock.crystals.push(crystal.sprout(edit rng, index, mineral.shape, center, size))
    @occupy(cell, u32(@rock.crystals.size - 1))
  }
}

fn Melt.free_site(edit self) -> u32 {
  loop {
    cell = @sites.pop() else panic("there's a free cell for each one that's due")
    if @rock.owners[cell] is none { return cell }
  }
}

// Grows the crystals until each is walled in, or its mineral has its share.
fn Melt.spread(edit self) {
  while @arrivals.pop(is_sooner) is some(next) {
    mineral = @rock.crystals[next.crystal].mineral
    if @rock.owners[next.cell] is none and @cells_due[mineral] > 0 {
      @occupy(next.cell, next.crystal)
    }
  }
}

fn Melt.occupy(edit self, cell: u32, owner: u32) {
  @rock.owners[cell] = owner
  @cells_due[@rock.crystals[owner].mineral] -= 1

  side = @rock.side
  for (right, down) in [(-1, 0), (1, 0), (0, -1), (0, 1)] {
    (column, row) = (Int(cell) % side + right, Int(cell) / side + down)
    if not is_in_patch(side, column, row) { continue }
    next = row * side + column
    if @rock.owners[next] is not none or @heading[next] == owner { continue }
    @heading[next] = owner
    time = @rock.crystals[owner].arrival(cell_center(side, next))
    @arrivals.push(Arrival { time, cell: u32(next), crystal: owner }, is_sooner)
  }
}
