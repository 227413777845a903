// Cuts a rock of one mineral, whose grains are about 60 cells wide.
fn slice_of(twins: Twins, seed: Int, thickness: Thickness = 30) -> (Rock, Slice) {
  mineral = Mineral {
    name: "any",
    proportion: 1,
    order: 1,
    birefringence: 0.02,
    twins,
    grain_mm: 2,
  }

  var rng = random.new(seed)
  rock = growth.grow(edit rng, [mineral], 120, 30.0)
  (rock, cut(edit rng, [mineral], rock, thickness))
}

// Counts the changes between host and twin along 16 cells each way from the crystal's center.
fn twin_changes(twins: Twins, turn: Int) -> Int {
  var rng = random.new(3)
  grown = crystal.sprout(edit rng, 0, :blocky, vec2(50.0, 50.0), 40.0)
  start = grown.center + unit_vector(grown.direction + 90).scale(0.5)
  step = unit_vector(grown.direction + turn)
  is_twin =
    List.filled_by(33, at => twin_part(twins, grown, 6.0, start + step.scale(F64(at - 16))) > 0.5)
  is_twin.chunks_by(each_one => each_one).size - 1
}

test "twins are two halves or many stripes, which run the length of the crystal" {
  expect twin_changes(:untwinned, 90) == 0
  expect twin_changes(:simple, 90) == 1
  expect twin_changes(:striped, 90) >= 4
  expect twin_changes(each(Twins.all), 0) == 0
}

test "a twin is lit when its host is dark" {
  (_, slice) = slice_of(each(:simple, :striped), each(0..5))
  for grain in slice.grains {
    expect light.brightness(grain.twin_direction - grain.host_direction) > light.full / 2
  }
}

test "a grain's retardation is at most its mineral's, and grows with the thickness" {
  seed = each(0..5)
  (_, thin) = slice_of(:untwinned, seed, 30)
  (_, thick) = slice_of(:untwinned, seed, 60)
  for index, grain in thin.grains {
    expect grain.retardation <= 600
    expect (thick.grains[index].retardation - 2 * grain.retardation).abs() <= 1
  }
}

test "each cell keeps its crystal, and a grain's core is inside it" {
  (rock, slice) = slice_of(:striped, each(0..5))
  expect slice.cells.map(cell => cell?.grain) == rock.owners
  for index, grain in slice.grains {
    (column, row) = (grain.core.x.floor().to_int_clamped(), grain.core.y.floor().to_int_clamped())
    expect rock.owners[row * rock.side + column] == u32(index)
  }
}

test "depths rise from the edge of a crystal to its middle" {
  rock = Rock {
    side: 5,
    crystals: [],
    owners: List.filled_by(25, cell => some(u32(Int(cell == 0)))),
  }

  expect edge_depths(rock)
    == [5, 5, 5, 5, 5, 5, 7, 10, 10, 5, 5, 10, 14, 10, 5, 5, 10, 10, 10, 5, 5, 5, 5, 5, 5]
}

test "light vibrates along a crystal's length, or leans to either side of it in twins" {
  twins = each(Twins.all)
  (rock, slice) = slice_of(twins, each(0..5))
  for index, grain in slice.grains {
    length = rock.crystals[index].direction
    lean = grain.host_direction - length
    expect grain.direction == length and grain.twin_direction == length - lean
    expect if twins is :untwinned { lean == 0 } else { 12 <= lean <= 33 }
  }
}

test "a slice shows the twins that its mineral has" {
  twins = each(Twins.all)
  (_, slice) = slice_of(twins, each(0..5))
  cells = slice.cells.filter_map(cell => cell)
  in_twin = cells.count(cell => cell.twin_part > 127)
  expect if twins is :untwinned { in_twin == 0 } else { cells.size < 4 * in_twin < 3 * cells.size }
}

test "boundaries are dark, and the rest of a grain is nearly clear" {
  (rock, slice) = slice_of(:untwinned, each(0..5))
  var inside = List<Int>()
  for index, depth in edge_depths(rock) {
    cell = slice.cells[index] else continue
    if depth == straight_step { expect cell.clarity < 32 }
    if depth >= 3 * straight_step { inside.push(cell.clarity) }
  }

  expect inside.sum() > 210 * inside.size
}

test "grains are cut at every tilt, as if their optic axes pointed anywhere" {
  mineral = Mineral { name: "any", proportion: 1, order: 1, birefringence: 0.02, grain_mm: 0.1 }
  var rng = random.new(1)
  rock = growth.grow(edit rng, [mineral], 160, 40.0)
  grains = cut(edit rng, [mineral], rock, 30).grains

  // Of a sphere, the part that's within 30° of a pole is 1 - cos 30°, and within 60° it's a half.
  for (most, part) in [(0.25, 0.134), (0.75, 0.5)] {
    expect (F64(grains.count(grain => grain.cut < most)) / F64(grains.size)).is_near(part, 0.04)
  }
}

test "in a rock of several minerals, each grain has its own mineral's twins" {
  untwinned = Mineral {
    name: "untwinned",
    proportion: 1,
    order: 1,
    birefringence: 0.02,
    grain_mm: 1,
  }

  listed = [
    untwinned,
    Mineral { ..untwinned, twins: :simple },
    Mineral { ..untwinned, twins: :striped },
  ]
  var rng = random.new(each(0..3))
  rock = growth.grow(edit rng, listed, 240, 60.0)
  slice = cut(edit rng, listed, rock, 30)

  // Stripes have many more cells where host and twin meet than two halves do.
  var meeting = [0; 3]
  for cell in slice.cells.filter_map(cell => cell) {
    if 0 < cell.twin_part < 255 { meeting[slice.grains[cell.grain].mineral] += 1 }
  }

  expect meeting[0] == 0 and 0 < 3 * meeting[1] < meeting[2]
  for grain in slice.grains {
    expect (grain.host_direction == grain.twin_direction) == (grain.mineral == 0)
  }
}
