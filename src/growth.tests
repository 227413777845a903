import ./minerals { Shape }

type Small = Int where 0 <= it <= 3
type SmallSide = Int where 1 <= it <= 40
data Recipe { proportion: u8, order: Small, shape: Shape, size: Small }

fn mineral_of(recipe: Recipe) -> Mineral {
  Mineral {
    name: "any",
    proportion: F64(recipe.proportion),
    order: recipe.order,
    birefringence: 0.01,
    shape: recipe.shape,
    grain_mm: [0.05, 0.3, 1.0, 4.0][recipe.size],
  }
}

fn grown(seed: Int, minerals: [Mineral], side: GridSide) -> Rock {
  var rng = random.new(seed)
  grow(edit rng, minerals, side, F64(side) / 4.0)
}

fn Rock.mineral_at(self, cell: Int) -> Int? { @crystals[try @owners[cell]].mineral }

// Counts the cells that can be reached from the crystal's center without leaving it.
fn Rock.connected_size(self, owner: u32) -> Int {
  center = @crystals[owner].center
  start = center.y.floor().to_int_clamped() * @side + center.x.floor().to_int_clamped()
  var found = Set.of([start]), waiting: List<Int> = [start]
  while waiting.pop() is some(cell) {
    for next in [cell - 1, cell + 1, cell - @side, cell + @side] {
      if 0 <= next < @owners.size and @owners[next] == owner and found.add(next) {
        waiting.push(next)
      }
    }
  }

  found.size
}

test "whole crystals fill the patch, and each mineral is within a cell of its share" (
  seed: u32,
  recipes: List<Recipe>,
  side: SmallSide,
) {
  whole = recipes.sum(recipe => Int(recipe.proportion))
  if whole == 0 { return }  // Such a table is refused.
  rock = grown(seed, recipes.map(mineral_of), side)

  var counts = List.filled(recipes.size, 0), sizes = List.filled(rock.crystals.size, 0)
  for cell, owner in rock.owners {
    radius = F64(side) / 2.0
    from_middle = cell_center(side, cell) - vec2(radius, radius)
    expect (owner is not none) == (from_middle.length_squared() <= radius * radius)
    if owner is some(index) {
      counts[rock.crystals[index].mineral] += 1
      sizes[index] += 1
    }
  }

  for index, recipe in recipes {
    expect (counts[index] * whole - counts.sum() * recipe.proportion).abs() <= whole
    if recipe.proportion == 0 { expect counts[index] == 0 }
  }

  for index, size in sizes { expect rock.connected_size(u32(index)) == size }
}

test "proportions that are far apart still add up" {
  expect apportion(1000, [1e-300, 1e9, 0.0, 1e9]) == [0, 500, 0, 500]
  expect apportion(100, [5e-324, 5e-324, 5e-324]) == [33, 34, 33]
}

test "an early mineral's crystals owe nothing to the later ones, wherever it's listed" (seed: u32) {
  early = Mineral { name: "early", proportion: 20, order: -1, birefringence: 0 }
  late = Mineral { name: "late", proportion: 80, order: 5, birefringence: 0 }
  one = grown(seed, [early, late], 41)
  other = grown(seed, [Mineral { ..late, shape: :lath, grain_mm: 0.1 }, early], 41)
  for cell in 0..41 * 41 {
    expect (one.mineral_at(cell) == 0) == (other.mineral_at(cell) == 1)
  }
}

test "minerals of the same order grow at the same time" {
  first = Mineral { name: "first", proportion: 50, order: 1, birefringence: 0, grain_mm: 1 }
  second = Mineral { ..first, name: "second" }
  together = grown(1, [first, second], 80)
  in_turn = grown(1, [first, Mineral { ..second, order: 2 }], 80)
  expect List.filled_by(80 * 80, cell => together.mineral_at(cell))
    != List.filled_by(80 * 80, cell => in_turn.mineral_at(cell))
}

test "halving the grain size makes about four times as many grains" {
  mineral = Mineral { name: "any", proportion: 1, order: 1, birefringence: 0 }
  expect 48 <= grown(1, [mineral], 200).crystals.size <= 54
  expect 195 <= grown(1, [Mineral { ..mineral, grain_mm: 0.25 }], 200).crystals.size <= 210
}

// Counts the cells that break the outline of the mineral's crystals. They're in another mineral,
// though one of its crystals would reach them sooner than it reached some cell of its own.
fn Rock.dents(self, mineral: Int) -> Int {
  var dents = 0
  for index, grown in @crystals {
    if grown.mineral != mineral { continue }
    times = List.filled_by(@owners.size, cell => grown.arrival(cell_center(@side, cell)))
    var last = 0.0
    for cell, owner in @owners {
      if owner == u32(index) { last = max(last, times[cell]) }
    }

    for cell, time in times {
      if time < last and @mineral_at(cell) is some(other) and other != mineral { dents += 1 }
    }
  }

  dents
}

test "the earlier mineral has its own outline, and the later one has the space that's left" {
  first = Mineral { name: "first", proportion: 15, order: 1, birefringence: 0, grain_mm: 1.5 }
  second = Mineral { name: "second", proportion: 85, order: 2, birefringence: 0 }
  seed = each(1..=8)
  expect grown(seed, [first, second], 100).dents(0) == 0
  expect grown(seed, [Mineral { ..first, order: 3 }, second], 100).dents(0) > 100
}

test "a crystal has the shape that the table gives its mineral" {
  shape = each(Shape.all)
  mineral = Mineral { name: "any", proportion: 1, order: 1, birefringence: 0, shape }
  crystals = grown(1, [mineral], 100).crystals
  var stretch = 0.0, lopsidedness = 0.0
  for one in crystals {
    [ahead, beside, behind] = [0, 90, 180].map(
      turn => one.arrival(one.center + crystal.unit_vector(one.direction + turn).scale(10.0))
    ) else panic("there are three")
    stretch += beside / ahead / F64(crystals.size)
    lopsidedness += (ahead / behind - 1.0).abs() / F64(crystals.size)
  }

  expect (stretch > 2.5) == (shape is :lath)
  expect (lopsidedness > 0.05) == (shape is :irregular)
}
