import ./clear_circle { clear_radius, fits_circle }
import ./minerals { Mineral }
import ./samples { albite, biotite, garnet, mineral_of, olivine, questions_of, scope_of }

test "each mineral is asked about before any is repeated, however rare it is" {
  scope = scope_of([Mineral { ..garnet, proportion: 5 }, olivine, albite], each(1..=4))
  questions = questions_of(scope, 5)
  expect questions.size == 5
  expect questions[..3].map(question => mineral_of(scope, question)).sorted() == [0, 1, 2]
}

test "asking for too many gives each suitable grain once, and no small or dull one" {
  scope = scope_of([garnet, olivine, albite], each(1..=4))
  questions = questions_of(scope, 99)
  expect 15 <= questions.size < scope.slice.grains.size
  expect Set.of(questions.map(question => question.grain)).size == questions.size
  for question in questions {
    shown = List.filled_by(200 * 200, pixel => scope.grain_at(question.pause, pixel))
    expect shown.count(grain => grain == question.grain) >= 113  // A circle that's 12 wide.

    grain = scope.slice.grains[question.grain]
    expect grain.retardation >= [0, 630, 162][grain.mineral]
  }
}

test "a rock of specks has no questions" {
  expect questions_of(scope_of([Mineral { ..olivine, grain_mm: 0.05 }]), 5).is_empty()
}

test "the stage turns at least a quarter, and never pauses where the grain is dark" {
  step: Step = each(1, 2, 3, 5, 6, 9, 10, 15, 18, 30)
  from: Angle = each(0, 90 - step, 360 - step)
  for direction in -33..213 {
    pause = pause_after(from, direction, step)
    expect pause % step == 0 and 90 <= (pause - from).floor_mod(360) < 180
    expect light.brightness(direction + pause) >= light.full * 3 / 4
  }
}

// Returns the part of its color that the grain shows, on average over its pixels.
fn lit_part(scope: Microscope, question: Question) -> F64 {
  grain = scope.slice.grains[question.grain]
  host = F64(light.brightness(grain.host_direction + question.pause))
  twin = F64(light.brightness(grain.twin_direction + question.pause))
  var total = 0.0, count = 0.0
  for pixel in 0..scope.side * scope.side {
    cell = scope.cell_at(question.pause, pixel) else continue
    if cell.grain != question.grain { continue }
    total += host + (twin - host) * F64(cell.twin_part) / 255.0
    count += 1.0
  }

  total / count / F64(light.full)
}

test "a grain that's mostly twin isn't paused on where the twin is dark" {
  // Each of these rocks has a grain that shows under a quarter of its color when its host is lit.
  scope =
    scope_of([garnet, Mineral { ..olivine, twins: :simple, order: 4 }, albite], each(5, 11, 12, 13))
  for question in questions_of(scope, 99) { expect lit_part(scope, question) > 0.48 }
}

test "the minerals aren't asked about in an order that a student could guess" {
  scope = scope_of([garnet, olivine, albite])
  var orders = Set<List<Int>>()
  for seed in 0..40 {
    orders.add(questions_of(scope, 3, 30, seed).map(question => mineral_of(scope, question)))
  }

  expect orders.size == 6
}

fn including(
  scope: Microscope,
  take questions: List<Question>,
  mineral: Size,
  step: Step = 5,
) -> List<Question> {
  include_mineral(edit questions, scope, step, mineral)
  questions
}

// The rule for --ask, done slowly: tries every grain of the mineral, and keeps the best so far.
fn best_grain(scope: Microscope, mineral: Size, from: Angle, step: Step) -> u32? {
  (shown, directions) = (scope.grains_at(0), scope.slice.main_directions())
  var best: u32? = none, best_area = 0, best_start = 0
  for index, grain in scope.slice.grains {
    if grain.mineral != mineral { continue }
    if grain.cut < 0.6 and scope.slice.minerals[mineral].birefringence > 0.0 { continue }
    pause = pause_after(from, directions[index], step)
    if not fits_circle(scope.grains_at(pause), scope.side, u32(index), clear_radius(scope.side)) {
      continue
    }

    if not twins.shows_its_twins(scope, u32(index), pause) { continue }

    area = shown.count(seen => seen == u32(index))
    start = shown.find(u32(index)) else panic("a grain that has room is in view")
    if area > best_area or (area == best_area and start < best_start) {
      (best, best_area, best_start) = (u32(index), area, start)
    }
  }

  best
}

fn four_minerals(seed: Int) -> Microscope {
  scope_of([garnet, Mineral { ..olivine, twins: :simple, order: 4 }, albite, biotite], seed)
}

test "a mineral that was left out gets the last question, and one that wasn't changes nothing" {
  scope = four_minerals(each(1..=8))
  (wanted, step) = each((1, 30), (2, 10), (3, 5))
  before = questions_of(scope, wanted, step)
  for mineral in 0..4 {
    after = including(scope, before, mineral, step)
    from = if wanted == 1 { 0 } else { before[wanted - 2].pause }
    best = best_grain(scope, mineral, from, step)
    if best is none or before.any(question => mineral_of(scope, question) == mineral) {
      expect after == before
    } else {
      expect after.size == wanted and after[..wanted - 1] == before[..wanted - 1]
      last = after[wanted - 1]
      expect last.grain == best
      expect last.pause % step == 0 and 90 <= (last.pause - from).floor_mod(360) < 180
    }
  }
}

test "a mineral whose grains are barely wide enough gets its largest that is, if it has one" (
  seed: u32,
) {
  set_time_limit(120s)
  for narrow in [
    Mineral { ..biotite, grain_mm: 0.45 },
    Mineral { ..biotite, shape: :blocky, grain_mm: 0.25 },
    Mineral { ..biotite, shape: :irregular, grain_mm: 0.25 },
    Mineral { ..biotite, twins: :striped, grain_mm: 0.5 },
  ] {
    scope = scope_of([Mineral { ..garnet, grain_mm: 1 }, narrow, albite], seed)
    step: Step = [3, 10, 30][seed % 3]
    before = questions_of(scope, 3, step).filter(question => mineral_of(scope, question) != 1)
    after = including(scope, before[..1], 1, step)
    expect after[0].grain == (best_grain(scope, 1, 0, step) else before[0].grain)
  }
}

fn area(scope: Microscope, grain: u32) -> Int { scope.grains_at(0).count(seen => seen == grain) }

// Returns the grain that takes over a quiz whose one question is about another mineral.
fn substitute(scope: Microscope, mineral: Size) -> u32 {
  before = questions_of(scope, 1)
  expect mineral_of(scope, before[0]) != mineral
  including(scope, before, mineral)[0].grain
}

test "a larger grain is passed over if it hides its twins, or is too thin to see clearly" {
  (seed, larger, next_largest) = each((9, u32(48), u32(44)), (27, u32(42), u32(57)))
  scope = four_minerals(seed)

  // The larger grain hides its twins in the first rock, and is thin in the second.
  expect scope.slice.grains[larger].mineral == 1 and scope.slice.grains[larger].cut >= 0.6
  expect fits_circle(scope.grains_at(0), 200, larger, 7) == (seed == 9)
  expect area(scope, larger) > area(scope, next_largest)
  expect substitute(scope, 1) == next_largest
}

test "a grain that has room only away from its core is taken for a mineral that was left out" {
  scope = four_minerals(25)
  expect substitute(scope, 1) == 48
  expect questions_of(scope, 99).all(question => question.grain != 48)
}

test "of two grains that tie, the one whose first pixel comes first is asked about" {
  (seed, first, second) = each((71, u32(40), u32(57)), (129, u32(38), u32(32)))
  scope = scope_of([Mineral { ..garnet, grain_mm: 0.3 }, olivine], seed)
  expect area(scope, first) == area(scope, second)
  shown = scope.grains_at(0)
  expect shown.find_where(seen => seen == first or seen == second) == shown.find(first)
  expect substitute(scope, 0) == first
}

test "a mineral that has only specks or needles, or no grains, leaves the quiz as it was" {
  unseen = each(
    Mineral { ..garnet, proportion: 1, grain_mm: 0.05 },
    Mineral { ..garnet, proportion: 1, shape: :lath, grain_mm: 0.3 },
    Mineral { ..garnet, proportion: 0 },
  )
  scope = scope_of([unseen, Mineral { ..olivine, proportion: 49 }])
  before = questions_of(scope, each(1, 3, 99))
  expect not before.is_empty() and including(scope, before, 0) == before
}

test "an empty quiz stays empty" {
  expect including(scope_of([Mineral { ..olivine, grain_mm: 0.05 }]), [], 0).is_empty()
}
