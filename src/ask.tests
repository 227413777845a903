import ./clear_circle { clear_radius, fits_circle }
import ./minerals { Mineral }
import ./samples { albite, biotite, garnet, mineral_of, olivine, questions_of, scope_of }
import ./stage { Angle }
import ./twins { shows_its_twins }

fn four_minerals(seed: Int) -> Microscope {
  scope_of([garnet, Mineral { ..olivine, twins: :simple, order: 4 }, albite, biotite], seed)
}

fn including(
  scope: Microscope,
  take questions: List<Question>,
  mineral: Size,
  step: Step = 5,
) -> List<Question> {
  include_mineral(edit questions, scope, step, mineral)
  questions
}

// Returns the grain that takes over a quiz whose one question is about another mineral.
fn substitute(scope: Microscope, mineral: Size) -> u32 {
  before = questions_of(scope, 1)
  expect mineral_of(scope, before[0]) != mineral
  including(scope, before, mineral)[0].grain
}

fn area(scope: Microscope, grain: u32) -> Int { scope.grains_at(0).count(seen => seen == grain) }

// The rule for --ask, done slowly: tries every grain of the mineral, and keeps the best so far.
fn best_grain(scope: Microscope, mineral: Size, from: Angle, step: Step) -> u32? {
  (shown, directions) = (scope.grains_at(0), scope.slice.main_directions())
  var best: u32? = none, best_area = 0, best_start = 0
  for index, grain in scope.slice.grains {
    if grain.mineral != mineral { continue }
    if grain.cut < 0.6 and scope.slice.minerals[mineral].birefringence > 0.0 { continue }
    pause = quiz.pause_after(from, directions[index], step)
    if not fits_circle(scope.grains_at(pause), scope.side, u32(index), clear_radius(scope.side)) {
      continue
    }

    if not shows_its_twins(scope, u32(index), pause) { continue }

    area = shown.count(seen => seen == u32(index))
    start = shown.find(u32(index)) else panic("a grain that has room is in view")
    if area > best_area or (area == best_area and start < best_start) {
      (best, best_area, best_start) = (u32(index), area, start)
    }
  }

  best
}

test "a mineral that was left out gets the last question, and one that wasn't changes nothing" {
  scope = four_minerals(each(1..=8))
  (wanted, step) = each((1, 30), (2, 10), (3, 5))
  before = questions_of(scope, wanted, step)
  for mineral in 0..4 {
    after = including(scope, before, mineral, step)
    from = if wanted == 1 { 0 } else { before[wanted - 2].pause }
    best = best_grain(scope, mineral, from, step)
    if best is none or before.any(question => mineral_of(scope, question) == mineral) {
      expect after == before
    } else {
      expect after.size == wanted and after[..wanted - 1] == before[..wanted - 1]
      last = after[wanted - 1]
      expect last.grain == best
      expect last.pause % step == 0 and 90 <= (last.pause - from).floor_mod(360) < 180
    }
  }
}

test "a mineral whose grains are barely wide enough gets its largest that is, if it has one" (
  seed: u32,
) {
  set_time_limit(120s)
  for narrow in [
    Mineral { ..biotite, grain_mm: 0.45 },
    Mineral { ..biotite, shape: :blocky, grain_mm: 0.25 },
    Mineral { ..biotite, shape: :irregular, grain_mm: 0.25 },
    Mineral { ..biotite, twins: :striped, grain_mm: 0.5 },
  ] {
    scope = scope_of([Mineral { ..garnet, grain_mm: 1 }, narrow, albite], seed)
    step: Step = [3, 10, 30][seed % 3]
    before = questions_of(scope, 3, step).filter(question => mineral_of(scope, question) != 1)
    after = including(scope, before[..1], 1, step)
    expect after[0].grain == (best_grain(scope, 1, 0, step) else before[0].grain)
  }
}

test "a larger grain is passed over if it hides its twins, or is too thin to see clearly" {
  (seed, larger, next_largest) = each((9, u32(48), u32(44)), (27, u32(42), u32(57)))
  scope = four_minerals(seed)

  // The larger grain hides its twins in the first rock, and is thin in the second.
  expect scope.slice.grains[larger].mineral == 1 and scope.slice.grains[larger].cut >= 0.6
  expect fits_circle(scope.grains_at(0), 200, larger, 7) == (seed == 9)
  expect area(scope, larger) > area(scope, next_largest)
  expect substitute(scope, 1) == next_largest
}

test "a grain that has room only away from its core is taken for a mineral that was left out" {
  scope = four_minerals(25)
  expect substitute(scope, 1) == 48
  expect questions_of(scope, 99).all(question => question.grain != 48)
}

test "of two grains that tie, the one whose first pixel comes first is asked about" {
  (seed, first, second) = each((71, u32(40), u32(57)), (129, u32(38), u32(32)))
  scope = scope_of([Mineral { ..garnet, grain_mm: 0.3 }, olivine], seed)
  expect area(scope, first) == area(scope, second)
  shown = scope.grains_at(0)
  expect shown.find_where(seen => seen == first or seen == second) == shown.find(first)
  expect substitute(scope, 0) == first
}

test "a mineral that has only specks or needles, or no grains, leaves the quiz as it was" {
  unseen = each(
    Mineral { ..garnet, proportion: 1, grain_mm: 0.05 },
    Mineral { ..garnet, proportion: 1, shape: :lath, grain_mm: 0.3 },
    Mineral { ..garnet, proportion: 0 },
  )
  scope = scope_of([unseen, Mineral { ..olivine, proportion: 49 }])
  before = questions_of(scope, each(1, 3, 99))
  expect not before.is_empty() and including(scope, before, 0) == before
}

test "an empty quiz stays empty" {
  expect including(scope_of([Mineral { ..olivine, grain_mm: 0.05 }]), [], 0).is_empty()
}
