import ./minerals { Mineral }
import ./samples { albite, garnet, mineral_of, olivine, questions_of, scope_of }

test "each mineral is asked about before any is repeated, however rare it is" {
  scope = scope_of([Mineral { ..garnet, proportion: 5 }, olivine, albite], each(1..=4))
  questions = questions_of(scope, 5)
  expect questions.size == 5
  expect questions[..3].map(question => mineral_of(scope, question)).sorted() == [0, 1, 2]
}

test "asking for too many gives each suitable grain once, and no small or dull one" {
  scope = scope_of([garnet, olivine, albite], each(1..=4))
  questions = questions_of(scope, 99)
  expect 15 <= questions.size < scope.slice.grains.size
  expect Set.of(questions.map(question => question.grain)).size == questions.size
  for question in questions {
    shown = List.filled_by(200 * 200, pixel => scope.grain_at(question.pause, pixel))
    expect shown.count(grain => grain == question.grain) >= 113  // A circle that's 12 wide.

    grain = scope.slice.grains[question.grain]
    expect grain.retardation >= [0, 630, 162][grain.mineral]
  }
}

test "a rock of specks has no questions" {
  expect questions_of(scope_of([Mineral { ..olivine, grain_mm: 0.05 }]), 5).is_empty()
}

test "the stage turns at least a quarter, and never pauses where the grain is dark" {
  step: Step = each(1, 2, 3, 5, 6, 9, 10, 15, 18, 30)
  from: Angle = each(0, 90 - step, 360 - step)
  for direction in -33..213 {
    pause = pause_after(from, direction, step)
    expect pause % step == 0 and 90 <= (pause - from).floor_mod(360) < 180
    expect light.brightness(direction + pause) >= light.full * 3 / 4
  }
}

// Returns the part of its color that the grain shows, on average over its pixels.
fn lit_part(scope: Microscope, question: Question) -> F64 {
  grain = scope.slice.grains[question.grain]
  host = F64(light.brightness(grain.host_direction + question.pause))
  twin = F64(light.brightness(grain.twin_direction + question.pause))
  var total = 0.0, count = 0.0
  for pixel in 0..scope.side * scope.side {
    cell = scope.cell_at(question.pause, pixel) else continue
    if cell.grain != question.grain { continue }
    total += host + (twin - host) * F64(cell.twin_part) / 255.0
    count += 1.0
  }

  total / count / F64(light.full)
}

test "a grain that's mostly twin isn't paused on where the twin is dark" {
  // Each of these rocks has a grain that shows under a quarter of its color when its host is lit.
  scope =
    scope_of([garnet, Mineral { ..olivine, twins: :simple, order: 4 }, albite], each(5, 11, 12, 13))
  for question in questions_of(scope, 99) { expect lit_part(scope, question) > 0.48 }
}

test "the minerals aren't asked about in an order that a student could guess" {
  scope = scope_of([garnet, olivine, albite])
  var orders = Set<List<Int>>()
  for seed in 0..40 {
    orders.add(questions_of(scope, 3, 30, seed).map(question => mineral_of(scope, question)))
  }

  expect orders.size == 6
}
