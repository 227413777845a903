import random
import ./minerals { Mineral, Shape }
import ./samples { albite, biotite, granite_table, mineral_of, olivine, questions_of, scope_of }
import ./quiz

// The rule for twins, done slowly. Two pixels of one set of layers are in the same band unless a
// pixel of the other set lies between them, measuring across the grain's length.
pub fn shows_its_twins(scope: Microscope, index: u32, pause: Angle) -> Bool {
  grain = scope.slice.grains[index]
  twins = scope.slice.minerals[grain.mineral].twins
  if twins is :untwinned or grain.retardation == 0 { return true }

  length = F64(grain.direction).to_radians()
  var seen = [List<F64>(), List<F64>()], sharp = [List<F64>(), List<F64>()]
  for pixel in 0..scope.side * scope.side {
    at = stage.cell_under(scope.side, pause, pixel % scope.side, pixel / scope.side) else continue
    cell = scope.slice.cells[at] else panic("there's no gap in view")
    if cell.grain != index { continue }
    across = F64(at / scope.slice.side) * length.cos() - F64(at % scope.slice.side) * length.sin()
    set = Int(cell.twin_part) / 128
    seen[set].push(across)
    if cell.clarity >= 128 and cell.twin_part is 0 | 255 { sharp[set].push(across) }
  }

  var areas = Map<(Int, Int), Int>()
  for set in 0..2 {
    others = seen[1 - set].sorted_by(across => across)
    for across in sharp[set] {
      areas.increment((set, others.partition_point(other => other < across)))
    }
  }

  enough = max(scope.side.ceil_div(60), 6).pow(2)
  sharp[0].size >= enough
    and sharp[1].size >= enough
    and (twins is :simple or areas.values().sorted().reversed()[2..].sum() >= enough)
}

test "a twinned grain is passed over exactly when a student couldn't see its kind of twins" (
  seed: u32,
  shape: Shape,
) {
  set_time_limit(120s)

  // Coarse grains that are hemmed in have few bands, and fine ones have bands that are all blur.
  for grain_mm in [0.5, 1.5] {
    striped = Mineral { ..albite, shape, grain_mm }
    scope = scope_of([biotite, Mineral { ..olivine, twins: :simple }, striped], seed)
    for question in questions_of(scope, 99, 30) {
      expect shows_its_twins(scope, question.grain, question.pause)
    }

    angle: Angle = Int(seed) % 360
    for index in 0..scope.slice.grains.size {
      expect are_hidden(scope, u32(index), angle) != shows_its_twins(scope, u32(index), angle)
    }
  }
}

test "orthoclase whose twin can't be seen, and so looks like quartz, isn't asked about" {
  var rng = random.new(6)
  scope = microscope.prepare(edit rng, minerals.parse(granite_table), 600, 30)
  [question] = quiz.choose(edit rng, scope, 5, 5).filter(asked => mineral_of(scope, asked) == 4)
    else panic("one question is about orthoclase")
  cells = List
    .filled_by(600 * 600, pixel => scope.cell_at(question.pause, pixel))
    .filter_map(cell => cell)
    .filter(cell => cell.grain == question.grain and cell.clarity > 127)
  expect cells.count(cell => cell.twin_part == 0) > 0
  expect cells.count(cell => cell.twin_part == 255) > 0
}
