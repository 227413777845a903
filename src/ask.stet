// Has the quiz ask about the mineral that --ask names, which is given by its position in the table.
import ./microscope { Microscope }
import ./quiz { Question, is_large_enough, is_typical, next_question }
import ./stage { Step }

// Only a grain's own mineral counts, and not others that fit it.
pub fn asks_about(scope: Microscope, questions: [Question], mineral: Size) -> Bool {
  claim result
    == any question in questions { scope.slice.grains.get(question.grain)?.mineral == mineral }

  questions.any(question => scope.slice.grains[question.grain].mineral == mineral)
}

// If no question is about the mineral, gives the last one to its largest suitable grain. If it has
// no such grain, the questions stay as they are.
pub fn include_mineral(
  edit questions: List<Question>,
  scope: Microscope,
  step: Step,
  mineral: Size,
) {
  // It changes the last question at most, and none if the mineral is already asked about.
  claim questions.size == (old questions).size
  claim every index in 0..questions.size - 1 { questions[index] == (old questions)[index] }
  claim if asks_about(scope, old questions, mineral) { questions == old questions }

  // A new question is about that mineral, and its grain is neither dull nor too small.
  claim every index, question in questions {
    if question != (old questions)[index] {
      spec grain = scope.slice.grains[question.grain]
      grain.mineral == mineral
        and (grain.cut >= 0.6 or scope.slice.minerals[mineral].birefringence == 0.0)
        and is_large_enough(scope, question)
    }
  }

  if questions.is_empty() or asks_about(scope, questions, mineral) { return }

  last = questions.size - 1
  from = questions[..last].last()?.pause else 0
  var grains = grains_by_area(scope).filter(index => {
    grain = scope.slice.grains[index]
    grain.mineral == mineral and is_typical(scope, grain)
  })

  if next_question(scope, scope.slice.main_directions(), edit grains, from, step, :anywhere)
      is some(question) {
    questions[last] = question
  }
}

// Returns the grains that are in view at 0°, ending with the one that covers the most pixels. Of
// two that tie, the one whose first pixel comes first is nearer the end.
fn grains_by_area(scope: Microscope) -> List<u32> {
  // The map keeps the grains in the order of their first pixels, and the sort is stable.
  var areas = Map<u32, Int>()
  for shown in scope.grains_at(0) {
    if shown is some(grain) { areas.increment(grain) }
  }

  areas.keys().reversed().sorted_by(grain => areas[grain])
}
