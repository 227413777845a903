// Chooses the grains that the quiz asks about, and where the stage pauses for each.
import random
import ./clear_circle { Center, Search }
import ./light
import ./microscope { Microscope }
import ./slice { Grain }
import ./stage { Angle, Step }
import ./twins

pub type QuestionCount = Int where 1 <= it <= 99

// A quiz grain shows at least this much of its mineral's birefringence. One that's cut nearly
// across its optic axis is dull, and could be any mineral.
pub const least_percent = 60

pub data Question {
  grain: u32,
  pause: Angle,
  center: Center,  // Of a circle that lies wholly in the grain, in the paused picture.
}

// Every pixel of the question's circle is in the picture, and shows its grain during the pause.
pub spec fn is_large_enough(scope: Microscope, question: Question) -> Bool {
  clear_circle.fits(scope, question.grain, question.pause, question.center)
}

// Returns `wanted` questions, or fewer if the slice runs out of suitable grains. They come in
// rounds that have one grain of each mineral, so that a rare mineral gets its turn.
pub fn choose(
  edit rng: random.Rng,
  scope: Microscope,
  step: Step,
  wanted: QuestionCount,
) -> List<Question> {
  claim result.size <= wanted
  claim every question in result { is_large_enough(scope, question) }

  directions = scope.slice.main_directions()
  var untried = candidates_by_mineral(edit rng, scope), questions = List<Question>()
  while questions.size < wanted and not untried.is_empty() {
    invariant questions.size <= wanted
    invariant every question in questions { is_large_enough(scope, question) }

    rng.shuffle(edit untried)
    for edit grains in untried {
      if questions.size == wanted { break }
      from = questions.last()?.pause else 0
      if next_question(scope, directions, edit grains, from, step, :at_core) is some(question) {
        questions.push(question)
      }
    }

    untried.retain(grains => not grains.is_empty())
  }

  questions
}

fn candidates_by_mineral(edit rng: random.Rng, scope: Microscope) -> List<List<u32>> {
  var candidates = List.filled(scope.slice.minerals.size, List<u32>())
  for index, grain in scope.slice.grains {
    if is_typical(scope, grain) { candidates[grain.mineral].push(u32(index)) }
  }

  for edit grains in candidates { rng.shuffle(edit grains) }
  candidates
}

fn is_typical(scope: Microscope, grain: Grain) -> Bool {
  grain.cut >= F64(least_percent) / 100.0
    or scope.slice.minerals[grain.mineral].birefringence == 0.0
}

// The mineral is given by its position in the table. Only a grain's own mineral counts, and not
// others that fit it.
pub fn asks_about(scope: Microscope, questions: [Question], mineral: Size) -> Bool {
  claim result
    == any question in questions { scope.slice.grains.get(question.grain)?.mineral == mineral }

  questions.any(question => scope.slice.grains[question.grain].mineral == mineral)
}

// If no question is about the mineral, gives the last one to its largest suitable grain. If it has
// no such grain, the questions stay as they are.
pub fn include_mineral(
  edit questions: List<Question>,
  scope: Microscope,
  step: Step,
  mineral: Size,
) {
  // It changes the last question at most, and none if the mineral is already asked about.
  claim questions.size == (old questions).size
  claim every index in 0..questions.size - 1 { questions[index] == (old questions)[index] }
  claim if asks_about(scope, old questions, mineral) { questions == old questions }

  // A new question is about that mineral, and its grain is neither dull nor too small.
  claim every index, question in questions {
    if question != (old questions)[index] {
      spec grain = scope.slice.grains[question.grain]
      grain.mineral == mineral
        and (grain.cut >= 0.6 or scope.slice.minerals[mineral].birefringence == 0.0)
        and is_large_enough(scope, question)
    }
  }

  if questions.is_empty() or asks_about(scope, questions, mineral) { return }

  last = questions.size - 1
  from = questions[..last].last()?.pause else 0
  var grains = grains_by_area(scope).filter(index => {
    grain = scope.slice.grains[index]
    grain.mineral == mineral and is_typical(scope, grain)
  })

  if next_question(scope, scope.slice.main_directions(), edit grains, from, step, :anywhere)
      is some(question) {
    questions[last] = question
  }
}

// Returns the grains that are in view at 0°, ending with the one that covers the most pixels. Of
// two that tie, the one whose first pixel comes first is nearer the end.
fn grains_by_area(scope: Microscope) -> List<u32> {
  // The map keeps the grains in the order of their first pixels, and the sort is stable.
  var areas = Map<u32, Int>()
  for shown in scope.grains_at(0) {
    if shown is some(grain) { areas.increment(grain) }
  }

  areas.keys().reversed().sorted_by(grain => areas[grain])
}

// Takes grains from the end of the list until it finds one that's large enough, and shows any twins
// that it has.
fn next_question(
  scope: Microscope,
  directions: [Int],
  edit grains: List<u32>,
  from: Angle,
  step: Step,
  search: Search,
) -> Question? {
  claim if result is some(question) { is_large_enough(scope, question) }
  claim if result is some(question) { (old grains).has(question.grain) }

  while grains.pop() is some(index) {
    pause = pause_after(from, directions[index], step)
    center = clear_circle.find_room(scope, index, pause, search) else continue
    if not twins.are_hidden(scope, index, pause) { return Question { grain: index, pause, center } }
  }

  none
}

// The stage makes a quarter turn, so that the student sees all that the grain does, and then goes
// on to the frame where it's brightest.
fn pause_after(from: Angle, direction: Int, step: Step) -> Angle {
  angles = List.filled_by(90 / step, frames => stage.turned(from, u16(90 + frames * step)))
  angles.max_by(angle => light.brightness(direction + angle)) else panic("a step is less than 90°")
}
