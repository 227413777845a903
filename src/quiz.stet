// Chooses the grains that the quiz asks about, and where the stage pauses for each.
import random
import ./clear_circle { Center, Search }
import ./light
import ./microscope { Microscope }
import ./slice { Grain }
import ./stage { Angle, Step }
import ./twins

pub type QuestionCount = Int where 1 <= it <= 99

// A quiz grain shows at least this much of its mineral's birefringence. One that's cut nearly
// across its optic axis is dull, and could be any mineral.
pub const least_percent = 60

pub data Question {
  grain: u32,
  pause: Angle,
  center: Center,  // Of a circle that lies wholly in the grain, in the paused picture.
}

// Every pixel of the question's circle is in the picture, and shows its grain during the pause.
pub spec fn is_large_enough(scope: Microscope, question: Question) -> Bool {
  clear_circle.fits(scope, question.grain, question.pause, question.center)
}

// Returns `wanted` questions, or fewer if the slice runs out of suitable grains. They come in
// rounds that have one grain of each mineral, so that a rare mineral gets its turn.
pub fn choose(
  edit rng: random.Rng,
  scope: Microscope,
  step: Step,
  wanted: QuestionCount,
) -> List<Question> {
  claim result.size <= wanted
  claim every question in result { is_large_enough(scope, question) }

  directions = scope.slice.main_directions()
  var untried = candidates_by_mineral(edit rng, scope), questions = List<Question>()
  while questions.size < wanted and not untried.is_empty() {
    invariant questions.size <= wanted
    invariant every question in questions { is_large_enough(scope, question) }

    rng.shuffle(edit untried)
    for edit grains in untried {
      if questions.size == wanted { break }
      from = questions.last()?.pause else 0
      if next_question(scope, directions, edit grains, from, step, :at_core) is some(question) {
        questions.push(question)
      }
    }

    untried.retain(grains => not grains.is_empty())
  }

  questions
}

fn candidates_by_mineral(edit rng: random.Rng, scope: Microscope) -> List<List<u32>> {
  var candidates = List.filled(scope.slice.minerals.size, List<u32>())
  for index, grain in scope.slice.grains {
    if is_typical(scope, grain) { candidates[grain.mineral].push(u32(index)) }
  }

  for edit grains in candidates { rng.shuffle(edit grains) }
  candidates
}

pub fn is_typical(scope: Microscope, grain: Grain) -> Bool {
  grain.cut >= F64(least_percent) / 100.0
    or scope.slice.minerals[grain.mineral].birefringence == 0.0
}

// Takes grains from the end of the list until it finds one that's large enough, and shows any twins
// that it has.
pub fn next_question(
  scope: Microscope,
  directions: [Int],
  edit grains: List<u32>,
  from: Angle,
  step: Step,
  search: Search,
) -> Question? {
  claim if result is some(question) { is_large_enough(scope, question) }
  claim if result is some(question) { (old grains).has(question.grain) }

  while grains.pop() is some(index) {
    pause = pause_after(from, directions[index], step)
    center = clear_circle.find_room(scope, index, pause, search) else continue
    if not twins.are_hidden(scope, index, pause) { return Question { grain: index, pause, center } }
  }

  none
}

// The stage makes a quarter turn, so that the student sees all that the grain does, and then goes
// on to the frame where it's brightest.
pub fn pause_after(from: Angle, direction: Int, step: Step) -> Angle {
  angles = List.filled_by(90 / step, frames => stage.turned(from, u16(90 + frames * step)))
  angles.max_by(angle => light.brightness(direction + angle)) else panic("a step is less than 90°")
}
