// Rocks and quizzes for the other tests to look at.
import random
import ./microscope { Microscope }
import ./minerals { Mineral }
import ./picture { Rgb }
import ./quiz { Question, QuestionCount }
import ./stage { PictureSide, Step }

pub const garnet = Mineral { name: "Garnet", proportion: 20, order: 1, birefringence: 0 }
pub const olivine = Mineral { name: "Olivine", proportion: 30, order: 2, birefringence: 0.035 }

pub const albite = Mineral {
  name: "Albite",
  proportion: 50,
  order: 3,
  birefringence: 0.009,
  twins: :striped,
}

pub const magnetite = Mineral {
  ..garnet,
  name: "Magnetite",
  color: picture.black,
  color_across: picture.black,
}

pub const biotite = Mineral {
  name: "Biotite",
  proportion: 40,
  order: 2,
  birefringence: 0.045,
  shape: :lath,
  color: Rgb { red: 0x6b, green: 0x44, blue: 0x23 },
  color_across: Rgb { red: 0xe8, green: 0xd8, blue: 0xa0 },
}

pub const granite_table: Str = embed "../rocks/granite.csv"

pub fn scope_of(minerals: [Mineral], seed: Int = 1, side: PictureSide = 200) -> Microscope {
  var rng = random.new(seed)
  microscope.prepare(edit rng, minerals, side, 30)
}

pub fn questions_of(
  scope: Microscope,
  wanted: QuestionCount,
  step: Step = 5,
  seed: Int = 1,
) -> List<Question> {
  var rng = random.new(seed)
  quiz.choose(edit rng, scope, step, wanted)
}

pub fn mineral_of(scope: Microscope, question: Question) -> Int {
  scope.slice.grains[question.grain].mineral
}
