// Rocks and quizzes for the other tests to look at.
import random
import ./microscope { Microscope }
import ./minerals { Mineral }
import ./picture { Rgb }
import ./quiz { Question, QuestionCount }
import ./stage { PictureSide, Step }

pub const garnet = Mineral { name: "Garnet", proportion: 20, order: 1, birefringence: 0 }
pub const olivine = Mineral { name: "Olivine", proportion: 30, order: 2, birefringence: 0.035 }

pub const albite = Mineral {
  name: "Albite",
  proportion: 50,
  order: 3,
  birefringence: 0.009,
  twins: :striped,
}

pub const magnetite = Mineral {
  ..garnet,
  name: "Magnetite",
  color: picture.black,
  color_across: picture.black,
}

pub const biotite = Mineral {
  name: "Biotite",
  proportion: 40,
  order: 2,
  birefringence: 0.045,
  shape: :lath,
  color: Rgb { red: 0x6b, green: 0x44, blue: 0x23 },
  color_across: Rgb { red: 0xe8, green: 0xd8, blue: 0xa0 },
}

pub const granite_table: Str = embed "../rocks/granite.csv"

const strengths = [0.0, 0.00001, 0.00003, 0.0006, 0.007, 0.009, 0.012, 0.04, 0.045, 0.172, 0.287]

pub type Strength = Int where 0 <= it < strengths.size
pub type Kinds = List<(Strength, minerals.Twins, Bool)> where 1 <= it.size <= 6

// Returns minerals that often look alike, and whose names aren't in order. Some are only on the
// sheet, some are pale gray, and some split light so weakly that they look black.
pub fn similar_minerals(kinds: Kinds) -> List<Mineral> {
  List.filled_by(kinds.size, index => {
    (strength, twins, is_absent) = kinds[index]
    Mineral {
      name: ["Mica", "augite", "Zircon", "Blue spar", "talc", "Albite"][index],
      proportion: if is_absent and index > 0 { 0 } else { 1 },
      order: 1,
      birefringence: strengths[strength],
      twins,
    }
  })
}

pub fn scope_of(minerals: [Mineral], seed: Int = 1, side: PictureSide = 200) -> Microscope {
  var rng = random.new(seed)
  microscope.prepare(edit rng, minerals, side, 30)
}

pub fn questions_of(
  scope: Microscope,
  wanted: QuestionCount,
  step: Step = 5,
  seed: Int = 1,
) -> List<Question> {
  var rng = random.new(seed)
  quiz.choose(edit rng, scope, step, wanted)
}

pub fn mineral_of(scope: Microscope, question: Question) -> Int {
  scope.slice.grains[question.grain].mineral
}
