import random
import system { FakeDisk }
import ./light
import ./minerals { Birefringence, GrainSize, Mineral, Shape, Twins }
import ./papers
import ./samples { garnet, olivine, questions_of, scope_of }
import ./viewer

with Fs, Disk, FileInfo, FileControl = FakeDisk.new()

fn save_all(folder: Path) {
  scope = scope_of([garnet, olivine])
  questions = questions_of(scope, 1, 30)
  for view in View.all { _ = save_loop(folder, scope, 30, view) }
  _ = save_quiz(folder, scope, questions, reel.shots(questions, 30, 1, has_plain: false))
  save_papers(folder, scope, questions, has_plain: true)
}

test "a file that's put in the folder during the run is left alone" {
  reserve_folder("out")
  name = each(
    "key.txt",
    "key.svg",
    "quiz.txt",
    "colors.svg",
    "loop/00011.ppm",
    "plain/00011.ppm",
    "quiz/00000.ppm",
  )
  Fs.files["out/{name}"] = copy "mine".bytes
  expect save_all("out") fails io.Error { reason: :exists, .. }
  expect Fs.files["out/{name}"] == "mine".bytes
}

type Order = Int where 0 <= it <= 2
type SmallSide = Int where 200 <= it <= 230

data Recipe {
  proportion: u8,
  order: Order,
  birefringence: Birefringence,
  twins: Twins,
  shape: Shape,
  grain_mm: GrainSize,
}

type Recipes = List<Recipe> where 1 <= it.size <= 6

test "any table makes a lesson whose key fits its rock" (
  seed: Int,
  recipes: Recipes,
  side: SmallSide,
  thickness: light.Thickness,
  step: Step,
) {
  set_time_limit(120s)
  whole = recipes.sum(recipe => Int(recipe.proportion))
  if whole == 0 { return }  // Such a table is refused.
  listed = List.filled_by(recipes.size, index => {
    Recipe { proportion, order, birefringence, twins, shape, grain_mm } = recipes[index]
    Mineral {
      name: "M{index}",
      proportion: F64(proportion),
      order,
      birefringence,
      twins,
      shape,
      grain_mm,
    }
  })

  var rng = random.new(seed)
  scope = microscope.prepare(edit rng, listed, side, thickness)
  questions = quiz.choose(edit rng, scope, step, 3)
  reserve_folder("out")
  save_papers("out", scope, questions, has_plain: false)

  // The slice's rim, which is out of view, is 2.2% of it.
  map = io.read_text("out/key.svg")
  mapped = papers.mapped_minerals(map)
  for mineral in listed {
    share = F64(mapped.count((_, name) => name == mineral.name)) / F64(mapped.size)
    expect share.is_near(mineral.proportion / F64(whole), 0.025)
  }

  if questions.is_empty() { return }
  answers = papers.answers(io.read_text("out/key.txt"))
  for shot in reel.shots(questions, step, 1, has_plain: false).filter(shot => shot.is_pause) {
    answer = answers[shot.question]
    badge = papers.badge(map, answer.number)
    expect mapped.get(badge) == answer.mineral and answer.pause == shot.angle

    marked = marking.draw(scope, questions, shot)
    inside = viewer.outlined_with(marked, viewer.turned(side, badge, shot.angle)) else []
    expect inside.size >= 113  // A circle that's 12 wide.
  }
}

test "frames' names have five digits, unless they need six to sort in order" {
  expect frame_name(0, 1) == "00000.ppm" and frame_name(99_999, 100_000) == "99999.ppm"
  expect frame_name(0, 100_001) == "000000.ppm"

  // No quiz is longer than this.
  total = 99 * (360 + 180 + 600)
  expect List.filled_by(total, number => frame_name(number, total)).is_sorted()
}
