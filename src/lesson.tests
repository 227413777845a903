import random
import system { FakeDisk }
import ./samples { garnet, olivine, scope_of }

with Fs, Disk, FileInfo, FileControl = FakeDisk.new()

fn save_all(folder: Path) {
  scope = scope_of([garnet, olivine])
  var rng = random.new(1)
  questions = quiz.choose(edit rng, scope, 30, 1)
  _ = save_loop(folder, scope, 30)
  _ = save_quiz(folder, scope, questions, reel.shots(questions, 30, 1))
  save_papers(folder, scope, questions)
}

test "a file that's put in the folder during the run is left alone" {
  reserve_folder("out")
  name = each("key.txt", "key.svg", "quiz.txt", "loop/00011.ppm", "quiz/00000.ppm")
  Fs.files["out/{name}"] = copy "mine".bytes
  expect save_all("out") fails io.Error { reason: :exists, .. }
  expect Fs.files["out/{name}"] == "mine".bytes
}
