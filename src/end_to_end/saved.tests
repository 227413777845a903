// Reads back the lesson that the command saved in out/.
import server/scenarios { read_file, read_file_bytes }
import ../papers { Answer }
import ../picture { Picture }
import ../viewer

pub fn text(name: Str) -> Text { read_file("out/{name}") else panic("it wasn't saved") }

pub fn answers() -> List<Answer> { papers.answers(text("key.txt")) }

// Returns what the key gives under "Also accept" for each question.
pub fn other_answers() -> List<Text> { answers().map(answer => answer.others.join(" or ")) }

pub fn retardations(mineral: Str) -> List<Int> {
  answers().filter(answer => answer.mineral == mineral).map(answer => answer.retardation)
}

// Returns the numbered files that are at this path, which may be in any lesson.
pub fn files(path: Str) -> List<List<u8>> {
  var found = List<List<u8>>()
  while read_file_bytes("{path}/{found.size.zero_pad(5)}.ppm") is some(file) { found.push(file) }
  found
}

// The lesson has to be of size 200.
pub fn frames(folder: Str) -> List<Picture> {
  files("out/{folder}").map(file => viewer.from_ppm(file, 200))
}

// Each pause has to be more than one frame long.
pub fn pauses() -> List<Picture> {
  frames("quiz").chunks_by(frame => frame).filter(run => run.size > 1).map(run => copy run[0])
}
