// Reads the key and its map back from their text, with none of the code that wrote them.

pub data Answer { number: Int, mineral: Text, pause: Int, retardation: Int }

fn number(text: Str) -> Int {
  text.replace(",", "").trim_suffix("°").to_int() else panic("expected a number")
}

fn between(text: Str, opening: Str, closing: Str) -> Str {
  (text.cut_text(opening).1 else panic("expected {opening}")).cut_text(closing).0
}

// A mineral's name has to be one word.
pub fn answers(key: Str) -> List<Answer> {
  between(key, "after)\n", "\n\n").lines().map(line => {
    words = line.words().list()
    Answer {
      number: number(words[0]),
      mineral: words[1],
      pause: number(words[2]),
      retardation: if words[3] == "none" { 0 } else { number(words[3]) },
    }
  })
}

// Returns the column and row of the picture that have this number on the map, which is 600 wide.
pub fn badge(svg: Str, label: Int, side: Int) -> (Int, Int) {
  [line] = svg.lines()
      .filter(line => line.starts_with("<circle") and line.ends_with(">{label}</text>"))
    else panic("expected one badge for each number")
  (number(between(line, "cx='", "'")) * side / 600, number(between(line, "cy='", "'")) * side / 600)
}

// Returns the mineral that the legend gives for the color of each column and row on the map.
pub fn mapped_minerals(svg: Str) -> Map<(Int, Int), Text> {
  var minerals = Map<(Int, Int), Text>()
  for entry in svg.lines().filter(line => line.starts_with("<rect x=")) {
    name = between(between(entry, "<text", "</text>"), ">", ":")
    path = between(svg, "<path fill='{between(entry, "fill='", "'")}' d='", "'")
    for run in path.split('z').filter(run => not run.is_empty()) {
      (left, row) = (number(between(run, "M", " ")), number(between(run, " ", "h")))
      for column in left..left + number(between(run, "h", "v")) { minerals[(column, row)] = name }
    }
  }

  minerals
}
