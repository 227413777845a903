const header = "name,proportion,order,birefringence"

fn refusal(text: Str) -> Text {
  _ = parse(text) catch e { return e.message }
  "accepted"
}

test "four columns are enough" {
  expect parse("{header}\nQuartz,30,2,0.009\n")
    == [Mineral { name: "Quartz", proportion: 30, order: 2, birefringence: 0.009 }]
}

test "a spreadsheet's export is read, with its mark, capitals, spaces and blank rows" {
  text = "\u{feff}Order, Name ,proportion,birefringence,twins,shape,grain_mm\r\n"
    + "1, Albite ,1,1E-2,striped,lath,0.3\r\n,,,,,,\r\n2,Glass,0.5,0,,,\r\n"
  expect parse(text) == [
    Mineral {
      name: "Albite",
      proportion: 1,
      order: 1,
      birefringence: 0.01,
      twins: :striped,
      shape: :lath,
      grain_mm: 0.3,
    },
    Mineral { name: "Glass", proportion: 0.5, order: 2, birefringence: 0 },
  ]
}

test "a table with blank rows or columns around it is read" {
  text = each(
    ",,,\n{header}\nQuartz,30,2,0.009\n",
    "{header}\nQuartz,30,2,0.009\n \n",
    "{header},\nQuartz,30,2,0.009,\n",
    ",,,,\n,{header}\n,Quartz,30,2,0.009\n",
  )
  expect refusal(text) == "accepted"
}

type Place = Int where 0 <= it <= 9
type Places = List<Place> where it.size <= 4

// Returns a table of two minerals, with an empty column put in at each of these places.
fn grid_with_gaps(places: Places) -> List<List<Text>> {
  var grid = "{header},twins\nQuartz,30,2,0.009,\nAlbite,5,1,0.01,striped".lines()
    .map(line => line.split(',').map(cell => copy cell))
  for place in places {
    for edit row in grid { row.insert(place % (row.size + 1), "") }
  }

  grid
}

test "blank rows and columns change nothing, wherever they are" (
  columns: Places,
  rows: List<(Place, Place)>,
) {
  (blank, mark, ending) = each(("", "", "\n"), (" ", "", "\n"), ("\"\"", "\u{feff}", "\r\n"))
  var lines = grid_with_gaps(columns).map(row => row.join(","))
  for (place, width) in rows {
    lines.insert(place % (lines.size + 1), blank + ",{blank}".repeat(width))
  }

  text = mark + lines.join(ending)
  expect parse(text) == parse(grid_with_gaps([]).map(row => row.join(",")).join("\n"))

  // A message still gives the line that an editor shows.
  line = (lines.find_where(found => found.contains("Albite")) else panic("it's listed")) + 1
  expect refusal(text.replace("Albite", "Quartz")) == "line {line}: Quartz is listed twice"
}

test "a value in a column that has no name is refused, and not dropped" {
  place: Place = each(0..=5)
  var grid = grid_with_gaps([place])
  grid[2][place] = "009"
  expect refusal(grid.map(row => row.join(",")).join("\n"))
    == "line 3: column {place + 1} has a value, but no name"
}

test "a table that can't make a rock is refused" {
  expect refusal("") == "the name column is missing"
  expect refusal("name,proportion,order\n") == "the birefringence column is missing"
  expect refusal("{header},twin\n") == "unknown column \"twin\""
  expect refusal("{header}\n") == "no mineral has a proportion above 0"
  expect refusal("{header}\nA,0,1,0\n") == "no mineral has a proportion above 0"
  expect refusal("{header}\nMica,1,1,0\nmica,1,2,0\n") == "line 3: mica is listed twice"
  expect refusal("{header}\n\"A\nB\",1,1,0\n") == "line 2: the name has a control character"
}

const needs_commas = "cells must be separated by commas, and numbers written with a point"

test "however a spreadsheet saves a table with another separator, it's told to use commas" (
  columns: Places,
  blank_lines: Places,
  is_quoted: Bool,
  has_decimal_commas: Bool,
) {
  (separator, (mark, ending)) = (each(";", "\t"), each(("", "\n"), ("\u{feff}", "\r\n")))
  var lines = blank_lines.map(kind => copy ["", " ", "\t", " \t\t"][kind % 4])
  for row in grid_with_gaps(columns) {
    line = row.map(cell => if is_quoted { "\"{cell}\"" } else { copy cell }).join(separator)
    lines.push(if has_decimal_commas { line.replace(".", ",") } else { line })
  }

  expect refusal(mark + lines.join(ending)) == needs_commas
}

test "a semicolon or a tab anywhere else changes no answer" {
  mark = each(";", "\t")
  expect refusal("{header}\nA{mark},1,1,0") == "accepted"
  expect refusal("\t\n{header}\t\nA,1,1,0") == "accepted"
  expect refusal("\"\t\"\n{header}\nA,1,1,0") == "accepted"  // The first row is blank.
  expect refusal("name{mark}proportion,order\n") == "the name column is missing"
  expect refusal("\t\nname\nA{mark}1") == "the proportion column is missing"
  expect refusal("\t\n") == "the name column is missing"
  expect refusal("{header}\nA{mark}1{mark}1{mark}0")
    == "a row has a different number of cells than the header, on line 2"
}

test "a bad cell is named" {
  expect refusal("{header}\n ,1,1,0") == "name: can't be blank, on line 2"
  expect refusal("{header}\nA,-1,1,0") == "proportion: must be 0 to a billion, on line 2"
  expect refusal("{header}\nA,1,first,0") == "order: must be a whole number, on line 2"
  expect refusal("{header}\nA,1,1,9") == "birefringence: must be 0 to 1, on line 2"
  expect refusal("{header}\nA,1,1,{each("NaN", "inf")}").starts_with("birefringence: ")
  expect refusal("{header},grain_mm\nA,1,1,0,0") == "grain_mm: must be 0.05 to 4, on line 2"
  expect refusal("{header},twins\nA,1,1,0,yes")
    == "twins: must be one of the allowed values (none, simple, striped), on line 2"
}

test "a damaged table is read or refused, and never panics" (position: u16, byte: u8) {
  var text = copy "{header},twins,shape,grain_mm\nAlbite,1,1,0.01,striped,lath,0.3\n".bytes
  text[Int(position) % text.size] = byte
  _ = refusal(text.utf8_lossy())
}

test "any run of commas, quotes and line breaks is read or refused" (pieces: List<Place>) {
  marks = [",", "\"", "\"\"", "\n", "\r\n", "\r", " ", "\u{feff}", "A,1,1,0", header]
  _ = refusal(pieces.map(piece => marks[piece]).join(""))
}

test "a blank row may have line breaks in its cells" {
  expect refusal("\"\n\",\"\r\n \"\n{header}\nA,1,1,0\nA,1,1,0") == "line 6: A is listed twice"
}

const color_header = "{header},color,color_across"

fn colors_in(text: Str) -> List<Text> {
  parse(text).map(mineral => "{mineral.color} {mineral.color_across}")
}

test "a blank or missing color is colorless, and a blank or missing color_across is the color" {
  expect colors_in("{color_header}\nA,1,1,0,,\nB,1,1,0,#f0c8c0, \nC,1,1,0.1, ,#e8d8a0")
    == ["#ffffff #ffffff", "#f0c8c0 #f0c8c0", "#ffffff #e8d8a0"]
  expect colors_in("{header}\nA,1,1,0") == ["#ffffff #ffffff"]
  expect colors_in("{header},Color\nA,1,1,0, #f0c8c0 ") == ["#f0c8c0 #f0c8c0"]
  expect colors_in("{header},color_across\nA,1,1,0.1,#e8d8a0") == ["#ffffff #e8d8a0"]
}

test "any color is read, with digits in either case" (red: u8, green: u8, blue: u8) {
  digits = [red, green, blue].map(byte => Int(byte).hex(2)).join("")
  [mineral] = parse("{color_header}\nA,1,1,0,#{digits.upper_ascii()},#{digits.lower_ascii()}")
    else panic("there's one row")
  expect mineral.color == Rgb { red, green, blue } and mineral.color_across == mineral.color
}

test "a color in any other form is refused, even at proportion 0" {
  cell = each(
    "brown",
    "6b4423",
    "#",
    "#fff",
    "#6b44",
    "#6b442",
    "#6b44230",
    "#6b4423ff",
    "##6b442",
    "#6b442g",
    "#+b4423",
    "#6b 423",
    "# 6b4423",
    "0x6b4423",
    "#6b44é",
  )
  above = "{color_header}\nA,1,1,0,,\n\n"
  expect refusal("{above}B,0,1,0.1,{cell},") == "color: must be written #rrggbb, on line 4"
  expect refusal("{above}B,0,1,0.1,,{cell}") == "color_across: must be written #rrggbb, on line 4"
}

test "two colors need birefringence, and an opaque mineral can't have any" {
  row = "{color_header}\nA,1,1,0,,\nB,{each(0, 1)},1"
  for cells in ["0,#f0c8c0,#f0c8c1", "0,,#f0c8c0", "-0,#000000,#ffffff"] {
    expect refusal("{row},{cells}")
      == "line 3: B has two different colors, so its birefringence must be above 0"
  }

  for cells in ["0.28,#000000,", "1e-9,#000000,#000000"] {
    expect refusal("{row},{cells}") == "line 3: B is opaque, so its birefringence must be 0"
  }

  for cells in [
    "0,#000000,", "0,,#FFFFFF", "1e-9,#000000,#000001", "0.1,,#000000", "0.1,#000001,",
  ] {
    expect refusal("{row},{cells}") == "accepted"
  }
}

test "a name is found exactly when it would count as listed twice" {
  (name, position) = each(
    ("Quartz", some(0)),
    ("qUARTZ", some(0)),
    (" Quartz\u{a0}", some(0)),
    ("HAÜYNE", some(1)),
    ("Hau\u{308}yne", some(1)),
    ("Hauyne", none),
    ("Quart", none),
  )
  text = "{header}\nQuartz,1,1,0.009\nHaüyne,0,1,0\n"
  expect find(parse(text), name) == position
  expect refusal("{text}{name},1,1,0\n").ends_with("is listed twice") == (position is not none)
}
