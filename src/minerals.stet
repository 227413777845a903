// Reads the instructor's table of minerals.
import csv
import unicode
import ./picture { Rgb }

pub type Name = Text where not it.is_blank(), "can't be blank"
pub type Proportion = F64 where 0.0 <= it <= 1e9, "must be 0 to a billion"

// How strongly a mineral splits light: the gap between its highest and lowest refractive indexes.
pub type Birefringence = F64 where 0.0 <= it <= 1.0, "must be 0 to 1"

// The side of a square that has a typical grain's area, in millimeters.
pub type GrainSize = F64 where 0.05 <= it <= 4.0, "must be 0.05 to 4"

pub table Twins | description: Str {
  untwinned     | "none"
  simple        | "two halves"
  striped       | "striped"
}

Twins is csv.Csv { untwinned as "none" }

// The outline that a crystal takes where nothing is in its way.
pub type Shape = blocky | lath | irregular

pub data Mineral {
  name: Name,
  proportion: Proportion,
  order: Int,  // Lower numbers crystallize first, and equal ones together.
  birefringence: Birefringence,
  twins: Twins = default_twins,
  shape: Shape = default_shape,
  grain_mm: GrainSize = default_grain_mm,

  // Its own colors, which show only in plain light.
  color: Rgb = colorless,         // When a grain's length lies level.
  color_across: Rgb = colorless,  // When it's upright.
}

pub fn Mineral.is_opaque(self) -> Bool {
  @color == picture.black and @color_across == picture.black
}

const default_twins: Twins = :untwinned
const default_shape: Shape = :blocky
const default_grain_mm: GrainSize = 0.5
const colorless = picture.white

// A line of the table, whose last five cells may be empty or missing.
data Row {
  name: Name,
  proportion: Proportion,
  order: Int,
  birefringence: Birefringence,
  twins: Twins?,
  shape: Shape?,
  grain_mm: GrainSize?,
  color: Rgb?,
  color_across: Rgb?,
}

Row is csv.Csv

const required_columns: List<Text> = ["name", "proportion", "order", "birefringence"]
const optional_columns = ["twins", "shape", "grain_mm", "color", "color_across"]

pub data BadTable { message: Text }

// Returns the minerals in the table's order. At least one has a proportion above 0.
pub fn parse(text: Str) -> List<Mineral> fails BadTable {
  minerals = read_rows(text) catch e {
    if has_other_separator(text) {
      fail BadTable {
        message: "cells must be separated by commas, and numbers written with a point",
      }
    }

    fail match e {
      BadTable(problem) => problem
      csv.ParseError(problem) => BadTable { message: "{problem}" }
      csv.RecordError(problem) => BadTable { message: "{problem}" }
    }
  }

  if not minerals.any(mineral => mineral.proportion > 0) {
    fail BadTable { message: "no mineral has a proportion above 0" }
  }

  minerals
}

// Returns the position of the mineral that has this name, compared as for one that's listed twice.
pub fn find(minerals: [Mineral], name: Str) -> Size? {
  minerals.find_where(mineral => unicode.name_key(mineral.name) == unicode.name_key(name))
}

// Only the first line that isn't blank can tell, since later ones may have decimal commas.
fn has_other_separator(text: Str) -> Bool {
  lines = text.lines()
  first = lines.first_where(line => not line.is_blank()) else return false
  (first.has(';') or first.has('\t')) and not first.has(',')
}

fn read_rows(text: Str) -> List<Mineral> {
  cleared = clear_blank_rows(text)
  var reader = csv.named_reader(cleared, ',')
  reader.rename_columns(name => name.trim().lower_ascii())
  check_columns(reader.names)

  var minerals = List<Mineral>(), names = Set<Text>()
  options = csv.RecordOptions { allow_missing: optional_columns, trim_cells: true }
  while reader.next() {
    for index, cell in reader.row {
      if reader.names[index].is_blank() and not cell.is_blank() {
        fail BadTable { message: "line {reader.line}: column {index + 1} has a value, but no name" }
      }
    }

    row = reader.decode<Row>(options)
    if row.name.chars.any(char => char.is_unsafe_to_print()) {
      fail BadTable { message: "line {reader.line}: the name has a control character" }
    }

    if not names.add(unicode.name_key(row.name)) {
      fail BadTable { message: "line {reader.line}: {row.name} is listed twice" }
    }

    mineral = row.mineral()
    if color_problem(mineral) is some(problem) {
      fail BadTable { message: "line {reader.line}: {problem}" }
    }

    minerals.push(mineral)
  }

  minerals
}

// Says why no real mineral could have both these colors and this birefringence.
fn color_problem(mineral: Mineral) -> Text? {
  if mineral.birefringence == 0.0 and mineral.color != mineral.color_across {
    return "{mineral.name} has two different colors, so its birefringence must be above 0"
  }

  if mineral.birefringence > 0.0 and mineral.is_opaque() {
    return "{mineral.name} is opaque, so its birefringence must be 0"
  }

  none
}

// Turns each row of blank cells into an empty line. The reader skips those wherever they are, even
// above the header, and still counts them in its line numbers.
fn clear_blank_rows(text: Str) -> Text {
  var lines = text.lines(), reader = csv.reader(text, ',')
  while reader.next() {
    if reader.row.any(cell => not cell.is_blank()) { continue }
    last_line = reader.line + reader.row.sum(cell => cell.count("\n"))
    for line in reader.line..=last_line { lines[line - 1] = "" }
  }

  lines.join("\n")
}

// An unknown column is refused, since it may be a misspelling of an optional one.
fn check_columns(columns: [Text]) {
  for column in required_columns {
    if not columns.has(column) { fail BadTable { message: "the {column} column is missing" } }
  }

  for column in columns {
    if column.is_blank() { continue }
    if not required_columns.has(column) and not optional_columns.has(column) {
      fail BadTable { message: "unknown column \"{column}\"" }
    }
  }
}

fn Row.mineral(self) -> Mineral {
  color = @color else colorless
  Mineral {
    name: @name,
    proportion: @proportion,
    order: @order,
    birefringence: @birefringence,
    twins: @twins else default_twins,
    shape: @shape else default_shape,
    grain_mm: @grain_mm else default_grain_mm,
    color,
    color_across: @color_across else color,
  }
}
