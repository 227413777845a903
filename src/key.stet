// The answer key, and the sheet that the students get.
import unicode
import ./census { Census }
import ./light
import ./look_alikes
import ./microscope { Microscope }
import ./minerals { Mineral }
import ./quiz { Question }
import ./slice { Grain }

pub fn text(scope: Microscope, questions: [Question], census: Census, has_plain: Bool) -> Text {
  """
    ANSWER KEY

    {answer_table(scope, questions, has_plain)}
    Mineral shares, from counting the {census.total.with_commas()} pixels in the field of view at 0°:

    {share_table(scope, census)}
    """
}

pub fn percent(tenths: Int) -> Text { "{tenths / 10}.{tenths % 10}%" }

fn answer(scope: Microscope, question: Question) -> Text {
  scope.slice.minerals[scope.slice.grains[question.grain].mineral].name
}

fn answer_table(scope: Microscope, questions: [Question], has_plain: Bool) -> Text {
  if questions.is_empty() { return "No grain was clear enough to ask about.\n" }
  var rows: List<List<Text>> = [
    ["Grain", "Mineral", "Pauses at", "Retardation", "Dark at (and every 90° after)"],
  ]
  if look_alikes.question_count(scope.slice, questions, has_plain) > 0 {
    rows[0].push("Also accept")
  }

  for index, question in questions {
    grain = scope.slice.grains[question.grain]
    var row: List<Text> = [
      "{index + 1}",
      answer(scope, question),
      "{question.pause}°",
      describe_retardation(grain.retardation),
      dark_angles(grain),
    ]
    others = in_sheet_order(look_alikes.of(scope.slice, question, has_plain))
    if not others.is_empty() { row.push(others.map(mineral => mineral.name).join(" or ")) }
    rows.push(row)
  }

  unicode.format_table(rows, [:right, :left, :right])
}

pub fn in_sheet_order(minerals: [Mineral]) -> List<Mineral> {
  minerals.sorted_by(mineral => unicode.name_key(mineral.name))
}

fn describe_retardation(retardation: light.Nanometers) -> Text {
  if retardation == 0 { return "none" }
  "{retardation.with_commas()} nm, order {light.color_order(retardation)}"
}

fn dark_angles(grain: Grain) -> Text {
  if grain.retardation == 0 { return "every angle" }
  host = (-grain.host_direction).floor_mod(90)
  twin = (-grain.twin_direction).floor_mod(90)
  if host == twin { "{host}°" } else { "{host}°, and its twin at {twin}°" }
}

fn share_table(scope: Microscope, census: Census) -> Text {
  var whole = 0.0
  for mineral in scope.slice.minerals { whole += mineral.proportion }

  var rows: List<List<Text>> = [["Mineral", "Pixels", "Share", "In your table"]]
  for index, mineral in scope.slice.minerals {
    asked = "{(mineral.proportion / whole * 100.0).to_fixed(1)}%"
    rows.push([
      mineral.name,
      census.counts[index].with_commas(),
      percent(census.share(index)),
      asked,
    ])
  }

  unicode.format_table(rows, [:left, :right, :right, :right])
}

// The sheet says nothing about the grains or the proportions, which would give answers away.
pub fn student_sheet(
  minerals: [Mineral],
  thickness: light.Thickness,
  question_count: Size,
  has_plain: Bool,
) -> Text {
  var rows: List<List<Text>> = [
    ["Mineral", "Birefringence", "Highest retardation", "Twins", "Share of the view"],
  ]
  for mineral in in_sheet_order(minerals) {
    highest = light.highest_retardation(mineral.birefringence, thickness)
    rows.push([
      mineral.name,
      mineral.birefringence.without_exponent(),
      describe_retardation(highest),
      mineral.twins.description,
      "______ %",
    ])
  }

  var sheet = """
    QUIZ

    This slice is {thickness} µm thick, and lies between crossed filters. It may have the minerals below.
    Watch the loop, and estimate the share of the view that each one covers.

    {unicode.format_table(rows, [])}
    """
  if has_plain {
    sheet += "\nIn plain light, with the upper filter out, the minerals have the colors in colors.svg.\n"
  }

  if question_count > 0 {
    sheet += "\nWatch each outlined grain turn, and name its mineral when the stage pauses.\n"
    sheet += "An outlined grain shows from {quiz.least_percent}% to 100% of its mineral's highest retardation.\n"
    sheet += "The outline also goes around any other grains that lie inside the one that's asked about.\n"
    sheet += "The pause dims those. Name the grain that surrounds them, even if it's black.\n"
  }

  for number in 1..=question_count {
    sheet += "\nGrain {number}: ______________________________\n"
  }

  sheet
}
