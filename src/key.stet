// The answer key, which is for the instructor alone.
import unicode
import ./census { Census }
import ./look_alikes
import ./microscope { Microscope }
import ./quiz { Question }
import ./sheet
import ./slice { Grain }

pub fn text(scope: Microscope, questions: [Question], census: Census, has_plain: Bool) -> Text {
  """
    ANSWER KEY

    {answer_table(scope, questions, has_plain)}
    Mineral shares, from counting the {census.total.with_commas()} pixels in the field of view at 0°:

    {share_table(scope, census)}
    """
}

pub fn percent(tenths: Int) -> Text { "{tenths / 10}.{tenths % 10}%" }

fn answer(scope: Microscope, question: Question) -> Text {
  scope.slice.minerals[scope.slice.grains[question.grain].mineral].name
}

fn answer_table(scope: Microscope, questions: [Question], has_plain: Bool) -> Text {
  if questions.is_empty() { return "No grain was clear enough to ask about.\n" }
  var rows: List<List<Text>> = [
    ["Grain", "Mineral", "Pauses at", "Retardation", "Dark at (and every 90° after)"],
  ]
  if look_alikes.question_count(scope.slice, questions, has_plain) > 0 {
    rows[0].push("Also accept")
  }

  for index, question in questions {
    grain = scope.slice.grains[question.grain]
    var row: List<Text> = [
      "{index + 1}",
      answer(scope, question),
      "{question.pause}°",
      sheet.describe_retardation(grain.retardation),
      dark_angles(grain),
    ]
    others = sheet.in_order(look_alikes.of(scope.slice, question, has_plain))
    if not others.is_empty() { row.push(others.map(mineral => mineral.name).join(" or ")) }
    rows.push(row)
  }

  unicode.format_table(rows, [:right, :left, :right])
}

fn dark_angles(grain: Grain) -> Text {
  if grain.retardation == 0 { return "every angle" }
  host = (-grain.host_direction).floor_mod(90)
  twin = (-grain.twin_direction).floor_mod(90)
  if host == twin { "{host}°" } else { "{host}°, and its twin at {twin}°" }
}

fn share_table(scope: Microscope, census: Census) -> Text {
  var whole = 0.0
  for mineral in scope.slice.minerals { whole += mineral.proportion }

  var rows: List<List<Text>> = [["Mineral", "Pixels", "Share", "In your table"]]
  for index, mineral in scope.slice.minerals {
    asked = "{(mineral.proportion / whole * 100.0).to_fixed(1)}%"
    rows.push([
      mineral.name,
      census.counts[index].with_commas(),
      percent(census.share(index)),
      asked,
    ])
  }

  unicode.format_table(rows, [:left, :right, :right, :right])
}
