// The sheet that the students get. It's given nothing about the grains, and says nothing about the
// proportions, since either would give answers away. The key borrows its order and wording.
import unicode
import ./light
import ./minerals { Mineral }
import ./quiz

pub fn text(
  minerals: [Mineral],
  thickness: light.Thickness,
  question_count: Size,
  has_plain: Bool,
) -> Text {
  var rows: List<List<Text>> = [
    ["Mineral", "Birefringence", "Highest retardation", "Twins", "Share of the view"],
  ]
  for mineral in in_order(minerals) {
    highest = light.highest_retardation(mineral.birefringence, thickness)
    rows.push([
      mineral.name,
      mineral.birefringence.without_exponent(),
      describe_retardation(highest),
      mineral.twins.description,
      "______ %",
    ])
  }

  var sheet = """
    QUIZ

    This slice is {thickness} µm thick, and lies between crossed filters. It may have the minerals below.
    Watch the loop, and estimate the share of the view that each one covers.

    {unicode.format_table(rows, [])}
    """
  if has_plain {
    sheet += "\nIn plain light, with the upper filter out, the minerals have the colors in colors.svg.\n"
  }

  if question_count > 0 {
    sheet += "\nWatch each outlined grain turn, and name its mineral when the stage pauses.\n"
    sheet += "An outlined grain shows from {quiz.least_percent}% to 100% of its mineral's highest retardation.\n"
    sheet += "The outline also goes around any other grains that lie inside the one that's asked about.\n"
    sheet += "The pause dims those. Name the grain that surrounds them, even if it's black.\n"
  }

  for number in 1..=question_count {
    sheet += "\nGrain {number}: ______________________________\n"
  }

  sheet
}

pub fn in_order(minerals: [Mineral]) -> List<Mineral> {
  minerals.sorted_by(mineral => unicode.name_key(mineral.name))
}

pub fn describe_retardation(retardation: light.Nanometers) -> Text {
  if retardation == 0 { return "none" }
  "{retardation.with_commas()} nm, order {light.color_order(retardation)}"
}
