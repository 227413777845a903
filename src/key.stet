// The answer key.
import unicode
import ./census { Census }
import ./microscope { Microscope }

pub fn text(scope: Microscope, census: Census) -> Text {
  """
    ANSWER KEY

    Mineral shares, from counting the {census.total.with_commas()} pixels in the field of view at 0°:

    {share_table(scope, census)}
    """
}

pub fn percent(tenths: Int) -> Text { "{tenths / 10}.{tenths % 10}%" }

fn share_table(scope: Microscope, census: Census) -> Text {
  var whole = 0.0
  for mineral in scope.slice.minerals { whole += mineral.proportion }

  var rows: List<List<Text>> = [["Mineral", "Pixels", "Share", "In your table"]]
  for index, mineral in scope.slice.minerals {
    asked = "{(mineral.proportion / whole * 100.0).to_fixed(1)}%"
    rows.push([
      mineral.name,
      census.counts[index].with_commas(),
      percent(census.share(index)),
      asked,
    ])
  }

  unicode.format_table(rows, [:left, :right, :right, :right])
}
