import ./papers
import ./samples { albite, biotite, magnetite }

test "the chart has each mineral's two colors under their headings, in the sheet's order" {
  listed = [magnetite, Mineral { ..biotite, name: "biotite", proportion: 0 }, albite]
  expect papers.charted_colors(svg(listed))
    == ["Albite #ffffff #ffffff", "biotite #6b4423 #e8d8a0", "Magnetite #000000 #000000"]
}

test "the chart is the same whatever the proportions, grains and table's order are" {
  other = Mineral { ..biotite, proportion: 0, order: 9, shape: :blocky, grain_mm: 2 }
  expect svg([magnetite, biotite, albite]) == svg([albite, other, magnetite])
}

test "the chart has room for many minerals, and for wide names" {
  name = each("WWWWWWWWWWWWWWWWWWWW", "アルカリ長石（正長石）")
  listed = List.filled_by(40, index => Mineral { ..biotite, name: "{name}{index}" })
  expect papers.charted_colors(svg(listed)).size == 40
}

test "a name can't add markup, or a character that XML forbids" {
  chart = svg([Mineral { ..albite, name: "<b>&\u{ffff}" }])
  expect chart.contains(">&lt;b&gt;&amp;") and not chart.contains("\u{ffff}")
}
