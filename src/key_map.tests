import ./minerals { Mineral }
import ./papers
import ./samples { albite, garnet, olivine, questions_of, scope_of }

test "each mineral's area on the map is its count" {
  counted = census.of(scope_of([garnet, olivine, albite]))
  for mineral, path in area_paths(counted, 200) {
    widths = path.split_text("v1h-")
      .list()[1..]
      .map(rest => rest.cut('z').0.to_int() else panic("a width"))
    expect widths.sum() == counted.counts[mineral]
  }
}

test "each number is on its grain" {
  scope = scope_of([garnet, olivine, albite], side: 600)
  for question in questions_of(scope, 20) {
    parts = number_badge(scope, question, 1).text()
    numbers = parts.split('\'').filter_map(part => part.to_int())
    expect scope.grain_at(0, numbers[1] * 600 + numbers[0]) == question.grain
  }
}

test "a name can't add markup" {
  scope = scope_of([Mineral { ..garnet, name: "<b>&" }])
  expect svg(scope, [], census.of(scope)).contains(">&lt;b&gt;&amp;: 100.0%</text>")
}

test "a name can't put a character that XML forbids in the map" {
  forbidden = each("\u{fffe}", "\u{ffff}")
  scope = scope_of(minerals.parse("name,proportion,order,birefringence\nA{forbidden},1,1,0"))
  is_in_map = svg(scope, [], census.of(scope)).contains(forbidden)
  expect not is_in_map
}

test "the legend has room for a share after a name in wide characters" {
  scope = scope_of([Mineral { ..garnet, name: "アルカリ長石（正長石）" }])
  map = svg(scope, [], census.of(scope))
  expect map.contains("font-size='17'") and map.contains("<text x='640'")

  // Each of the 11 is as wide as the font is high, and ": 100.0%" takes over 4 times that.
  expect papers.page_width(map) >= 640 + (11 + 4) * 17
}

test "the map shows each pixel's mineral and the grains' boundaries, however long its legend is" {
  listed = List.filled_by(each(2, 25), index => Mineral { ..olivine, name: "Mineral {index}" })
  scope = scope_of(listed)
  map = svg(scope, [], census.of(scope))
  (mapped, lines) = (papers.mapped_minerals(map), papers.boundaries(map))
  for pixel in 0..200 * 199 {
    place = (pixel % 200, pixel / 200)
    expect mapped.get(place) == scope.mineral_at(0, pixel).map(index => "Mineral {index}")
    expect lines.has(place)
      == [1, 200].any(step => scope.grain_at(0, pixel + step) != scope.grain_at(0, pixel))
  }
}
