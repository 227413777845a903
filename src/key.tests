import ./marking
import ./minerals { Mineral, Shape }
import ./picture { Rgb }
import ./reel
import ./samples { albite, garnet, olivine, questions_of, scope_of }
import ./stage { Angle }
import ./viewer

test "the key gives the counted shares, beside the table's" {
  scope = scope_of([garnet, olivine, albite, Mineral { ..garnet, name: "Absent", proportion: 0 }])
  counted = census.of(scope)
  expect counted.counts == [5145, 7685, 12_618, 0]
  expect text(scope, [], counted, has_plain: false).ends_with("""
    Mineral shares, from counting the 25,448 pixels in the field of view at 0°:

    Mineral  Pixels  Share  In your table
    Garnet    5,145  20.2%          20.0%
    Olivine   7,685  30.2%          30.0%
    Albite   12,618  49.6%          50.0%
    Absent        0   0.0%           0.0%

    """)
}

test "the key names the mineral of the grain that each pause leaves undimmed" {
  scope = scope_of([garnet, olivine, albite], each(1..=3))
  questions = questions_of(scope, 6)
  lines = text(scope, questions, census.of(scope), has_plain: false).lines()
  for shot in reel.shots(questions, 5, 1, has_plain: false).filter(shot => shot.is_pause) {
    (marked, unmarked) = (marking.draw(scope, questions, shot), scope.frame(shot.angle))
    words = lines[3 + shot.question].words().list()
    expect words[0] == "{shot.question + 1}" and words[2] == "{shot.angle}°"

    var names = Set<Text>()
    for pixel, color in marked.pixels {
      if color == unmarked.pixels[pixel] and color.green > 2 {
        names.add(scope.slice.minerals[scope.mineral_at(shot.angle, pixel) else continue].name)
      }
    }

    // Garnet has no light to leave undimmed.
    expect names.keys() == if words[1] == "Garnet" { [] } else { [copy words[1]] }
  }
}

test "a grain is black at the angle that the key gives" {
  scope = scope_of([olivine])
  for index, grain in scope.slice.grains[..8] {
    angle = dark_angles(grain).trim_suffix("°").to_int() else panic("it has no twin")
    for pixel, color in scope.frame(angle).pixels {
      if scope.grain_at(angle, pixel) == u32(index) { expect color == picture.black }
    }
  }
}

fn glow(color: Rgb) -> Int { Int(color.red) + color.green + color.blue }

// Counts the grain's pixels that are much darker than they'll be after an eighth of a turn.
fn dark_area(scope: Microscope, grain: u32, angle: Angle) -> Int {
  (now, later) = (scope.frame(angle), scope.frame(angle + 45))
  var area = 0
  for pixel, color in now.pixels {
    if scope.grain_at(angle, pixel) != grain { continue }
    (column, row) = viewer.turned(scope.side, (pixel % scope.side, pixel / scope.side), 45)
    moved = row * scope.side + column
    if scope.grain_at(angle + 45, moved) == grain
        and 4 * glow(color) + 100 < glow(later.pixels[moved]) {
      area += 1
    }
  }

  area
}

test "a student can see some of each quiz grain go dark at each angle that the key gives" (
  seed: u32,
  twins: minerals.Twins,
  shape: Shape,
  is_coarse: Bool,
) {
  set_time_limit(120s)

  // The last mineral to crystallize is hemmed in, so some of its grains are lopsided.
  late = Mineral { ..albite, twins, shape, grain_mm: if is_coarse { 1.5 } else { 0.5 } }
  scope = scope_of([garnet, olivine, late], seed)
  for question in questions_of(scope, 99, 30, seed) {
    for word in dark_angles(scope.slice.grains[question.grain]).replace("°", " ").words() {
      angle = word.to_int() else continue
      expect dark_area(scope, question.grain, angle) >= 9  // A patch that's 3 wide.
    }
  }
}

test "twins have an angle each, and a mineral that doesn't split light has all of them" {
  grain = Grain { ..scope_of([albite]).slice.grains[0], host_direction: 30, twin_direction: -10 }
  expect dark_angles(Grain { ..grain, retardation: 200 }) == "60°, and its twin at 10°"
  expect dark_angles(Grain { ..grain, retardation: 0 }) == "every angle"
}

test "each row of the key describes its own question's grain" {
  scope = scope_of([garnet, olivine, albite])
  questions = questions_of(scope, 12)
  lines = text(scope, questions, census.of(scope), has_plain: false).lines()
  expect questions.size == 12
  for index, question in questions {
    grain = scope.slice.grains[question.grain]
    nm = grain.retardation
    order = if nm <= 550 { 1 } else { 2 }
    expect lines[3 + index].split_text("  ").map(cell => cell.trim()).filter(cell => cell != "")
      == [
        "{index + 1}",
        ["Garnet", "Olivine", "Albite"][grain.mineral],
        "{question.pause}°",
        if grain.mineral == 0 { "none" } else { "{nm.with_commas()} nm, order {order}" },
        dark_angles(grain),
      ]
  }
}

test "the table's proportions are given as percentages, whatever they add up to" {
  scope = scope_of([Mineral { ..garnet, proportion: 0.5 }, Mineral { ..olivine, proportion: 1 }])
  rows = share_table(scope, census.of(scope)).lines()
  expect rows[1].ends_with(" 33.3%") and rows[2].ends_with(" 66.7%")
}
