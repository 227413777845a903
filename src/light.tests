// Names a color roughly, as someone who reads a chart would.
fn color_name(retardation: Nanometers) -> Str {
  color = tint(retardation).at(full)
  (red, green, blue) = (Int(color.red), Int(color.green), Int(color.blue))
  (least, most) = (min(red, min(green, blue)), max(red, max(green, blue)))
  if most - least < 50 {
    return if most < 40 { "black" } else if most < 220 { "gray" } else { "white" }
  }

  middle = (least + most) / 2
  match (red > middle, green > middle, blue > middle) {
    (true, true, _) => "yellow"
    (true, false, false) => "red"
    (true, false, true) => "magenta"
    (false, true, false) => "green"
    (false, _, _) => "blue"
  }
}

test "the tints follow the Michel-Lévy chart" {
  expect [0, 100, 250, 350, 540, 650, 800, 900, 1080, 1180, 1300].map(nm => color_name(nm)) == [
    "black", "gray", "white", "yellow", "magenta", "blue", "green", "yellow", "magenta", "blue",
    "green",
  ]
}

test "high orders wash out to half of the lamp's white, however high they go" {
  color = tint(250 * each(24..=400))
  expect [color.red, color.green, color.blue].all(amount => (amount - full / 2).abs() < 60)
}

test "quartz in a standard slice is first-order, and olivine is second-order" {
  expect retardation(0.009, 30, 1.0) == 270 and color_order(270) == 1
  expect retardation(0.036, 30, 1.0) == 1080 and color_order(1080) == 2
  expect retardation(0.036, 60, 0.25) == 540
  expect retardation(1.0, 100, 1.0) == 100_000
}

test "a crystal is dark in line with a filter, and brightest halfway between the two" {
  expect brightness(each(-90, 0, 90, 180, 270)) == 0
  expect brightness(each(-45, 45, 135)) == full
  expect brightness(15) == 1024 and brightness(30) == 3071
}

test "a crystal brightens steadily, and dims in the same way" {
  degrees = each(0..45)
  expect brightness(degrees) < brightness(degrees + 1)
  expect brightness(degrees) == brightness(90 - degrees)
}

// The CIE 1931 observer's published x, y and z, in thousandths, for each 10 nm from 390 to 710.
const observer = [
  (4, 0, 20),
  (14, 0, 68),
  (44, 1, 207),
  (134, 4, 646),
  (284, 12, 1386),
  (348, 23, 1747),
  (336, 38, 1772),
  (291, 60, 1669),
  (195, 91, 1288),
  (96, 139, 813),
  (32, 208, 465),
  (5, 323, 272),
  (9, 503, 158),
  (63, 710, 78),
  (166, 862, 42),
  (290, 954, 20),
  (433, 995, 9),
  (595, 995, 4),
  (762, 952, 2),
  (916, 870, 2),
  (1026, 757, 1),
  (1062, 631, 1),
  (1003, 503, 0),
  (854, 381, 0),
  (642, 265, 0),
  (448, 175, 0),
  (284, 107, 0),
  (165, 61, 0),
  (87, 32, 0),
  (47, 17, 0),
  (23, 8, 0),
  (11, 4, 0),
  (6, 2, 0),
]

// Returns the part of the lamp's light that's passed, for the primary with this mix of x, y and z.
fn passed_by_table(retardation: Nanometers, mix: [F64; 3]) -> F64 {
  var passed = 0.0, whole = 0.0
  for index, (x, y, z) in observer {
    response = mix[0] * F64(x) + mix[1] * F64(y) + mix[2] * F64(z)
    phase = 2.0 * pi * F64(retardation) / F64(390 + 10 * index)
    passed += response * (1.0 - phase.cos()) / 2.0
    whole += response
  }

  (passed / whole).clamp(0.0, 1.0)
}

test "the first five orders' tints are those that the published observer gives" {
  for nm in 0..=2750 by 10 {
    color = tint(nm)
    for (amount, mix) in [
      (color.red, [3.24, -1.537, -0.499]),
      (color.green, [-0.969, 1.876, 0.042]),
      (color.blue, [0.056, -0.204, 1.057]),
    ] {
      expect (F64(amount) / F64(full)).is_near(passed_by_table(nm, mix), 0.02)
    }
  }
}

test color_order {
  1    => 1
  550  => 1
  551  => 2
  1100 => 2
  1101 => 3
}

test "in plain light, a crystal has exactly its color when level, and the other when upright" {
  byte = u8(each(0..=255))
  color = Rgb { red: byte, green: 255 - byte, blue: byte ^ 85 }
  across = Rgb { red: color.green, green: color.blue, blue: color.red }
  for degrees in [-180, 0, 180, 360] {
    expect plain_tint(color, across, 1.0, degrees).at(full) == color
    expect plain_tint(color, across, 1.0, degrees + 90).at(full) == across
  }
}

test "a crystal with one color, or that's cut to show no birefringence, keeps its color" (
  color: Rgb,
  across: Rgb,
  cut: Cut,
  degrees: i16,
) {
  expect plain_tint(color, across, 0.0, degrees).at(full) == color
  expect plain_tint(color, color, cut, degrees).at(full) == color
}

test "colors mix in linear light, where a quarter of white is 137 and not 64" {
  (cut, degrees) = each((1.0, 30), (1.0, -30), (0.5, 45), (0.25, 90))
  expect "{plain_tint(picture.black, picture.white, cut, degrees).at(full)}" == "#898989"
}
