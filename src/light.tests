// Names a color roughly, as someone who reads a chart would.
fn color_name(retardation: Nanometers) -> Str {
  color = tint(retardation).at(full)
  (red, green, blue) = (Int(color.red), Int(color.green), Int(color.blue))
  (least, most) = (min(red, min(green, blue)), max(red, max(green, blue)))
  if most - least < 50 {
    return if most < 40 { "black" } else if most < 220 { "gray" } else { "white" }
  }

  middle = (least + most) / 2
  match (red > middle, green > middle, blue > middle) {
    (true, true, _) => "yellow"
    (true, false, false) => "red"
    (true, false, true) => "magenta"
    (false, true, false) => "green"
    (false, _, _) => "blue"
  }
}

test "the tints follow the Michel-Lévy chart" {
  expect [0, 100, 250, 350, 540, 650, 800, 900, 1080, 1180, 1300].map(nm => color_name(nm)) == [
    "black", "gray", "white", "yellow", "magenta", "blue", "green", "yellow", "magenta", "blue",
    "green",
  ]
}

test "high orders wash out to half of the lamp's white, however high they go" {
  color = tint(250 * each(24..=400))
  expect [color.red, color.green, color.blue].all(amount => (amount - full / 2).abs() < 60)
}

test "quartz in a standard slice is first-order, and olivine is second-order" {
  expect retardation(0.009, 30, 1.0) == 270 and color_order(270) == 1
  expect retardation(0.036, 30, 1.0) == 1080 and color_order(1080) == 2
  expect retardation(0.036, 60, 0.25) == 540
  expect retardation(1.0, 100, 1.0) == 100_000
}

test "a crystal is dark in line with a filter, and brightest halfway between the two" {
  expect brightness(each(-90, 0, 90, 180, 270)) == 0
  expect brightness(each(-45, 45, 135)) == full
  expect brightness(15) == 1024 and brightness(30) == 3071
}

test "a crystal brightens steadily, and dims in the same way" {
  degrees = each(0..45)
  expect brightness(degrees) < brightness(degrees + 1)
  expect brightness(degrees) == brightness(90 - degrees)
}
