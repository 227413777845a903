import colors
import random
import ./samples { albite, biotite, garnet, magnetite, olivine, scope_of }

test "a quarter turn gives the same picture turned, at odd and even sizes" {
  side = each(200, 201)
  scope = scope_of([garnet, olivine, albite], side: side)
  for angle in [0, 1, 44, 89, 135, 269, 359] {
    (before, after) = (scope.frame(angle), scope.frame((angle + 90) % 360))
    for pixel, color in before.pixels {
      (column, row) = (pixel % side, pixel / side)
      if stage.is_in_field(side, column, row) {
        expect after.pixels[column * side + side - 1 - row] == color
      }
    }
  }
}

test "garnet stays black, while each other grain goes dark and lights up" {
  scope = scope_of([garnet, olivine])
  var darkest = scope.slice.grains.map(_ => 765), brightest = scope.slice.grains.map(_ => 0)
  for angle in 0..90 {
    var peaks = Map<u32, Int>()
    for pixel, color in scope.frame(angle).pixels {
      edit peak = peaks.get_or_insert(scope.grain_at(angle, pixel) else continue, 0)
      peak = max(peak, Int(color.red) + color.green + color.blue)
    }

    for grain, peak in peaks {
      darkest[grain] = min(darkest[grain], peak)
      brightest[grain] = max(brightest[grain], peak)
    }
  }

  for index, grain in scope.slice.grains {
    if grain.mineral == 0 { expect brightest[index] == 0 }

    // A speck can fall between the pixels, or be all boundary.
    if scope.slice.cells.count(cell => cell?.grain == u32(index)) < 200 { continue }
    expect darkest[index] == 0
    if grain.retardation >= 200 { expect brightest[index] > 200 }
  }
}

test "an untwinned crystal is dark when its length is level or upright" {
  cell = Cell { grain: 0, twin_part: 0, clarity: 255 }
  grain = Grain { ..scope_of([olivine]).slice.grains[0], tint: light.tint(250), host_direction: 20 }
  for angle in 0..360 {
    expect (crossed_color(grain, cell, angle) == picture.black) == [70, 160, 250, 340].has(angle)
  }
}

test "there's rock under the whole field of view at every angle" {
  scope = scope_of([garnet], side: each(200, 203))
  for angle in 0..90 {
    for pixel in 0..scope.side * scope.side {
      expect (scope.cell_at(angle, pixel) is not none)
        == stage.is_in_field(scope.side, pixel % scope.side, pixel / scope.side)
    }
  }
}

test "each pixel passes the light that the textbook formula gives" {
  scope = scope_of([garnet, olivine, albite])
  angle = each(0, 20, 137, 355)
  tints = scope.slice.grains.map(
    grain => light.tint(light.retardation([0.0, 0.035, 0.009][grain.mineral], 30, grain.cut))
  )
  for pixel, color in scope.frame(angle).pixels {
    cell = scope.cell_at(angle, pixel) else continue
    (grain, tint) = (scope.slice.grains[cell.grain], tints[cell.grain])
    host = (2.0 * F64(grain.host_direction + angle)).to_radians().sin().powi(2)
    twin = (2.0 * F64(grain.twin_direction + angle)).to_radians().sin().powi(2)
    passed = (host + (twin - host) * F64(cell.twin_part) / 255.0) * F64(cell.clarity) / 255.0
    for (shown, most) in [
      (color.red, tint.red),
      (color.green, tint.green),
      (color.blue, tint.blue),
    ] {
      // Rounding to a byte can change the light by 0.0045, and rounding to levels by 0.001.
      expect colors.srgb_to_linear(F64(shown) / 255.0).is_near(passed * F64(most) / 4095.0, 0.0055)
    }
  }
}

test "in plain light, a half turn gives the same picture turned, and magnetite stays black" {
  side = each(200, 201)
  scope = scope_of([magnetite, biotite, albite], side: side)
  for angle in [0, 1, 44, 90, 179, 180, 359] {
    before = scope.frame(angle, view: :plain)
    after = scope.frame((angle + 180) % 360, view: :plain)
    for pixel, color in before.pixels {
      mineral = scope.mineral_at(angle, pixel) else continue
      expect after.pixels[side * side - 1 - pixel] == color
      expect (color == picture.black) == (mineral == 0)
    }
  }
}

fn linear(color: Rgb) -> List<F64> {
  [color.red, color.green, color.blue].map(byte => colors.srgb_to_linear(F64(byte) / 255.0))
}

test "in plain light, each pixel mixes its mineral's colors by its grain's length and cut" (
  color: Rgb,
  color_across: Rgb,
  twins: minerals.Twins,
  angle: Angle,
) {
  set_time_limit(120s)
  listed = [magnetite, biotite, Mineral { ..albite, twins, color, color_across }]
  scope = scope_of(listed)
  for pixel, shown in scope.frame(angle, view: :plain).pixels {
    cell = scope.cell_at(angle, pixel) else continue
    grain = scope.slice.grains[cell.grain]
    (level, upright) =
      (linear(listed[grain.mineral].color), linear(listed[grain.mineral].color_across))

    // The length is halfway between the twins.
    length = F64(grain.host_direction + grain.twin_direction) / 2.0 + F64(angle)
    part = length.to_radians().sin().powi(2) * grain.cut
    for channel, amount in linear(shown) {
      mixed = level[channel] * (1.0 - part) + upright[channel] * part

      // Rounding to a byte can change the light by 0.0045, and rounding to levels by 0.001.
      expect amount.is_near(mixed * F64(cell.clarity) / 255.0, 0.0055)
    }
  }
}

test "the thickness doesn't change the plain view, which has the crossed view's dial" {
  var rng = random.new(1)
  thick = prepare(edit rng, [magnetite, biotite], 200, 100)
  (plain, crossed) = (thick.frame(35, "Grain 1", :plain), thick.frame(35, "Grain 1"))
  expect plain == scope_of([magnetite, biotite]).frame(35, "Grain 1", :plain)
  for pixel, color in plain.pixels {
    if thick.grain_at(35, pixel) is none { expect color == crossed.pixels[pixel] }
  }
}

test "a mineral's colors don't tint the crossed view" {
  colorless = Mineral { ..biotite, color: picture.white, color_across: picture.white }
  expect scope_of([magnetite, biotite]).frame(20) == scope_of([garnet, colorless]).frame(20)
}
