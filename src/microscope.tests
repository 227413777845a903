import colors
import ./samples { albite, garnet, olivine, scope_of }

test "a quarter turn gives the same picture turned, at odd and even sizes" {
  side = each(200, 201)
  scope = scope_of([garnet, olivine, albite], side: side)
  for angle in [0, 1, 44, 89, 135, 269, 359] {
    (before, after) = (scope.frame(angle), scope.frame((angle + 90) % 360))
    for pixel, color in before.pixels {
      (column, row) = (pixel % side, pixel / side)
      if stage.is_in_field(side, column, row) {
        expect after.pixels[column * side + side - 1 - row] == color
      }
    }
  }
}

test "garnet stays black, while each other grain goes dark and lights up" {
  scope = scope_of([garnet, olivine])
  var darkest = scope.slice.grains.map(_ => 765), brightest = scope.slice.grains.map(_ => 0)
  for angle in 0..90 {
    var peaks = Map<u32, Int>()
    for pixel, color in scope.frame(angle).pixels {
      edit peak = peaks.get_or_insert(scope.grain_at(angle, pixel) else continue, 0)
      peak = max(peak, Int(color.red) + color.green + color.blue)
    }

    for grain, peak in peaks {
      darkest[grain] = min(darkest[grain], peak)
      brightest[grain] = max(brightest[grain], peak)
    }
  }

  for index, grain in scope.slice.grains {
    if grain.mineral == 0 { expect brightest[index] == 0 }

    // A speck can fall between the pixels, or be all boundary.
    if scope.slice.cells.count(cell => cell?.grain == u32(index)) < 200 { continue }
    expect darkest[index] == 0
    if grain.retardation >= 200 { expect brightest[index] > 200 }
  }
}

test "an untwinned crystal is dark when its length is level or upright" {
  cell = Cell { grain: 0, twin_part: 0, clarity: 255 }
  grain = Grain { ..scope_of([olivine]).slice.grains[0], tint: light.tint(250), host_direction: 20 }
  for angle in 0..360 {
    expect (color_of(grain, cell, angle) == picture.black) == [70, 160, 250, 340].has(angle)
  }
}

test "there's rock under the whole field of view at every angle" {
  scope = scope_of([garnet], side: each(200, 203))
  for angle in 0..90 {
    for pixel in 0..scope.side * scope.side {
      expect (scope.cell_at(angle, pixel) is not none)
        == stage.is_in_field(scope.side, pixel % scope.side, pixel / scope.side)
    }
  }
}

test "each pixel passes the light that the plain formula gives" {
  scope = scope_of([garnet, olivine, albite])
  angle = each(0, 20, 137, 355)
  tints = scope.slice.grains.map(
    grain => light.tint(light.retardation([0.0, 0.035, 0.009][grain.mineral], 30, grain.cut))
  )
  for pixel, color in scope.frame(angle).pixels {
    cell = scope.cell_at(angle, pixel) else continue
    (grain, tint) = (scope.slice.grains[cell.grain], tints[cell.grain])
    host = (2.0 * F64(grain.host_direction + angle)).to_radians().sin().powi(2)
    twin = (2.0 * F64(grain.twin_direction + angle)).to_radians().sin().powi(2)
    passed = (host + (twin - host) * F64(cell.twin_part) / 255.0) * F64(cell.clarity) / 255.0
    for (shown, most) in [
      (color.red, tint.red),
      (color.green, tint.green),
      (color.blue, tint.blue),
    ] {
      // Rounding to a byte can change the light by 0.0045, and rounding to levels by 0.001.
      expect colors.srgb_to_linear(F64(shown) / 255.0).is_near(passed * F64(most) / 4095.0, 0.0055)
    }
  }
}
