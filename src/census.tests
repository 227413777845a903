import ./minerals { Mineral }
import ./picture
import ./samples { albite, garnet, olivine, scope_of }

test "the shares are close to the proportions that were asked for" {
  census = of(scope_of([garnet, olivine, albite], each(1..=4)))
  for mineral, asked in [200, 300, 500] { expect (census.share(mineral) - asked).abs() <= 10 }
  expect census.total == 25_448  // The pixels in a circle that's 180 wide.
}

test "a mineral's count is of the pixels that change when only its light does" {
  // Unless it's lined up with a filter, or on a boundary, a pixel of this mineral is lit.
  lit = scope_of([Mineral { ..garnet, birefringence: 0.2 }, olivine])
  dark = scope_of([garnet, olivine])
  census = of(dark)
  (lit_frame, dark_frame) = (lit.frame(0), dark.frame(0))
  var changed = 0
  for pixel, shown in census.map {
    if lit_frame.pixels[pixel] == dark_frame.pixels[pixel] { continue }
    expect shown == 0 and dark_frame.pixels[pixel] == picture.black
    changed += 1
  }

  expect census.counts[0] * 8 / 10 < changed <= census.counts[0]
}

test "a share is rounded to the nearest tenth of a percent" {
  census = Census { map: [0, 1, none, 1], counts: [1, 2, 0], total: 3 }
  expect [census.share(0), census.share(1), census.share(2)] == [333, 667, 0]
}
