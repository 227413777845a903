import ./minerals { Mineral }
import ./samples { albite, garnet, mineral_of, olivine, questions_of, scope_of }

// Tries the circle at every pixel.
pub fn fits_circle(shown: [u32?], side: Int, grain: u32, radius: Int) -> Bool {
  var offsets = List<Int>()
  for down in -radius..=radius {
    for right in -radius..=radius {
      if F64(right).hypot(F64(down)) <= F64(radius) { offsets.push(down * side + right) }
    }
  }

  for pixel in radius * (side + 1)..shown.size - radius * (side + 1) {
    if shown[pixel] == grain and offsets.all(offset => shown[pixel + offset] == grain) {
      return true
    }
  }

  false
}

test "no bright grain with two pixels to spare is left out, and no cramped one is let in" {
  (side, radius) = each((200, 6), (480, 8))
  scope = scope_of([garnet, olivine, albite], each(1, 2), side)
  asked = questions_of(scope, 99).map(question => question.grain)
  shown = List.filled_by(side * side, pixel => scope.grain_at(0, pixel))
  for index, grain in scope.slice.grains {
    if asked.has(u32(index)) {
      // Turning the stage moves an edge by less than a pixel.
      expect fits_circle(shown, side, u32(index), radius - 1)
    } else if grain.mineral == 0 or grain.cut >= 0.6 {
      expect not fits_circle(shown, side, u32(index), radius + 2)
    }
  }
}

test "a long, thin grain isn't asked about, though its area would do" {
  needles = Mineral { ..garnet, proportion: 1, shape: :lath, grain_mm: 0.3 }
  scope = scope_of([needles, Mineral { ..olivine, proportion: 49, grain_mm: 4 }])
  shown = List.filled_by(200 * 200, pixel => scope.grain_at(0, pixel))
  expect scope.slice.grains[0].mineral == 0 and shown.count(grain => grain == 0) > 113
  expect questions_of(scope, 99)
      .map(question => mineral_of(scope, question))
      .count(mineral => mineral == 0)
    == 0
}
