// The outline of a quiz grain: which pixels are near the grain's edge, and what color each becomes.
//
// `shown` has the grain that each pixel shows, in rows that are `side` long.
part proofs/outline

import ./dial
import ./picture { Rgb }
import ./stage { PictureSide }

// The yellow line's width in whole pixels. In the smallest pictures this is 0, and the line gets 1.
fn scaled_width(side: PictureSide) -> Int { side / 240 }

// The line has a black border, so that it shows against any color. Each of the two fades over its
// last pixel, and ends this many pixels beyond the line's width.
// - The yellow's end has to be at least 1, so that the whole line is at full strength.
// - The border's has to be about a pixel farther, so that some black shows.
// - The margin is the border's end rounded up. With less, the reach could cut the border square.
const yellow_end = 1.3
const border_end = 2.5
const reach_margin = 3

// No part of the outline is more than this many pixels across or down from its grain.
pub fn reach(side: PictureSide) -> Int {
  // The claims about the outline are in terms of this, so they'd allow any width without a limit.
  claim 240 * (result - 3) <= side

  scaled_width(side) + reach_margin
}

// Returns the color of a pixel that's this far outside the grain.
pub fn painted_over(behind: Rgb, side: PictureSide, squared_gap: Int) -> Rgb {
  claim if 0 <= squared_gap <= 1 { result == dial.highlight }

  width = F64(max(scaled_width(side), 1))
  gap = F64(squared_gap).sqrt()

  // Next to the grain, the yellow is at full strength, so nothing behind it shows.
  prove if 0 <= squared_gap <= 1 { width + yellow_end - gap >= 1.0 }
  bordered = behind.mixed(picture.black, width + border_end - gap)
  bordered.mixed(dial.highlight, width + yellow_end - gap)
}

type Distance = Int where -12 <= it <= 12

// How far a pixel is from one on the grain's edge.
pub data Gap { right: Distance, down: Distance }

pub fn Gap.squared(self) -> Int { @right * @right + @down * @down }

pub spec fn Gap.is_in_reach(self, side: PictureSide) -> Bool {
  -reach(side) <= @right <= reach(side) and -reach(side) <= @down <= reach(side)
}

// The pixel shows the grain, and one of the four beside it doesn't.
pub fn is_edge(shown: [u32?], side: PictureSide, grain: u32, pixel: Int) -> Bool {
  side <= pixel < shown.size - side
    and shown[pixel] == grain
    and not (shown[pixel - 1] == grain
      and shown[pixel + 1] == grain
      and shown[pixel - side] == grain
      and shown[pixel + side] == grain)
}

// The gap leads back from the pixel to the grain's edge.
pub spec fn leads_to_edge(
  shown: [u32?],
  side: PictureSide,
  grain: u32,
  pixel: Int,
  gap: Gap,
) -> Bool {
  gap.is_in_reach(side) and is_edge(shown, side, grain, pixel - gap.down * side - gap.right)
}

// No pixel within reach of this one has a longer gap than the one that leads here.
pub spec fn is_covered(gaps: [Gap?], side: PictureSide, pixel: Int) -> Bool {
  every down in -reach(side)..=reach(side) {
    every right in -reach(side)..=reach(side) {
      is_within(gaps, pixel + down * side + right, right * right + down * down)
    }
  }
}

pub spec fn is_within(gaps: [Gap?], pixel: Int, squared: Int) -> Bool {
  0 <= pixel < gaps.size and gaps[pixel] is some(gap) and gap.squared() <= squared
}

// Returns each pixel's shortest gap from the grain's edge, or none if that's out of reach.
pub fn gaps(shown: [u32?], side: PictureSide, grain: u32) -> List<Gap?> {
  claim result.size == shown.size
  claim every pixel, found in result {
    if found is some(gap) { leads_to_edge(shown, side, grain, pixel, gap) }
  }

  claim every pixel in 0..shown.size {
    if is_edge(shown, side, grain, pixel) { is_covered(result, side, pixel) }
  }

  var shortest: List<Gap?> = List.filled(shown.size, none)
  for pixel in 0..shown.size {
    if is_edge(shown, side, grain, pixel) { cover(edit shortest, side, pixel) }
  }

  shortest
}

// A pixel that's beside the grain, and not in it, has a gap of 1.
pub proof fn closes_in(
  shown: [u32?],
  side: PictureSide,
  grain: u32,
  found: [Gap?],
  pixel: Int,
  right: Int,
  down: Int,
) {
  spec inside = pixel - down * side - right

  require (right == 0 and (down == 1 or down == -1)) or (down == 0 and (right == 1 or right == -1))
  require 0 <= pixel < shown.size, side <= inside < shown.size - side
  require shown[inside] == grain, shown[pixel] != grain
  require if is_edge(shown, side, grain, inside) { is_covered(found, side, inside) }

  claim is_within(found, pixel, 1)
}

// Each gap is as it was, or is now a shorter one that leads to `center`.
spec fn is_shortened(before: [Gap?], after: [Gap?], side: PictureSide, center: Int) -> Bool {
  after.size == before.size and every pixel in 0..after.size {
    after[pixel] == before[pixel]
      or (after[pixel] is some(gap)
        and gap.is_in_reach(side)
        and pixel - gap.down * side - gap.right == center
        and not is_within(before, pixel, gap.squared()))
  }
}

// The dial is wider than the reach, so every pixel that's named here is in the picture.
fn cover(edit shortest: [Gap?], side: PictureSide, center: Int) {
  claim is_shortened(old shortest, shortest, side, center)
  claim is_covered(shortest, side, center)

  for down in -reach(side)..reach(side) + 1 {
    for right in -reach(side)..reach(side) + 1 {
      // Each row above this one is covered, and stays so.
      invariant every y in -reach(side)..down {
        every x in -reach(side)..=reach(side) {
          is_within(shortest, center + y * side + x, x * x + y * y)
        }
      }

      gap = Gap { right, down }
      pixel = center + down * side + right
      if shortest[pixel] is some(known) and known.squared() <= gap.squared() { continue }
      shortest[pixel] = gap
    }
  }
}
