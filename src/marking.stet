// Draws the quiz's frames, which mark the grain that's asked about with an outline and dimming.
part proofs/marking

import parallel
import ./dial
import ./microscope { Microscope }
import ./outline { Gap }
import ./picture { Picture, Rgb }
import ./quiz { Question }
import ./reel { Shot }
import ./stage { Angle, PictureSide }

// Some pixel of the grain is within the outline's reach of this one.
pub spec fn is_near(scope: Microscope, angle: Angle, grain: u32, pixel: Int) -> Bool {
  any gap: Gap {
    gap.is_in_reach(scope.side)
      and shows(scope, angle, grain, pixel - gap.down * scope.side - gap.right)
  }
}

// The pixel is above, below or beside one of the grain's.
pub spec fn touches(scope: Microscope, angle: Angle, grain: u32, pixel: Int) -> Bool {
  shows(scope, angle, grain, pixel - 1)
    or shows(scope, angle, grain, pixel + 1)
    or shows(scope, angle, grain, pixel - scope.side)
    or shows(scope, angle, grain, pixel + scope.side)
}

pub spec fn shows(scope: Microscope, angle: Angle, grain: u32, pixel: Int) -> Bool {
  0 <= pixel < scope.side * scope.side and scope.grain_at(angle, pixel) == grain
}

// The outline is outside the grain, so that it hides none of it. A pause also dims all the others.
pub fn draw(scope: Microscope, questions: [Question], shot: Shot) -> Picture {
  claim result.side == scope.side

  spec asked = questions[shot.question].grain

  // The grain that's asked about looks just as it does in that view's loop.
  claim if scope.frame(shot.angle, "Grain {shot.question + 1}", shot.view) returns view {
    every pixel in 0..scope.side * scope.side {
      if shows(scope, shot.angle, asked, pixel) { result.pixels[pixel] == view.pixels[pixel] }
    }
  }

  // The outline has no holes.
  claim every pixel in 0..scope.side * scope.side {
    if not shows(scope, shot.angle, asked, pixel) and touches(scope, shot.angle, asked, pixel) {
      result.pixels[pixel] == dial.highlight
    }
  }

  // Nothing else is outlined, a pause dims the other grains, and the caption counts from 1.
  claim if scope.frame(shot.angle, "Grain {shot.question + 1}", shot.view) returns view {
    every pixel in 0..scope.side * scope.side {
      if not is_near(scope, shot.angle, asked, pixel) {
        if shot.is_pause and scope.grain_at(shot.angle, pixel) is not none {
          is_dimmed(result.pixels[pixel], view.pixels[pixel])
        } else {
          result.pixels[pixel] == view.pixels[pixel]
        }
      }
    }
  }

  grain = questions[shot.question].grain
  unmarked = scope.frame(shot.angle, "Grain {shot.question + 1}", shot.view)
  shown = scope.grains_at(shot.angle)
  gaps = gaps_to(scope, shot.angle, grain, shown)
  pixels = parallel.filled_by(shown.size, pixel => {
    color = unmarked.pixels[pixel]
    if shown[pixel] == grain { return color }
    backdrop(color, shot.is_pause and shown[pixel] is not none, scope.side, gaps[pixel]?.squared())
  })

  prove every pixel in 0..shown.size {
    if not is_near(scope, shot.angle, grain, pixel) { gaps[pixel] is none }
  }

  prove every pixel in 0..shown.size {
    if not is_near(scope, shot.angle, grain, pixel) { shown[pixel] != grain }
  } by {
    spec zero = Gap { right: 0, down: 0 }
    prove zero.is_in_reach(scope.side)
    prove if shown[pixel] == grain {
      shows(scope, shot.angle, grain, pixel - zero.down * scope.side - zero.right)
    }
  }

  Picture { side: scope.side, pixels }
}

// This is `outline.gaps`, with its claims put in terms of what the microscope shows.
fn gaps_to(scope: Microscope, angle: Angle, grain: u32, shown: [u32?]) -> List<Gap?> {
  proved require shown.size == scope.side * scope.side
  proved require every pixel in 0..shown.size { shown[pixel] == scope.grain_at(angle, pixel) }

  claim result.size == shown.size
  claim every pixel in 0..shown.size {
    if result[pixel] is not none { is_near(scope, angle, grain, pixel) }
  }

  claim every pixel in 0..shown.size {
    if shown[pixel] != grain and touches(scope, angle, grain, pixel) {
      outline.is_within(result, pixel, 1)
    }
  }

  side = scope.side
  gaps = outline.gaps(shown, side, grain)
  prove every pixel in 0..shown.size {
    if shown[pixel] == grain { side <= pixel < shown.size - side }
  } by {
    stage.field_has_margin(side, pixel % side, pixel / side)
  }

  prove every pixel in 0..shown.size {
    if shown[pixel] != grain and touches(scope, angle, grain, pixel) {
      outline.is_within(gaps, pixel, 1)
    }
  } by {
    if shown[pixel] != grain {
      if shows(scope, angle, grain, pixel - 1) {
        outline.closes_in(shown, side, grain, gaps, pixel, 1, 0)
      }

      if shows(scope, angle, grain, pixel + 1) {
        outline.closes_in(shown, side, grain, gaps, pixel, -1, 0)
      }

      if shows(scope, angle, grain, pixel - side) {
        outline.closes_in(shown, side, grain, gaps, pixel, 0, 1)
      }

      if shows(scope, angle, grain, pixel + side) {
        outline.closes_in(shown, side, grain, gaps, pixel, 0, -1)
      }
    }
  }

  gaps
}

// Returns the color of a pixel that isn't in the grain.
fn backdrop(color: Rgb, dims: Bool, side: PictureSide, squared_gap: Int?) -> Rgb {
  claim if squared_gap is some(squared) and 0 <= squared <= 1 { result == dial.highlight }
  claim if squared_gap is none {
    if dims { is_dimmed(result, color) } else { result == color }
  }

  behind = if dims { dimmed(color) } else { color }
  outline.painted_over(behind, side, squared_gap else return behind)
}

fn dimmed(color: Rgb) -> Rgb {
  claim is_dimmed(result, color)

  color.mixed(picture.black, 0.55)
}

// Each primary is from 4 to 5 tenths of what it was, give or take a half for rounding.
pub spec fn is_dimmed(color: Rgb, was: Rgb) -> Bool {
  opaque
  4 * was.red - 5 <= 10 * color.red <= 5 * was.red + 5
    and 4 * was.green - 5 <= 10 * color.green <= 5 * was.green + 5
    and 4 * was.blue - 5 <= 10 * color.blue <= 5 * was.blue + 5
}
