// The quiz's frames: the stage turns with a grain outlined, and then pauses on it.
import parallel
import ./dial
import ./microscope { Microscope }
import ./picture { Picture }
import ./quiz { Question }
import ./stage { Angle, Step }

pub type PauseFrames = Int where 1 <= it <= 600

pub data Shot {
  question: Size,  // Its position in the quiz.
  angle: Angle,
  is_pause: Bool,
  frame_count: Int,
}

// The stage starts at 0°, and turns by one step from each shot to the next.
pub fn shots(questions: [Question], step: Step, pause_frames: PauseFrames) -> List<Shot> {
  var all = List<Shot>(), angle: Angle = 0
  for question, asked in questions {
    for _ in 0..(asked.pause - angle).floor_mod(360) / step {
      all.push(Shot { question, angle, is_pause: false, frame_count: 1 })
      angle = stage.turned(angle, u16(step))
    }

    all.push(Shot { question, angle: asked.pause, is_pause: true, frame_count: pause_frames })
    angle = stage.turned(asked.pause, u16(step))
  }

  all
}

// The outline is outside the grain, so that it hides none of it. A pause also dims all the others.
pub fn draw(scope: Microscope, questions: [Question], shot: Shot) -> Picture {
  grain = questions[shot.question].grain
  plain = scope.frame(shot.angle, "Grain {shot.question + 1}")
  shown = parallel.filled_by(plain.pixels.size, pixel => scope.grain_at(shot.angle, pixel))
  width = F64(max(scope.side / 240, 1))
  gaps = gaps_to(grain, shown, scope.side, scope.side / 240 + 3)
  pixels = parallel.filled_by(shown.size, pixel => {
    color = plain.pixels[pixel]
    if shown[pixel] == grain { return color }
    is_dimmed = shot.is_pause and shown[pixel] is not none
    behind = if is_dimmed { color.mixed(picture.black, 0.55) } else { color }
    if not gaps[pixel].is_finite() { return behind }

    // The line has a black border, so that it shows against any color.
    bordered = behind.mixed(picture.black, width + 2.5 - gaps[pixel])
    bordered.mixed(dial.highlight, width + 1.3 - gaps[pixel])
  })

  Picture { side: scope.side, pixels }
}

// Returns each pixel's distance to the grain. That's exact up to `reach`, and may be infinite
// beyond.
fn gaps_to(grain: u32, shown: [u32?], side: Int, reach: Int) -> List<F64> {
  var gaps = List.filled(shown.size, F64.infinity())
  for pixel, each_grain in shown {
    // The dial is wider than the reach, so every pixel that's named here is in the picture.
    if each_grain != grain { continue }
    if [-1, 1, -side, side].all(offset => shown[pixel + offset] == grain) { continue }
    for down in -reach..=reach {
      for right in -reach..=reach {
        edit gap = gaps[pixel + down * side + right]
        gap = min(gap, F64(right * right + down * down).sqrt())
      }
    }
  }

  gaps
}
