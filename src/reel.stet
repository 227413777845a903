// The quiz's frames: the stage turns with a grain outlined, and then pauses on it.
import parallel
import ./dial
import ./microscope { Microscope }
import ./outline
import ./picture { Picture, Rgb }
import ./quiz { Question }
import ./stage { Angle, PictureSide, Step }

pub type PauseFrames = Int where 1 <= it <= 600

pub data Shot {
  question: Size,  // Its position in the quiz.
  angle: Angle,
  is_pause: Bool,
  frame_count: Int,
}

// The stage starts at 0°, and turns by one step from each shot to the next.
pub fn shots(questions: [Question], step: Step, pause_frames: PauseFrames) -> List<Shot> {
  var all = List<Shot>(), angle: Angle = 0
  for question, asked in questions {
    for _ in 0..(asked.pause - angle).floor_mod(360) / step {
      all.push(Shot { question, angle, is_pause: false, frame_count: 1 })
      angle = stage.turned(angle, u16(step))
    }

    all.push(Shot { question, angle: asked.pause, is_pause: true, frame_count: pause_frames })
    angle = stage.turned(asked.pause, u16(step))
  }

  all
}

// The outline is outside the grain, so that it hides none of it. A pause also dims all the others.
pub fn draw(scope: Microscope, questions: [Question], shot: Shot) -> Picture {
  grain = questions[shot.question].grain
  plain = scope.frame(shot.angle, "Grain {shot.question + 1}")
  shown = parallel.filled_by(plain.pixels.size, pixel => scope.grain_at(shot.angle, pixel))
  gaps = outline.gaps(shown, scope.side, grain)
  pixels = parallel.filled_by(shown.size, pixel => {
    color = plain.pixels[pixel]
    if shown[pixel] == grain { return color }
    is_dimmed = shot.is_pause and shown[pixel] is not none
    behind = if is_dimmed { color.mixed(picture.black, 0.55) } else { color }
    gap = gaps[pixel] else return behind
    outlined(behind, scope.side, gap.squared())
  })

  Picture { side: scope.side, pixels }
}

// The line has a black border, so that it shows against any color.
fn outlined(behind: Rgb, side: PictureSide, squared_gap: Int) -> Rgb {
  width = F64(max(side / 240, 1))
  gap = F64(squared_gap).sqrt()
  behind.mixed(picture.black, width + 2.5 - gap).mixed(dial.highlight, width + 1.3 - gap)
}
