// The order of the quiz's shots: for each question, the stage turns and then pauses.
import ./microscope { View }
import ./quiz { Question }
import ./stage { Angle, Step }

pub type PauseFrames = Int where 1 <= it <= 600

pub data Shot {
  question: Size,  // Its position in the quiz.
  angle: Angle,
  view: View = :crossed,
  is_pause: Bool,
  frame_count: Int,
}

// The stage starts at 0°, and turns by one step from each shot to the next. With `has_plain`,
// each question begins with a whole turn in plain light.
pub fn shots(
  questions: [Question],
  step: Step,
  pause_frames: PauseFrames,
  has_plain: Bool,
) -> List<Shot> {
  // Each question has one pause, in their order, at the angle where its grain's size was checked.
  claim result.filter(shot => shot.is_pause).size == questions.size
  claim every question, shot in result.filter(shot => shot.is_pause) {
    shot.question == question
      and shot.angle == questions[question].pause
      and shot.frame_count == pause_frames
  }

  // No pause is in plain light, so no plain frame is dimmed or repeated.
  claim every shot in result {
    if shot.view is :plain { has_plain and not shot.is_pause and shot.frame_count == 1 }
  }

  var all = List<Shot>(), angle: Angle = 0
  for question, asked in questions {
    if has_plain { all.append(plain_turn(question, angle, step)) }

    for _ in 0..(asked.pause - angle).floor_mod(360) / step {
      all.push(Shot { question, angle, is_pause: false, frame_count: 1 })
      angle = stage.turned(angle, u16(step))
    }

    all.push(Shot { question, angle: asked.pause, is_pause: true, frame_count: pause_frames })
    angle = stage.turned(asked.pause, u16(step))
  }

  all
}

pub fn plain_turn(question: Size, from: Angle, step: Step) -> List<Shot> {
  List.filled_by(360 / step, number => Shot {
    question,
    angle: stage.turned(from, u16(number * step)),
    view: :plain,
    is_pause: false,
    frame_count: 1,
  })
}
