import ./samples { albite, biotite, garnet, magnetite, olivine, questions_of, scope_of }

test "the stage turns smoothly, and pauses once for each question" {
  step: Step = each(1, 5, 18, 30)
  questions = questions_of(scope_of([garnet, olivine, albite]), 6, step)
  reel = shots(questions, step, 7, has_plain: false)
  for number, shot in reel {
    expect shot.angle == number * step % 360
    expect shot.frame_count == if shot.is_pause { 7 } else { 1 }
  }

  turns = reel.chunks_by(shot => shot.question)
  expect turns.size == 6
  for number, turn in turns {
    expect turn.size >= 90 / step and turn.count(shot => shot.is_pause) == 1
    expect turn.last()
      == Shot { question: number, angle: questions[number].pause, is_pause: true, frame_count: 7 }
  }
}

test "each question begins with a whole plain turn, and the stage still never jumps" {
  step: Step = each(1, 5, 18, 30)
  questions = questions_of(scope_of([magnetite, biotite, albite]), 6, step)
  reel = shots(questions, step, 7, has_plain: true)
  for number, shot in reel { expect shot.angle == number * step % 360 }
  expect reel.filter(shot => shot.view is :crossed) == shots(questions, step, 7, has_plain: false)

  turns = reel.chunks_by(shot => shot.question)
  expect turns.size == 6
  for turn in turns {
    expect turn[..360 / step].all(
      shot => shot.view is :plain and not shot.is_pause and shot.frame_count == 1
    )
    expect turn[360 / step..].all(shot => shot.view is :crossed)
  }
}
