import ./minerals { Mineral }
import ./samples { albite, biotite, garnet, magnetite, olivine, questions_of, scope_of }

test "the outline goes all the way around the grain, and a pause dims only the rest" {
  scope = scope_of([garnet, olivine, albite])
  questions = questions_of(scope, 6, 30)
  for shot in reel.shots(questions, 30, 1, has_plain: false) {
    marked = draw(scope, questions, shot)
    unmarked = scope.frame(shot.angle, "Grain {shot.question + 1}")
    grain = questions[shot.question].grain
    is_in_grain = List.filled_by(200 * 200, pixel => scope.grain_at(shot.angle, pixel) == grain)
    var dimmed = 0
    for pixel in 200..199 * 200 {
      if is_in_grain[pixel] {
        expect marked.pixels[pixel] == unmarked.pixels[pixel]
      } else if [-1, 1, -200, 200].any(offset => is_in_grain[pixel + offset]) {
        expect marked.pixels[pixel] == dial.highlight
      } else if marked.pixels[pixel].green < unmarked.pixels[pixel].green {
        dimmed += 1
      }
    }

    expect (dimmed > 10_000) == shot.is_pause
  }
}

test "a grain that fills the view is outlined on the dial" {
  scope = scope_of([Mineral { ..garnet, grain_mm: 4 }])
  questions = questions_of(scope, 6, 30)
  expect scope.slice.grains.size == 1 and questions.size == 1
  expect draw(scope, questions, reel.shots(questions, 30, 1, has_plain: false)[0]).pixels[100 * 200
      + 9]
    == dial.highlight
}

test "a plain quiz frame repeats after a half turn, with its outline" {
  side = each(200, 201)
  scope = scope_of([magnetite, biotite, albite], side: side)
  questions = questions_of(scope, 6, 30)
  for question in 0..questions.size {
    frames = reel.plain_turn(question, 60, 30).map(shot => draw(scope, questions, shot))
    for pixel in 0..side * side {
      if not stage.is_in_field(side, pixel % side, pixel / side) { continue }
      for number in 0..6 {
        expect frames[number + 6].pixels[side * side - 1 - pixel] == frames[number].pixels[pixel]
      }
    }
  }
}
