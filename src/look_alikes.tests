// These read the other answers from the key's text, so they also check that it prints them.
import random
import ./census
import ./key
import ./microscope
import ./papers
import ./samples { Kinds, olivine, questions_of, scope_of, similar_minerals }
import ./sheet

// To an eye, everything up to 10 nm is the same black, and everything over 3,300 the same gray.
fn look(retardation: Int) -> Int { retardation.clamp(10, 3301) }

test "the key accepts just the minerals that a student can't rule out by the sheet" (
  seed: u32,
  kinds: Kinds,
  thickness: light.Thickness,
) {
  set_time_limit(120s)
  var rng = random.new(seed)
  scope = microscope.prepare(edit rng, similar_minerals(kinds), 200, thickness)
  questions = quiz.choose(edit rng, scope, 30, 12)
  key_text = key.text(scope, questions, census.of(scope), has_plain: false)
  choices =
    papers.choices(sheet.text(scope.slice.minerals, thickness, questions.size, has_plain: false))
  answers = papers.answers(key_text)
  for answer in answers {
    own = choices.first_where(choice => choice.mineral == answer.mineral) else panic("it's listed")
    shown = look(answer.retardation)
    possible = choices
      .filter(choice => look(choice.highest * 6 / 10) <= shown <= look(choice.highest))
      .filter(choice => shown == look(0) or choice.twins == own.twins)
      .map(choice => choice.mineral)

    // The sheet's rule never leads a student away from the true mineral.
    expect possible.has(answer.mineral)
    expect answer.others == possible.filter(name => name != answer.mineral)
  }

  expect key_text.contains("Also accept") == answers.any(answer => not answer.others.is_empty())
}

test "with plain light, another mineral has to be within 32 in each primary of both colors" {
  (changed, gap) = (each(0..6), each(-33, -32, 32, 33))
  values = List.filled_by(6, at => u8(if at == changed { 100 + gap } else { 100 }))
  gray = Rgb { red: 100, green: 100, blue: 100 }
  own = Mineral { ..olivine, color: gray, color_across: gray }
  other = Mineral {
    ..own,
    name: "Other",
    proportion: 0,
    color: Rgb { red: values[0], green: values[1], blue: values[2] },
    color_across: Rgb { red: values[3], green: values[4], blue: values[5] },
  }

  // Its colors are right, but it doesn't split light enough.
  weak = Mineral { ..own, name: "Weak", proportion: 0, birefringence: 0.001 }
  scope = scope_of([own, other, weak])
  questions = questions_of(scope, 1, 30)
  for has_plain in [false, true] {
    key_text = key.text(scope, questions, census.of(scope), has_plain)
    expect papers.answers(key_text)[0].others.join(",")
      == if has_plain and gap.abs() == 33 { "" } else { "Other" }
  }
}
