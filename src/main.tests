// Runs the real main, and checks that a lesson's frames and papers agree. The tests of particular
// options, of refusals and of a failing disk are in end_to_end/.
import colors
import server/scenarios { CommandResult, read_file_bytes }
import ./end_to_end/saved
import ./end_to_end/tables { albite_rock, coarse_rock, columns }
import ./end_to_end/tool { printed_for, quick, run, small, with_table }
import ./papers
import ./picture { Rgb }
import ./samples
import ./viewer
import ./light

const graded_rock = """
  {columns},twins,grain_mm
  Olivine,30,2,0.035,none,0.6
  Garnet,20,1,0,none,0.6
  Augite,25,3,0.02,simple,0.7
  Albite,25,3,0.009,striped,0.7
  """

const graded = "--size 200 --step 30 --questions 6 --pause 2 --thickness 45"

// Returns how the light of these colors is divided among red, green and blue.
fn hue_of(shown: [Rgb]) -> [F64; 3] {
  var light = [0.0; 3]
  for color in shown {
    for channel, byte in [color.red, color.green, color.blue] {
      light[channel] += colors.srgb_to_linear(F64(byte) / 255.0)
    }
  }

  whole = light[0] + light[1] + light[2]
  [light[0] / whole, light[1] / whole, light[2] / whole]
}

test "the loop is one whole turn" with scenarios {
  with_table(albite_rock, () => {
    expect run(small).stdout.contains("The loop has 12 frames.")
    scope = samples.scope_of(minerals.parse(albite_rock))
    for number in 0..12 {
      expect read_file_bytes("out/loop/{number.zero_pad(5)}.ppm") == scope.frame(30 * number).ppm()
    }

    expect read_file_bytes("out/loop/00012.ppm") is none
  })
}

test "the quiz pauses by repeating a frame" with scenarios {
  with_table(albite_rock, () => {
    result = run(small)
    frames = saved.files("out/quiz")
    expect result.stdout.ends_with("The quiz has 2 questions in {frames.size} frames.\n")
      and result.stderr == ""
    expect frames.chunks_by(frame => frame).map(same => same.size).filter(size => size > 1)
      == [3, 3]
  })
}

test "the frames' numbers and angles are the key's" with scenarios {
  with_table(graded_rock, () => {
    _ = printed_for("{graded} --seed {each(1, 2)}")
    answers = saved.answers()
    expect answers.map(answer => answer.number) == [1, 2, 3, 4, 5, 6]

    // Each number stays up until the end of its pause, and the stage never skips a step.
    var expected = List<Text>(), angle = 0
    for answer in answers {
      while angle != answer.pause and expected.size < 100 {
        expected.push("Grain {answer.number} at {angle}°")
        angle = (angle + 30) % 360
      }

      expected.grow_by(2, "Grain {answer.number} at {angle}°")
      angle = (angle + 30) % 360
    }

    expect saved.frames("quiz")
        .map(frame => "{viewer.text_in(frame, :top_left)} at {viewer.text_in(frame, :top_right)}")
      == expected
  })
}

test "each pause outlines the grain that has its number on the map, and the key describes it"
    with scenarios {
  with_table(graded_rock, () => {
    _ = printed_for("{graded} --seed {each(1, 2, 3)}")
    (map, pauses, loop_frames) = (saved.text("key.svg"), saved.pauses(), saved.frames("loop"))
    (answers, mapped) = (saved.answers(), papers.mapped_minerals(map))
    expect answers.size == 6 and pauses.size == 6
    for index, answer in answers {
      badge = papers.badge(map, answer.number)
      expect mapped.get(badge) == answer.mineral

      inside = viewer.outlined_with(pauses[index], viewer.turned(200, badge, answer.pause)) else []
      expect inside.size >= 113  // A circle that's 12 wide.

      // Turning back rounds a few of the pixels at the edge into a neighbor.
      named = inside.count(
        place => mapped.get(viewer.turned(200, place, -answer.pause)) == answer.mineral
      )
      expect 10 * named >= 9 * inside.size

      shown = inside.map(((x, y)) => pauses[index].pixels[y * 200 + x])
      expect shown == inside.map(((x, y)) => loop_frames[answer.pause / 30].pixels[y * 200 + x])

      // It's the table's birefringence times 45 µm.
      highest = match answer.mineral {
        "Olivine" => 1575
        "Augite" => 900
        "Albite" => 405
        else => 0
      }

      expect highest * 6 / 10 <= answer.retardation <= highest
      if highest == 0 {
        expect shown.all(color => color == picture.black)
      } else {
        charted = hue_of([light.tint(answer.retardation).at(light.full)])
        for channel, part in hue_of(shown) { expect part.is_near(charted[channel], 0.01) }
      }
    }
  })
}

test "the map's legend gives the shares of its colors" with scenarios {
  with_table(graded_rock, () => {
    _ = printed_for(graded)
    map = saved.text("key.svg")
    mapped = papers.mapped_minerals(map)
    for name in ["Olivine", "Garnet", "Augite", "Albite"] {
      share = 100.0 * F64(mapped.count((_, mineral) => mineral == name)) / F64(mapped.size)
      expect map.contains(">{name}: {share.to_fixed(1)}%</text>")
    }
  })
}

test "the students' sheet is for the thickness and the questions that were saved" with scenarios {
  with_table(graded_rock, () => {
    _ = printed_for(graded)
    sheet = saved.text("quiz.txt")
    expect sheet.contains("This slice is 45 µm thick") and sheet.count(": ____") == 6
    expect sheet.contains("""
      Albite   0.009          405 nm, order 1      striped     ______ %
      Augite   0.02           900 nm, order 2      two halves  ______ %
      Garnet   0              none                 none        ______ %
      Olivine  0.035          1,575 nm, order 3    none        ______ %
      """)
  })
}

test "when a question's outline also rings lit crystals, the sheet says which grain to name"
    with scenarios {
  rows = "{columns},shape,grain_mm\nOlivine,15,1,0.036,blocky,0.6\nGlass,85,2,0,irregular,4\n"
  with_table(rows, () => {
    _ = printed_for("--step 30 --pause 1 --questions 1")
    expect saved.answers()[0].mineral == "Glass"
    expect saved.text("quiz.txt")
      .contains("Name the grain that surrounds them, even if it's black.")
  })
}

test "a striped grain that looks like two halves gives way to one that shows stripes"
    with scenarios {
  with_table(coarse_rock, () => {
    _ = printed_for("--step 30 --pause 1 --seed 111 --questions 3")
    expect saved.retardations("Microcline") == [191]
  })
}

test "a quiz that's cut short has a warning, and papers for the questions that it has"
    with scenarios {
  with_table("{columns},grain_mm\nA,1,1,0,4", () => {
    result = run(small)
    expect result.exit_code == 0 and result.stdout.contains("The quiz has 1 question in")
    expect result.stderr.contains("too few grains are clear enough for 2 questions")
    expect saved.answers().size == 1
    expect saved.text("quiz.txt").count(": ____") == 1
  })
}

test "a single grain and a single question are reported in the singular" with scenarios {
  with_table("{columns},grain_mm\nGlass,100,1,0,4\n", () => {
    expect run(quick) == CommandResult {
      exit_code: 0,
      stdout: "Grew 1 grain.\nThe loop has 12 frames.\nThe quiz has 1 question in 5 frames.\n",
      stderr: "rockslice: too few grains are clear enough for 5 questions. Try another --seed or grain_mm.\n",
    }
  })
}

test "a rock of specks gets its loop, an empty quiz and a warning" with scenarios {
  with_table("{columns},grain_mm\nA,1,1,0.01,0.05", () => {
    result = run(small)
    expect result.exit_code == 0 and result.stdout.contains("0 questions in 0 frames")
    expect result.stderr.contains("too few grains are clear enough for 2 questions")
    expect read_file_bytes("out/loop/00011.ppm") is not none
    expect saved.text("key.txt").contains("No grain was clear enough to ask about.")
    expect not saved.text("quiz.txt").contains("Grain")
    expect not saved.text("quiz.txt").contains("outlined grain")
  })
}
