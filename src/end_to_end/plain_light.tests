// What --plain adds to a lesson, and what it leaves the same.
import server/scenarios { read_file_bytes }
import ../dial
import ../minerals
import ../papers
import ../picture { Picture }
import ../samples
import ../viewer
import ./saved
import ./tables { columns }
import ./tool { printed_for, quick, run, with_table }

const colored_rock = """
  {columns},twins,color,color_across
  Magnetite,20,1,0,,#000000,
  Hornblende,40,2,0.023,simple,#46744a,#c5c67c
  Quartz,40,3,0.009,,,
  """

fn yellow_pixels(frame: Picture) -> List<Bool> {
  frame.pixels.map(color => color == dial.highlight)
}

test "--plain adds one turn in plain light, and says so after the loop" with scenarios {
  with_table(colored_rock, () => {
    expect printed_for("{quick} --plain")
      .contains("The loop has 12 frames.\nThe plain loop has 12 frames.\nThe quiz has")
    scope = samples.scope_of(minerals.parse(colored_rock))
    expect saved.frames("plain")
      == List.filled_by(12, number => scope.frame(30 * number, "", :plain))
    expect saved.frames("loop") == List.filled_by(12, number => scope.frame(30 * number))
  })
}

test "--plain puts an outlined plain turn before each question's frames" with scenarios {
  with_table(colored_rock, () => {
    printed = printed_for("{quick} --questions 3 --plain")
    expect run("{quick} --questions 3", "crossed").exit_code == 0
    (frames, plain_loop) = (saved.frames("quiz"), saved.frames("plain"))
    expect printed.contains("The quiz has 3 questions in {frames.size} frames.")
    for number, frame in frames {
      expect viewer.text_in(frame, :top_right) == "{30 * number % 360}°"
    }

    var crossed = List<Picture>(), start = 0
    for index, turn in frames.chunks_by(frame => viewer.text_in(frame, :top_left)) {
      expect viewer.text_in(turn[0], :top_left) == "Grain {index + 1}"
      expect yellow_pixels(turn[0]) == yellow_pixels(turn[12])

      // Only the caption and a thin outline differ from the plain loop, so nothing is dimmed.
      for number, frame in turn[..12] {
        unmarked = plain_loop[(start + number) % 12]
        changed = List.filled_by(200 * 200, pixel => frame.pixels[pixel] != unmarked.pixels[pixel])
        expect 200 < changed.count(is_changed => is_changed) < 2000
      }

      crossed.extend(turn[12..])
      start += turn.size
    }

    expect crossed.map(frame => frame.ppm()) == saved.files("crossed/quiz")
  })
}

test "--plain gives the students a chart and a line about it, and keeps the map and shares"
    with scenarios {
  with_table(colored_rock, () => {
    _ = printed_for("{quick} --plain")
    expect papers.charted_colors(saved.text("colors.svg"))
      == ["Hornblende #46744a #c5c67c", "Magnetite #000000 #000000", "Quartz #ffffff #ffffff"]

    expect run(quick, "crossed").exit_code == 0
    expect read_file_bytes("crossed/colors.svg") is none and saved.files("crossed/plain").is_empty()
    for name in ["key.svg", "key.txt"] {
      expect scenarios.read_file("crossed/{name}") == saved.text(name)
    }

    line =
      "\nIn plain light, with the upper filter out, the minerals have the colors in colors.svg.\n"
    expect saved.text("quiz.txt").count(line) == 1
    expect scenarios.read_file("crossed/quiz.txt") == saved.text("quiz.txt").replace(line, "")
  })
}
