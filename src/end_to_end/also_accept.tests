// The key's "Also accept" column, and the line that counts the grains that have several answers.
import server/scenarios
import ./saved
import ./tables { columns, two_black_minerals }
import ./tool { printed_for, quick, with_table }

const five_questions =
  "Grew 52 grains.\nThe loop has 12 frames.\nThe quiz has 5 questions in 21 frames.\n"

test "the key accepts either of two black minerals for a black grain" with scenarios {
  with_table(two_black_minerals, () => {
    printed = printed_for("{quick} --questions 3")
    expect saved.text("key.txt").contains("""
      Grain  Mineral    Pauses at  Retardation      Dark at (and every 90° after)  Also accept
          1  Quartz          150°  206 nm, order 1  22°
          2  Garnet          270°  none             every angle                    Magnetite
          3  Magnetite        60°  none             every angle                    Garnet

      """)
    expect printed == """
      Grew 54 grains.
      The loop has 12 frames.
      The quiz has 3 questions in 15 frames.
      More than one mineral fits 2 of the quiz's grains.

      """
  })
}

test "several other answers are in the sheet's order" with scenarios {
  with_table("{columns}\nSpinel,0,1,0\nGarnet,100,1,0\nglass,0,1,0\nFluorite,0,1,0\n", () => {
    _ = printed_for(quick)
    expect saved.text("key.txt").count("  Fluorite or glass or Spinel\n") == 5
  })
}

test "a mica is accepted for the other only where their ranges overlap" with scenarios {
  schist = """
    {columns},twins,shape,grain_mm
    Garnet,10,1,0,none,blocky,0.9
    Magnetite,3,1,0,none,blocky,0.2
    Biotite,15,2,0.045,none,lath,0.3
    Muscovite,25,2,0.040,none,lath,0.3
    Plagioclase,12,3,0.009,striped,blocky,0.3
    Quartz,35,4,0.009,none,irregular,0.25
    """
  with_table(schist, () => {
    expect printed_for("--step 30 --pause 1 --size 400 --questions 12") == """
      Grew 196 grains.
      The loop has 12 frames.
      The quiz has 12 questions in 44 frames.
      More than one mineral fits 6 of the quiz's grains.

      """

    // Muscovite reaches only 1,200 nm.
    expect saved.answers()
        .map(answer => "{answer.mineral} {answer.retardation} {answer.others.join(" or ")}")
      == [
        "Garnet 0 Magnetite",
        "Biotite 1245 ",
        "Magnetite 0 Garnet",
        "Muscovite 1185 Biotite",
        "Plagioclase 262 ",
        "Quartz 195 ",
        "Plagioclase 243 ",
        "Biotite 1296 ",
        "Muscovite 917 Biotite",
        "Garnet 0 Magnetite",
        "Magnetite 0 Garnet",
        "Quartz 193 ",
      ]
  })
}

// In the next two tests, grain 2 shows 1,080 nm, and grain 5 shows 816.
test "both ends of a mineral's range fit" with scenarios {
  with_table("{columns}\nOlivine,100,1,0.036\nLow,0,1,0.0272\nHigh,0,1,0.060033\n", () => {
    // Low reaches 816 nm, and High allows 1,080 to 1,801.
    expect printed_for(quick)
      == five_questions + "More than one mineral fits 2 of the quiz's grains.\n"
    expect saved.other_answers() == ["", "High", "", "", "Low"]
  })
}

test "a nanometer beyond either end doesn't fit" with scenarios {
  with_table("{columns}\nOlivine,100,1,0.036\nLow,0,1,0.027167\nHigh,0,1,0.060067\n", () => {
    // Low reaches 815 nm, and High allows 1,081 to 1,802.
    expect printed_for(quick) == five_questions
    expect not saved.text("key.txt").contains("Also accept")
  })
}

test "twins tell two gray minerals apart, so there's no extra column or line" with scenarios {
  with_table("{columns},twins\nPlagioclase,50,1,0.009,striped\nQuartz,50,2,0.009,none\n", () => {
    expect printed_for(quick)
      == "Grew 65 grains.\nThe loop has 12 frames.\nThe quiz has 5 questions in 18 frames.\n"
    expect not saved.text("key.txt").contains("Also accept")
  })
}

test "a black grain's twins don't count, and a mineral that's only on the sheet fits"
    with scenarios {
  with_table("{columns},twins\nGarnet,100,1,0,none\nLeucite,0,1,0,striped\n", () => {
    expect printed_for(quick)
      == five_questions + "More than one mineral fits 5 of the quiz's grains.\n"
    expect saved.other_answers() == List.filled(5, "Leucite")
  })
}

test "two minerals that are the same pale gray are each accepted for the other" with scenarios {
  with_table("{columns}\nCalcite,60,2,0.172\nRutile,40,1,0.287\n", () => {
    expect printed_for(quick) == """
      Grew 59 grains.
      The loop has 12 frames.
      The quiz has 5 questions in 21 frames.
      More than one mineral fits 5 of the quiz's grains.

      """
    for answer in saved.answers() {
      expect answer.others.join(",")
        == if answer.mineral == "Rutile" { "Calcite" } else { "Rutile" }
    }
  })
}

test "a pale grain's twins still count, and a highest of just 3,300 nm isn't pale" with scenarios {
  rows = """
    {columns},twins
    Rutile,50,1,0.287,none
    Calcite,50,1,0.172,simple
    At,0,1,0.11,none
    Over,0,1,0.110034,simple
    """
  with_table(rows, () => {
    expect printed_for(quick) == """
      Grew 54 grains.
      The loop has 12 frames.
      The quiz has 5 questions in 21 frames.
      More than one mineral fits 3 of the quiz's grains.

      """
    for answer in saved.answers() {
      expect answer.others.join(",") == if answer.mineral == "Calcite" { "Over" } else { "" }
    }
  })
}

test "two minerals that both look black are each accepted for the other" with scenarios {
  (twins, frames) = each(("none", 10), ("striped", 11))
  with_table("{columns},twins\nGarnet,50,1,0,none\nLeucite,50,1,0.001,{twins}\n", () => {
    expect printed_for("{quick} --thickness 5 --questions 2") == """
      Grew 54 grains.
      The loop has 12 frames.
      The quiz has 2 questions in {frames} frames.
      More than one mineral fits 2 of the quiz's grains.

      """
    expect saved.other_answers().sorted() == ["Garnet", "Leucite"]
  })
}

test "plain light tells garnet from magnetite, and without it both are accepted" with scenarios {
  rows = "{columns},color\nGarnet,20,1,0,#f0c8c0\nMagnetite,15,1,0,#000000\nQuartz,65,2,0.009,\n"
  with_table(rows, () => {
    if each(true, false) {
      expect printed_for("{quick} --questions 3 --plain") == """
        Grew 54 grains.
        The loop has 12 frames.
        The plain loop has 12 frames.
        The quiz has 3 questions in 51 frames.

        """
      expect not saved.text("key.txt").contains("Also accept")
    } else {
      expect printed_for("{quick} --questions 3") == """
        Grew 54 grains.
        The loop has 12 frames.
        The quiz has 3 questions in 15 frames.
        More than one mineral fits 2 of the quiz's grains.

        """
      expect saved.other_answers() == ["", "Magnetite", "Garnet"]
    }
  })
}

test "colors that are 32 apart are alike, and 33 apart in color_across aren't" with scenarios {
  rows = """
    {columns},color,color_across
    Garnet,50,1,0,,
    Spinel,0,1,0,#DFDFDF,#dfdfdf
    Quartz,50,2,0.009,,
    Cordierite,0,2,0.009,,#deffff
    """
  with_table(rows, () => {
    expect printed_for("{quick} --plain") == """
      Grew 65 grains.
      The loop has 12 frames.
      The plain loop has 12 frames.
      The quiz has 5 questions in 80 frames.
      More than one mineral fits 2 of the quiz's grains.

      """
    for answer in saved.answers() {
      expect answer.others.join(",") == if answer.mineral == "Garnet" { "Spinel" } else { "" }
    }
  })
}

test "each color is compared with its own kind, and the retardation still has to fit"
    with scenarios {
  rows = """
    {columns},color,color_across
    Biotite,100,1,0.036,#6b4423,#e8d8a0
    Near,0,1,0.0272,#8b2443,#c8f880
    Far,0,1,0.036,#6b4444,#e8d8a0
    Swapped,0,1,0.036,#e8d8a0,#6b4423
    """
  with_table(rows, () => {
    expect printed_for("{quick} --plain") == """
      Grew 52 grains.
      The loop has 12 frames.
      The plain loop has 12 frames.
      The quiz has 5 questions in 81 frames.
      More than one mineral fits 1 of the quiz's grains.

      """
    expect saved.other_answers() == ["", "", "", "", "Near"]
  })
}

test "a black grain's colors still count, and a 60% limit of 11 nm isn't black" with scenarios {
  rows = """
    {columns},twins,color
    Garnet,50,1,0,none,#f0c8c0
    Spinel,50,1,0,none,#46744a
    Faint,0,1,0.0006,striped,#f0c8c0
    Dim,0,1,0.000634,none,#46744a
    """
  with_table(rows, () => {
    expect printed_for("{quick} --plain") == """
      Grew 54 grains.
      The loop has 12 frames.
      The plain loop has 12 frames.
      The quiz has 5 questions in 81 frames.
      More than one mineral fits 3 of the quiz's grains.

      """
    for answer in saved.answers() {
      expect answer.others.join(",") == if answer.mineral == "Garnet" { "Faint" } else { "" }
    }
  })
}
