import ./samples { Kinds, albite, garnet, olivine, similar_minerals }

test "the students' sheet lists the minerals by name, with a blank for each answer" {
  expect text([garnet, olivine, albite], 30, 2, has_plain: false) == """
    QUIZ

    This slice is 30 µm thick, and lies between crossed filters. It may have the minerals below.
    Watch the loop, and estimate the share of the view that each one covers.

    Mineral  Birefringence  Highest retardation  Twins    Share of the view
    Albite   0.009          270 nm, order 1      striped  ______ %
    Garnet   0              none                 none     ______ %
    Olivine  0.035          1,050 nm, order 2    none     ______ %

    Watch each outlined grain turn, and name its mineral when the stage pauses.
    An outlined grain shows from 60% to 100% of its mineral's highest retardation.
    The outline also goes around any other grains that lie inside the one that's asked about.
    The pause dims those. Name the grain that surrounds them, even if it's black.

    Grain 1: ______________________________

    Grain 2: ______________________________

    """
}

test "every sheet that has a question says how to read the outline, and no other does" (
  kinds: Kinds,
  thickness: light.Thickness,
  question_count: quiz.QuestionCount,
  has_plain: Bool,
) {
  rock = similar_minerals(kinds)
  expect text(rock, thickness, question_count, has_plain).count("""
    An outlined grain shows from 60% to 100% of its mineral's highest retardation.
    The outline also goes around any other grains that lie inside the one that's asked about.
    The pause dims those. Name the grain that surrounds them, even if it's black.

    """)
    == 1
  expect not text(rock, thickness, 0, has_plain).contains(each("outline", "pause"))
}
