// Finds the minerals that a student can't rule out for a quiz grain.
import ./light { Nanometers, Thickness }
import ./minerals { Mineral, Twins }
import ./picture { Rgb }
import ./quiz { Question }
import ./slice { Slice }

// Returns the other minerals that fit the question's grain, in the table's order. That includes any
// whose proportion is 0, since they're on the sheet too. With `has_plain`, the student has seen
// the grain's colors as well.
pub fn of(slice: Slice, question: Question, has_plain: Bool) -> List<Mineral> {
  spec asked = slice.grains[question.grain]
  spec answer = slice.minerals[asked.mineral]
  claim every mineral: Mineral {
    result.has(mineral)
      == (slice.minerals.has(mineral)
        and mineral.name != answer.name
        and fits(mineral, slice.thickness, asked.retardation, answer.twins)
        and if has_plain {
          is_alike(mineral.color, answer.color)
            and is_alike(mineral.color_across, answer.color_across)
        })
  }

  grain = slice.grains[question.grain]
  own = slice.minerals[grain.mineral]
  slice.minerals.filter(mineral => {
    mineral.name != own.name
      and fits(mineral, slice.thickness, grain.retardation, own.twins)
      and (not has_plain or has_like_colors(mineral, own))
  })
}

// Counts the questions that have more than one right answer.
pub fn question_count(slice: Slice, questions: [Question], has_plain: Bool) -> Size {
  questions.count(question => not of(slice, question, has_plain).is_empty())
}

// Says whether a quiz grain with this retardation and these twins could be of this mineral.
fn fits(mineral: Mineral, thickness: Thickness, retardation: Nanometers, twins: Twins) -> Bool {
  // Being under 60% by less than a nanometer is allowed, since the limit is rounded down.
  spec most = light.retardation(mineral.birefringence, thickness, 1.0)
  spec is_within = 10 * (retardation + 1) > 6 * most and retardation <= most
  spec are_pale = retardation > 3300 and most > 3300
  spec are_black = retardation <= 10 and 10 * (10 + 1) > 6 * most
  claim result
    == ((is_within or are_pale or are_black) and if retardation > 10 { mineral.twins == twins })

  highest = light.highest_retardation(mineral.birefringence, thickness)
  lowest = highest * quiz.least_percent / 100
  is_in_range = lowest <= retardation <= highest
    or (looks_pale(retardation) and looks_pale(highest))
    or (looks_black(retardation) and looks_black(lowest))

  // Twins can't be seen in a grain that always looks black.
  is_in_range and (looks_black(retardation) or mineral.twins == twins)
}

fn looks_black(retardation: Nanometers) -> Bool { retardation <= 10 }

// Past the sixth order, every tint is much the same pale gray.
fn looks_pale(retardation: Nanometers) -> Bool { retardation > 3300 }

fn has_like_colors(mineral: Mineral, own: Mineral) -> Bool {
  is_alike(mineral.color, own.color) and is_alike(mineral.color_across, own.color_across)
}

const most_color_gap = 32

fn is_alike(color: Rgb, other: Rgb) -> Bool {
  claim result
    == (-32 <= color.red - other.red <= 32
      and -32 <= color.green - other.green <= 32
      and -32 <= color.blue - other.blue <= 32)

  gaps = [Int(color.red) - other.red, Int(color.green) - other.green, Int(color.blue) - other.blue]
  gaps.all(gap => gap.abs() <= most_color_gap)
}

// No right answer is marked wrong: a mineral fits whatever a quiz grain of its own could show.
pub proof fn fits_its_own_grains(mineral: Mineral, thickness: Thickness, cut: light.Cut) {
  require cut >= 0.6

  claim fits(
    mineral,
    thickness,
    light.retardation(mineral.birefringence, thickness, cut),
    mineral.twins,
  )

  light.no_cut_exceeds_highest(mineral.birefringence, thickness, cut)
}

// Nor is a mineral marked wrong for a grain that looks just like one of its own, because both are
// black, or both are pale gray and have the same twins.
pub proof fn fits_grains_like_its_own(
  mineral: Mineral,
  thickness: Thickness,
  cut: light.Cut,
  shown: Nanometers,
  twins: Twins,
) {
  require cut >= 0.6

  spec own = light.retardation(mineral.birefringence, thickness, cut)
  claim if own <= 10 and shown <= 10 { fits(mineral, thickness, shown, twins) }
  claim if own > 3300 and shown > 3300 { fits(mineral, thickness, shown, mineral.twins) }

  fits_its_own_grains(mineral, thickness, cut)
}
