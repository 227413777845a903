// The outline that one crystal would have if nothing were in its way.
import random
import shading
import vectors { Vec2, vec2 }
import ./minerals { Shape }

pub type Point = Vec2<F64>

// A crystal grows from its center, and reaches its typical size at time 1. Lengths are in cells.
pub type Crystal {
  pub readonly mineral: Size,  // Its position in the table.
  pub readonly center: Point,
  pub readonly direction: Int,  // Of its length, in degrees clockwise from the right.
  pub readonly width: F64,      // At time 1.

  // Each stands for two opposite faces, and is their normal divided by their speed.
  faces: List<Point>,
  roughness: F64,
}

table Habit | least_stretch: F64 | most_stretch: F64 | bevel: F64 | roughness: F64 {
  blocky    | 1.0                | 1.8               | 0.72       | 0.05
  lath      | 3.0                | 6.0               | 0.86       | 0.03
  irregular | 1.0                | 1.4               | 0.68       | 0.75
}

table habit_of(shape: Shape) -> Habit {
  :blocky    => :blocky
  :lath      => :lath
  :irregular => :irregular
}

pub fn unit_vector(degrees: Int) -> Point {
  angle = F64(degrees).to_radians()
  vec2(angle.cos(), angle.sin())
}

pub fn between(edit rng: random.Rng, low: F64, high: F64) -> F64 {
  low + (high - low) * rng.float()
}

// Returns a crystal with a random direction and proportions, and an area of about `size` squared.
pub fn sprout(
  edit rng: random.Rng,
  mineral: Size,
  shape: Shape,
  center: Point,
  size: F64,
) -> Crystal {
  habit = habit_of(shape)
  direction = rng.below(180)
  stretch = between(edit rng, habit.least_stretch, habit.most_stretch)
  width = size * between(edit rng, 0.7, 1.35) / stretch.sqrt()

  // It's a rectangle, with each pair of opposite corners cut off.
  ends = unit_vector(direction).scale(2.0 / (width * stretch))
  sides = unit_vector(direction + 90).scale(2.0 / width)
  var faces: List<Point> = [ends, sides]
  for corner in [ends + sides, ends - sides] {
    faces.push(corner.scale(0.5 / (habit.bevel * between(edit rng, 0.85, 1.15))))
  }

  Crystal { mineral, center, direction, width, faces, roughness: habit.roughness }
}

// Returns the time at which the crystal's edge reaches the point.
pub fn Crystal.arrival(self, point: Point) -> F64 {
  offset = point - @center
  var time = 0.0
  for face in @faces { time = max(time, face.dot(offset).abs()) }

  // Each crystal reads its own part of the noise, so that neighbors push into each other.
  at = offset.scale(2.5 / @width) + @center
  time * (1.0 + @roughness * (ripple(at) + 0.35 * ripple(at.scale(3.0))))
}

// Smooth noise from -0.5 to 0.5, whose bumps are about 1 apart.
pub fn ripple(at: Point) -> F64 { F64(shading.noise(at.to_f32())) - 0.5 }

test "a lath grows at least twice as fast along its length as across it" (seed: u32) {
  var rng = random.new(seed)
  lath = sprout(edit rng, 0, :lath, vec2(0.0, 0.0), 40.0)
  along = lath.arrival(unit_vector(lath.direction).scale(30.0))
  across = lath.arrival(unit_vector(lath.direction + 90).scale(30.0))
  expect 0.0 < 2.0 * along < across
}
