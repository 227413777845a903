// The light that gets through a crystal, between crossed polarizing filters or above just one.
//
// A crystal splits light into two rays, and one falls behind the other by a distance that's called
// the retardation. Of each wavelength, the second filter then passes
//
//     sin²(2 × angle) × sin²(π × retardation / wavelength)
//
// where the angle is between a ray's direction of vibration and a filter's. The first factor is the
// grain's brightness, which changes as it turns. The second gives its tint, which doesn't.
//
// In plain light, with the upper filter out, the crystal has only its mineral's own colors.
import colors
import math { pi }
import ./minerals { Birefringence }
import ./picture { Rgb }

// An amount of light, or the part of one that's let through. Levels are linear, so they can be
// multiplied and mixed, and whole numbers, so that equal cases give exactly equal pixels.
pub type Level = Int where 0 <= it <= full

pub const full = 4095

pub data Tint { red: Level, green: Level, blue: Level }

pub const no_light = Tint { red: 0, green: 0, blue: 0 }

// A slice's thickness, in micrometers.
pub type Thickness = Int where 1 <= it <= 100

// The part of its mineral's birefringence that a grain shows, which depends on how it was cut. It's
// 0 for a cut across the optic axis, and 1 for a cut along it.
pub type Cut = F64 where 0.0 <= it <= 1.0

pub type Nanometers = Int where 0 <= it <= 100_000

pub fn retardation(birefringence: Birefringence, thickness: Thickness, cut: Cut) -> Nanometers {
  claim if birefringence == 0.0 { result == 0 }

  // It's the nearest nanometer.
  claim (F64(result) - 1000.0 * F64(thickness) * birefringence * cut).abs() <= 0.500001

  if birefringence == 0.0 { return 0 }
  (birefringence * cut * F64(thickness * 1000)).round().to_int(0, 100_000)
    else panic("the factors' ranges limit their product")
}

// The retardation of a grain that's cut along its optic axis.
pub fn highest_retardation(birefringence: Birefringence, thickness: Thickness) -> Nanometers {
  retardation(birefringence, thickness, 1.0)
}

pub proof fn no_cut_exceeds_highest(birefringence: Birefringence, thickness: Thickness, cut: Cut) {
  claim retardation(birefringence, thickness, cut) <= highest_retardation(birefringence, thickness)

  spec part = birefringence * cut * F64(thickness * 1000)
  spec whole = birefringence * 1.0 * F64(thickness * 1000)
  prove birefringence * cut <= birefringence * 1.0
  prove part <= whole
  prove part.round() <= whole.round()
  prove if part.round().to_int(0, 100_000) is some(low)
      and whole.round().to_int(0, 100_000) is some(high) {
    low <= high
  }
}

// The tints come around about every 550 nm, and each round is an order on a Michel-Lévy chart.
pub fn color_order(retardation: Nanometers) -> Int { max(retardation.ceil_div(550), 1) }

// Returns a crystal's color at its brightest, by adding up the visible spectrum.
pub fn tint(retardation: Nanometers) -> Tint {
  claim if retardation == 0 { result == no_light }

  if retardation == 0 { return no_light }
  passed = seen(wavelength => (pi * F64(retardation) / wavelength).sin().powi(2))
  Tint {
    red: level(passed.red / lamp.red),
    green: level(passed.green / lamp.green),
    blue: level(passed.blue / lamp.blue),
  }
}

// Returns the part of its tint that a crystal shows, when it's turned this far from a filter.
pub fn brightness(degrees: Int) -> Level { brightness_by_degree[degrees.floor_mod(90)] }

const brightness_by_degree: List<Level> =
  List.filled_by(90, degrees => level((2.0 * F64(degrees)).to_radians().sin().powi(2)))

// Returns a crystal's tint in plain light, when its length is this many degrees from level.
pub fn plain_tint(color: Rgb, color_across: Rgb, cut: Cut, degrees: Int) -> Tint {
  claim if color == picture.black and color_across == picture.black { result == no_light }

  part = level(sine_squared_by_degree[degrees.floor_mod(180)] * cut)
  Tint {
    red: mix(color.red, color_across.red, part),
    green: mix(color.green, color_across.green, part),
    blue: mix(color.blue, color_across.blue, part),
  }
}

const sine_squared_by_degree: List<F64> =
  List.filled_by(180, degrees => F64(degrees).to_radians().sin().powi(2))

// Returns the light that's this part of the way from one of a screen's values to another.
fn mix(from: u8, to: u8, part: Level) -> Level {
  (level_by_srgb[from] * (full - part) + level_by_srgb[to] * part + full / 2) / full
}

const level_by_srgb: List<Level> =
  List.filled_by(256, byte => level(colors.srgb_to_linear(F64(byte) / 255.0)))

// Returns the color on a screen of this part of the tint.
pub fn Tint.at(self, part: Level) -> Rgb {
  claim if self == no_light { result == picture.black }

  Rgb {
    red: to_srgb(@red * part / full),
    green: to_srgb(@green * part / full),
    blue: to_srgb(@blue * part / full),
  }
}

fn to_srgb(amount: Level) -> u8 {
  if amount == 0 { 0 } else { srgb_by_level[amount] }
}

const srgb_by_level: List<u8> = List.filled_by(
  full + 1,
  amount => u8(
    (255.0 * colors.linear_to_srgb(F64(amount) / F64(full))).round().to_int_clamped(0, 255)
  ),
)

// This clamps, since the purest interference colors are beyond what a screen can show.
fn level(part: F64) -> Level { (part * F64(full)).round().to_int_clamped(0, full) }

// Amounts of sRGB's three primaries, which may be negative.
data Primaries { red: F64 = 0.0, green: F64 = 0.0, blue: F64 = 0.0 }

// The spectrum is sampled from 380 to 780 nm. The step has to be well below 1.4 nm, which is the
// finest ripple that the greatest retardation makes.
const sample_count = 801

fn sample_wavelength(sample: Int) -> F64 { 380.0 + 0.5 * F64(sample) }

const eye: List<Primaries> =
  List.filled_by(sample_count, sample => eye_response(sample_wavelength(sample)))

// The unfiltered lamp, which is shown as white.
const lamp: Primaries = seen(_ => 1.0)

fn seen(spectrum: fn(F64) -> F64) -> Primaries {
  var total = Primaries {}
  for sample, response in eye {
    amount = spectrum(sample_wavelength(sample))
    total.red += amount * response.red
    total.green += amount * response.green
    total.blue += amount * response.blue
  }

  total
}

// The CIE 1931 observer, as fitted by Wyman, Sloan and Shirley (2013), and converted to sRGB.
fn eye_response(nm: F64) -> Primaries {
  x = 1.056 * bell(nm, 599.8, 37.9, 31.0)
    + 0.362 * bell(nm, 442.0, 16.0, 26.7)
    - 0.065 * bell(nm, 501.1, 20.4, 26.2)
  y = 0.821 * bell(nm, 568.8, 46.9, 40.5) + 0.286 * bell(nm, 530.9, 16.3, 31.1)
  z = 1.217 * bell(nm, 437.0, 11.8, 36.0) + 0.681 * bell(nm, 459.0, 26.0, 13.8)
  Primaries {
    red: 3.2406 * x - 1.5372 * y - 0.4986 * z,
    green: -0.9689 * x + 1.8758 * y + 0.0415 * z,
    blue: 0.0557 * x - 0.2040 * y + 1.0570 * z,
  }
}

fn bell(x: F64, peak: F64, width_below: F64, width_above: F64) -> F64 {
  width = if x < peak { width_below } else { width_above }
  (-0.5 * ((x - peak) / width).powi(2)).exp()
}
