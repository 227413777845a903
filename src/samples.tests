// Rocks for the other tests to look at.
import random
import ./microscope { Microscope }
import ./minerals { Mineral }
import ./stage { PictureSide }

pub const garnet = Mineral { name: "Garnet", proportion: 20, order: 1, birefringence: 0 }
pub const olivine = Mineral { name: "Olivine", proportion: 30, order: 2, birefringence: 0.035 }

pub const albite = Mineral {
  name: "Albite",
  proportion: 50,
  order: 3,
  birefringence: 0.009,
  twins: :striped,
}

pub fn scope_of(minerals: [Mineral], seed: Int = 1, side: PictureSide = 200) -> Microscope {
  var rng = random.new(seed)
  microscope.prepare(edit rng, minerals, side, 30)
}
