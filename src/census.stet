// Counts each mineral's pixels in the loop's first frame.
import ./microscope { Microscope }

pub type Census {
  pub readonly map: List<Size?>,  // The mineral that each pixel shows, or none outside the field.
  pub readonly counts: List<Int>,
  pub readonly total: Int,
}
  claim every mineral, count in @counts { count == @map.count(shown => shown == mineral) }

  // Each pixel in the field is counted once.
  claim @total == @map.count(shown => shown is not none)
  claim @total == @counts.sum()

pub fn of(scope: Microscope) -> Census {
  claim result.counts.size == scope.slice.minerals.size
  claim result.map.size == scope.side * scope.side
  claim every pixel, shown in result.map { shown == scope.mineral_at(0, pixel) }

  map = List.filled_by(scope.side * scope.side, pixel => scope.mineral_at(0, pixel))
  counts = tally(map, scope.slice.minerals.size)
  Census { map, counts, total: counts.sum() }
}

fn tally(map: [Size?], mineral_count: Size) -> List<Int> {
  claim result.size == mineral_count
  claim every mineral, count in result { count == map.count(shown => shown == mineral) }
  claim result.sum() == map.count(shown => shown is not none)

  var counts = List.filled(mineral_count, 0)
  for shown in map {
    if shown is some(mineral) { counts[mineral] += 1 }
  }

  counts
}

// Returns the mineral's share of the field in tenths of a percent.
pub fn Census.share(self, mineral: Size) -> Int {
  require mineral < @counts.size, @total > 0

  // It's the nearest to the exact share.
  claim -@total <= 2 * (result * @total - 1000 * @counts[mineral]) <= @total

  (2000 * @counts[mineral] + @total) / (2 * @total)
}
