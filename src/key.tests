import ./minerals { Mineral }
import ./samples { albite, garnet, olivine, scope_of }

test "the key gives the counted shares, beside the table's" {
  scope = scope_of([garnet, olivine, albite, Mineral { ..garnet, name: "Absent", proportion: 0 }])
  counted = census.of(scope)
  expect counted.counts == [5145, 7685, 12_618, 0]
  expect text(scope, counted).ends_with("""
    Mineral shares, from counting the 25,448 pixels in the field of view at 0°:

    Mineral  Pixels  Share  In your table
    Garnet    5,145  20.2%          20.0%
    Olivine   7,685  30.2%          30.0%
    Albite   12,618  49.6%          50.0%
    Absent        0   0.0%           0.0%

    """)
}
